// Reads a scene from its text, which README.md describes.
import ./rig { Frame, beam_count, full_scale }
import ./scene { Action, Condition, Event, Parcel, Part, Scene, Shape }

const longest_mm = 10_000
const longest_stop_seconds = 3600
const heaviest_grams = 100_000

// However small the gap, the scanner sees an empty belt first, and so finds its working beams.
const first_front = 150.0

pub data InvalidScene { line_number: Int, message: Text }
type Mistake { message: Text }

fn number(name: Str, text: Str, low: Int, high: Int) -> Int {
  if text.to_int() is some(value) and low <= value <= high { return value }
  fail Mistake { message: "{name} has to be a whole number from {low} to {high}" }
}

// The rest of a line: plain words, and options such as turn=30. Each is removed as it's used.
type Words { plain: Deque<Text>, options: Map<Text, Text> }

fn Words.new(line: Str) -> Words {
  var plain = Deque<Text>(), options = Map<Text, Text>()
  for word in line.words() {
    (name, some(value)) = word.cut('=') else {
      plain.push_back(word)
      continue
    }

    if options.has(name) { fail Mistake { message: "{name} is given twice" } }
    options[name] = value
  }

  Words { plain, options }
}

fn Words.next(edit self, expected: Str) -> Text {
  @plain.pop_front() else fail Mistake { message: "expected {expected}" }
}

// Removes the next word if it's this one, and returns whether it was.
fn Words.skip(edit self, word: Str) -> Bool {
  is_next = @plain.first() is some(next) and next == word
  if is_next { _ = @plain.pop_front() }
  is_next
}

fn Words.number(edit self, name: Str, low: Int, high: Int) -> Int {
  number(name, @next(name), low, high)
}

fn Words.option(edit self, name: Str, low: Int, high: Int) -> Int? {
  number(name, try @options.swap_remove(name), low, high)
}

fn Words.offset(edit self, name: Str) -> F64 { F64(@option(name, -longest_mm, longest_mm) else 0) }

fn Words.finish(self) {
  if @plain.first() is some(word) { fail Mistake { message: "didn't expect {word}" } }
  for name, _ in @options { fail Mistake { message: "didn't expect {name}=" } }
}

fn Words.part(edit self, shape: Shape) -> Part {
  expected = match shape {
    :box => "LENGTHxWIDTHxHEIGHT"
    :drum => "DIAMETERxHEIGHT"
  }

  var sides = List<F64>()
  text = @next(expected)
  for side in text.split('x') { sides.push(F64(number("a side", side, 1, longest_mm))) }
  match (shape, sides[..]) {
    (:box, [length, width, height]) => Part { shape, length, width, height }
    (:drum, [diameter, height]) => Part { shape, length: diameter, width: diameter, height }
    else => fail Mistake { message: "expected {expected}" }
  }
}

// Reads "top 17" or "side 100-104".
fn Words.beams(edit self, condition: Condition) -> Action {
  frame = Frame.from_name(@next("top or side"))
    else fail Mistake { message: "expected top or side" }
  range = @next("a beam")
  (start, end) = range.cut('-')
  first = number("a beam", start, 0, beam_count - 1)
  last = number("the last beam", end else start, first, beam_count - 1)
  :beams(frame, first, last, condition)
}

fn Words.action(edit self, keyword: Str) -> Action {
  if Condition.from_name(keyword) is some(condition) {
    if condition is :dead | :revived and @skip("scale") { return :scale(condition is :revived) }
    return @beams(condition)
  }

  match keyword {
    "speed" => :speed(@number("the speed", 1, 5000))
    "stop" => :stop(Duration.from_seconds(@number("the seconds", 0, longest_stop_seconds)))
    "light" => :light(@number("the level", 0, full_scale), @option("flicker", 0, full_scale) else 0)
    else => fail Mistake { message: "{keyword} isn't something that a scene can have" }
  }
}

// An event is only placed once every line is read, since later ones can move the gap that it's in.
type Cue { parcels_before: Size, distance: Int?, action: Action }

type Builder { parcels: List<Parcel> = [], cues: List<Cue> = [], gap: F64 = 300.0 }

fn Builder.next_front(self) -> F64 {
  last = @parcels.last() else return first_front
  last.back() + @gap
}

// A cue's distance is from the front of the parcel before it, or from power-on if there's none.
// Without one, it's halfway across the gap that follows that parcel.
fn Builder.place(self, cue: Cue) -> F64 {
  before = @parcels[..cue.parcels_before].last() else return F64(cue.distance else 0)
  if cue.distance is some(distance) { return before.front + F64(distance) }

  next_front = @parcels.get(cue.parcels_before)?.front else @next_front()
  (before.back() + next_front) / 2.0
}

fn Builder.add_parcel(edit self, shape: Shape, edit words: Words) {
  part = words.part(shape)
  turn = F64(words.option("turn", -360, 360) else 0)
  grams = words.option("weight", 1, heaviest_grams) else scene.usual_grams
  front = @next_front()
  @parcels.push(Parcel { parts: [part], front, turn, shift: words.offset("shift"), grams })
}

fn Builder.add_part(edit self, edit words: Words) {
  shape = Shape.from_name(words.next("box or drum"))
    else fail Mistake { message: "expected box or drum" }
  part = words.part(shape)
  edit parcel = @parcels.last() else fail Mistake { message: "there's no parcel to add to" }
  parcel.parts.push(Part { ..part, along: words.offset("along"), across: words.offset("across") })
}

fn Builder.add_line(edit self, line: Str) {
  var words = Words(line)
  keyword = words.next("a word before the options")
  if Shape.from_name(keyword) is some(shape) {
    @add_parcel(shape, edit words)
  } else if keyword == "and" {
    @add_part(edit words)
  } else if keyword == "gap" {
    @gap = F64(words.number("the gap", 0, longest_mm))
  } else {
    action = words.action(keyword)
    distance = words.option("at", 0, longest_mm)
    @cues.push(Cue { parcels_before: @parcels.size, distance, action })
  }

  words.finish()
}

pub fn parse(text: Str) -> Scene {
  var builder = Builder {}
  for index, line in text.trim_prefix("\u{feff}").lines() {
    (content, _) = line.cut('#')
    if content.is_blank() { continue }
    builder.add_line(content) catch e {
      fail InvalidScene { line_number: index + 1, message: e.message }
    }
  }

  events = builder.cues.map(cue => Event { at: builder.place(cue), action: cue.action })
  Scene { parcels: builder.parcels, events }
}
