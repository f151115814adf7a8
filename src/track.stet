// What one beam's readings show about the line that it traces along the belt.
//
// A dead beam reads just as a blocked one does, so darkness alone shows nothing. It only counts as
// a shadow once the beam has been seen to work both before and after it.
//
// The top of evidence.stet explains the terms, and what each means for believing a beam.
import ./pulse { Reading }
import ./rig { ticks_per_mm }

// A part of a parcel could slip through a longer gap between readings.
pub const longest_gap = 20 * ticks_per_mm

// A beam that's dark for longer is taken for dead.
pub const longest_shadow = 3000 * ticks_per_mm

// Ticks of the belt, with both ends included.
pub data Span { first: Int, last: Int }

pub fn Span.overlaps(self, other: Span) -> Bool {
  claim if @first <= @last and other.first <= other.last {
    result == (max(@first, other.first) <= min(@last, other.last))
  }

  @first <= other.last and other.first <= @last
}

pub fn Span.covers(self, other: Span) -> Bool { @first <= other.first and other.last <= @last }

pub fn Span.joined(self, other: Span) -> Span {
  Span { first: min(@first, other.first), last: max(@last, other.last) }
}

// `span` runs from one clear reading to the next, and `shadow` from the first dark one to the last.
pub data Stretch { span: Span, shadow: Span? }

// The worst of a beam's bad readings, since its last usable one.
pub type Trouble = nothing | spoiled | unsure

// The belt from one usable reading to the next, if there were bad ones between. It's a blink if all
// of those were spoiled. A beam that kept track wasn't yet out at the last of them.
pub data Doubt { span: Span, is_blink: Bool, kept_track: Bool }

// A beam that's out has lost track of the belt, and shows nothing until it reads clear again.
pub type State = clear | dark(Span) | out

pub type Track {
  pub readonly state: State,
  // The ticks of the last clear reading, and of the last usable one, which is clear or dark.
  pub readonly cleared_at: Int,
  pub readonly usable_at: Int,
  pub readonly trouble: Trouble = :nothing,
}

// The belt before the tick of power-on counts as a gap that's too long.
pub fn Track.new(power_on: Int) -> Track {
  start = power_on - longest_gap - 1
  Track { state: :out, cleared_at: start, usable_at: start }
}

// Whether the beam last read clear in the tick of its last usable reading, and hasn't read unsure
// since.
pub fn Track.is_still_clear(self) -> Bool { @usable_at == @cleared_at and @trouble != :unsure }

// Returns the doubt that this reading will end once it's recorded, if it ends one.
pub fn Track.doubt_ended_by(self, reading: Reading, tick: Int) -> Doubt? {
  if @trouble is :nothing or reading is :unsure | :spoiled or tick <= @usable_at { return none }

  span = Span { first: @usable_at, last: tick }
  Doubt { span, is_blink: @trouble is :spoiled, kept_track: @state is not :out }
}

fn Track.has_lapsed(self, tick: Int) -> Bool {
  match @state {
    :clear => tick - @cleared_at > longest_gap
    :dark(run) => tick - run.last > longest_gap or tick - run.first > longest_shadow
    :out => false
  }
}

// Returns the stretch that this reading ends, if it ends one.
pub fn Track.record(edit self, reading: Reading, tick: Int) -> Stretch? {
  // A dead beam never reads clear, so it never reports a shadow and never clears any belt.
  claim if reading != :clear { result is none and @cleared_at == old @cleared_at }
  claim if reading == :clear { @state == :clear and @cleared_at == tick }

  // Darkness is only counted if the beam was working just before it.
  claim if @state is :dark(run) {
    (old @state is :dark(earlier) and run.first == earlier.first)
      or (old @state == :clear and run.first == tick and tick - old @cleared_at <= longest_gap)
  }

  // Every tick since the last clear reading is accounted for, and no shadow is made up.
  claim if reading == :clear and tick != old @cleared_at { result is not none }
  claim if result is some(stretch) {
    stretch.span == Span { first: old @cleared_at, last: tick }
      and (if stretch.shadow is some(run) { old @state == :dark(run) })
  }

  // A beam keeps track through gaps of up to 20 mm and shadows of up to 3 m, and reports each one.
  claim if old @state == :clear and reading == :dark and tick - old @cleared_at <= 40 {
    @state is :dark(_)
  }

  claim if old @state is :dark(run) {
    (@state is :dark(_) or (result is some(stretch) and stretch.shadow == run))
      == (tick - run.last <= 40 and tick - run.first <= 6000)
  }

  if @has_lapsed(tick) { @state = :out }
  match reading {
    :clear | :dark => (@usable_at, @trouble) = (tick, :nothing)
    :spoiled => if @trouble is :nothing { @trouble = :spoiled }
    :unsure => @trouble = :unsure
  }

  match reading {
    :unsure | :spoiled => none
    :dark => {
      @state = match @state {
        :clear => :dark(Span { first: tick, last: tick })
        :dark(run) => :dark(Span { first: run.first, last: tick })
        :out => :out
      }

      none
    }
    :clear => {
      span = Span { first: @cleared_at, last: tick }
      shadow: Span? = if @state is :dark(run) { run } else { none }
      (@state, @cleared_at) = (:clear, tick)
      if span.first == tick and shadow is none { none } else { Stretch { span, shadow } }
    }
  }
}

// While the belt stands still, a beam repeats its reading at the same tick. That adds nothing.
pub fn repeating_adds_nothing(track: Track, reading: Reading, tick: Int) -> Bool {
  claim result

  var once = copy track
  _ = once.record(reading, tick)
  var twice = copy once
  once.doubt_ended_by(reading, tick) is none
    and twice.record(reading, tick) is none
    and twice == once
}
