// Decides whether the shadows on a stretch of belt can be trusted to be one parcel's.
//
// This only looks at the record, and asks for no pulse of its own, so it can't move any bounds.
import ./beams { Beams, Run }
import ./evidence { Evidence }
import ./hiding { could_hide_a_neck, could_hide_a_part }
import ./history { History, Shadow }
import ./rig { Beam, Frame, beam_count, beam_pitch, ticks_per_mm }
import ./ticks { Ticks }
import ./track { Span }

// A right-angled corner can darken one beam alone, but for no more than 2 mm at each end.
const longest_alone = 10 * ticks_per_mm

pub type Refusal =
  | no_parcel(Beam)  // All of the top frame's shadows are suspect.
  | loose_contact(Frame, Beam)
  | several_parcels

spec fn is_flanked(frame: Evidence, beam: Beam, tick: Int) -> Bool {
  0 < beam < 383
    and frame.read_clear(beam - 1, tick)
    and frame.read_clear(beam + 1, tick)
    and not is_blinked_past(frame, beam - 1, tick)
}

spec fn is_blinked_past(frame: Evidence, beam: Beam, tick: Int) -> Bool {
  beam > 0 and not frame.read_clear(beam - 1, tick) and any doubt in frame.history.doubts[beam] {
    doubt.is_blink
      and doubt.span.first <= tick <= doubt.span.last
      and doubt.span.last - doubt.span.first > 40
  }
}

// Whether a whole part could have passed this beam in a long blink. In the side frame it would have
// darkened the beam below too, so that one decides.
fn could_have_blinked_past(frame: Evidence, beam: Beam, tick: Int) -> Bool {
  claim result == is_blinked_past(frame, beam, tick)

  frame.history.doubts[beam].any(
    doubt => doubt.is_blink
      and history.is_too_long(doubt.span)
      and doubt.span.first <= tick <= doubt.span.last
  )
    and beam > 0
    and not frame.clear_ticks(beam - 1).has(tick)
}

spec fn ticks_alone(frame: Evidence, beam: Beam, start: Int, end: Int) -> Int {
  range_list(start, end)
    .count(tick => is_flanked(frame, beam, tick) and frame.could_read(beam, tick))
}

// Whether both beams next to a shadow read clear, throughout it or for more than 10 mm of it.
spec fn is_lone(frame: Evidence, shadow: Shadow) -> Bool {
  Shadow { beam, sure, .. } = shadow
  0 < beam < 383
    and ((every tick in sure.first..=sure.last { is_flanked(frame, beam, tick) })
      or ticks_alone(frame, beam, sure.first, sure.last + 1) > 20)
}

// Returns the shadows that are alone, lowest beam first.
//
// A frame's outermost beams have one neighbor, and cast none. An envelope darkens just the lowest.
fn lone(frame: Evidence, shadows: [Shadow]) -> List<Shadow> {
  claim every shadow in shadows {
    if is_lone(frame, shadow) { result.has(shadow) }
  }

  claim every shadow in result { shadows.has(shadow) and is_lone(frame, shadow) }

  var found = List<Shadow>()
  for beam in 1..beam_count - 1 {
    invariant every shadow in shadows {
      if shadow.beam < beam and is_lone(frame, shadow) { found.has(shadow) }
    }

    own = shadows.filter(shadow => shadow.beam == beam)
    if own.is_empty() { continue }

    usable = frame.usable_ticks(beam)
    (left, right) = (frame.clear_ticks(beam - 1), frame.clear_ticks(beam + 1))
    spec earlier = found
    for at, shadow in own {
      invariant every done in own[..at] {
        if is_lone(frame, done) { found.has(done) }
      }

      invariant every done in earlier { found.has(done) }
      invariant every done in found { shadows.has(done) and is_lone(frame, done) }

      var is_throughout = true, length = 0
      for tick in shadow.sure.first..shadow.sure.last + 1 {
        invariant is_throughout
          == every done in shadow.sure.first..tick { is_flanked(frame, beam, done) }
        invariant length == ticks_alone(frame, beam, shadow.sure.first, tick)

        if not (left.has(tick) and right.has(tick))
            or could_have_blinked_past(frame, beam - 1, tick) {
          is_throughout = false
        } else if usable.has(tick) {
          length += 1
        }
      }

      if is_throughout or length > longest_alone { found.push(shadow) }
    }
  }

  found
}

spec fn was_hurried_past(frame: Evidence, shadow: Shadow) -> Bool {
  any beam: Beam {
    (beam - shadow.beam).abs() == 1 and frame.history.skipped(beam, shadow.sure)
  }
}

// Whether a shadow could be the tip of a corner of `body`, which lies to the side that `step`
// gives. On a fast belt, the beams between them may all have been read just before it and just
// after.
fn could_be_tip(frame: Evidence, tip: Shadow, body: [Shadow], step: Int) -> Bool {
  proved require step == 1 or step == -1
  claim if result { was_hurried_past(frame, tip) }
  claim if result {
    any other in body { other.possible.overlaps(tip.sure) }
  }

  var away = 1
  while Beam.of(tip.beam + away * step) is some(beam) {
    invariant away == 1 or (away > 1 and was_hurried_past(frame, tip))

    if away > 1 and body.any(each => each.beam == beam and each.possible.overlaps(tip.sure)) {
      return true
    }

    is_witness = away == 1 or frame.clear_ticks(beam).has(tip.sure.first)
    if is_witness and not frame.history.could_miss_corner(beam, tip.sure, away * beam_pitch) {
      return false
    }

    away += 1
  }

  false
}

// The one way that a lone shadow is let through: beside a real one, and with a neighbor unread.
spec fn is_excused(frame: Evidence, shadow: Shadow, shadows: [Shadow]) -> Bool {
  was_hurried_past(frame, shadow) and any other in shadows {
    not is_lone(frame, other) and other.possible.overlaps(shadow.sure)
  }
}

// Returns the suspect ones of the top frame's shadows, lowest beam first. The side frame's are just
// those that are alone, since a part takes 30 mm to pass it, and so can't slip between readings.
fn suspects(frame: Evidence, shadows: [Shadow]) -> List<Shadow> {
  claim every shadow in result { shadows.has(shadow) and is_lone(frame, shadow) }
  claim every shadow in shadows {
    if is_lone(frame, shadow) { result.has(shadow) or is_excused(frame, shadow, shadows) }
  }

  alone = lone(frame, shadows)
  if alone.is_empty() { return [] }

  body = shadows.filter(shadow => not alone.has(shadow))
  alone.filter(
    each => not could_be_tip(frame, each, body, -1) and not could_be_tip(frame, each, body, 1)
  )
}

// The runs of beams on which sun could hide a parcel at this tick. Those are seven unsure beams in
// a row, or fewer that could hide a whole neck along with blind ones.
fn glare(top: Evidence, tick: Int) -> List<Run> {
  place = Span { first: tick, last: tick }
  blind = top.blind_over(place)
  var unsure = Beams(), failing = copy blind
  for beam in 0..beam_count {
    if not blind.has(beam) and top.history.has_doubt(beam, place) {
      unsure.set(beam, true)
      failing.set(beam, true)
    }
  }

  // A parcel that passes along a wide run of dead beams is refused, and a glint doesn't change
  // that.
  for dead in blind.without(top.history.lapsed_over(place)).runs() {
    if not could_hide_a_part(dead) { continue }
    for beam in dead.first..=dead.last { failing.set(beam, false) }
  }

  hiding.wide_runs(unsure) + failing.runs().filter(run => could_hide_a_neck(run))
}

// Whether any of these shadows goes on through glare at this tick.
fn is_bridged(top: Evidence, shadows: [Shadow], tick: Int) -> Bool {
  claim if result {
    any shadow in shadows { shadow.possible.first <= tick < shadow.possible.last }
  }

  runs = glare(top, tick)
  shadows.any(
    shadow => shadow.possible.first <= tick < shadow.possible.last
      and runs.any(run => run.first <= shadow.beam <= run.last)
  )
}

spec fn is_between(tick: Int, shadows: [Shadow]) -> Bool {
  (any shadow in shadows { shadow.possible.last <= tick })
    and (any shadow in shadows { tick < shadow.possible.first })
}

// Whether there's a whole shadow on each side of this tick, and none that could cover it.
spec fn is_a_break(tick: Int, shadows: [Shadow]) -> Bool {
  is_between(tick, shadows)
    and every shadow in shadows { not shadow.possible.first <= tick < shadow.possible.last }
}

spec fn is_in_doubt(seen: History, beam: Beam, tick: Int) -> Bool {
  any doubt in seen.doubts[beam] {
    doubt.kept_track and doubt.span.first <= tick <= doubt.span.last
  }
}

// Whether each shadow that could cover this tick is on a beam that read unsure there.
spec fn is_unsure_or_clear(tick: Int, shadows: [Shadow], seen: History) -> Bool {
  every shadow in shadows {
    if shadow.possible.first <= tick < shadow.possible.last { is_in_doubt(seen, shadow.beam, tick) }
  }
}

spec fn could_be_a_break(tick: Int, shadows: [Shadow], seen: History) -> Bool {
  is_between(tick, shadows) and is_unsure_or_clear(tick, shadows, seen)
}

// The ticks that have a whole shadow before them and one after, and that no shadow could cover but
// where its beam read unsure.
fn unshaded(seen: History, shadows: [Shadow]) -> List<Int> {
  claim every tick: Int {
    if is_a_break(tick, shadows) { result.has(tick) }
  }

  claim every tick in result { could_be_a_break(tick, shadows, seen) }

  first = shadows.map(shadow => shadow.possible.last).min() else return []
  end = shadows.map(shadow => shadow.possible.first).max() else return []
  var left = Ticks(Span { first, last: end - 1 })
  for at, Shadow { beam, possible, .. } in shadows {
    invariant every tick: Int {
      if is_a_break(tick, shadows) { left.has(tick) }
    }

    invariant every tick: Int {
      if left.has(tick) {
        is_between(tick, shadows) and is_unsure_or_clear(tick, shadows[..at], seen)
      }
    }

    doubts = seen.doubts[beam].filter(doubt => doubt.kept_track and doubt.span.overlaps(possible))
    if doubts.is_empty() {
      left.remove(Span { first: possible.first, last: possible.last - 1 })
      continue
    }

    spec earlier = left
    for tick in possible.first..possible.last {
      invariant every other: Int {
        left.has(other)
          == (earlier.has(other)
            and (not possible.first <= other < tick or is_in_doubt(seen, beam, other)))
      }

      place = Span { first: tick, last: tick }
      if not doubts.any(doubt => doubt.span.overlaps(place)) { left.remove(place) }
    }
  }

  left.list()
}

// Whether so many beams read clear, at one of these ticks, that no neck could hide between them.
fn is_clear_across(top: Evidence, ticks: [Int]) -> Bool {
  var unread = List.filled(ticks.size, Beams())
  for beam in 0..beam_count {
    clear = top.clear_ticks(beam)
    for at, tick in ticks { unread[at].set(beam, not clear.has(tick)) }
  }

  unread.any(each => not each.runs().any(run => could_hide_a_neck(run)))
}

// Whether the frame saw empty belt between these shadows, across all its working beams.
fn saw_empty_belt(top: Evidence, shadows: [Shadow], blind: Beams) -> Bool {
  claim every tick: Int, beam: Beam {
    if is_a_break(tick, shadows) and not blind.has(beam) { result }
  }

  claim if result {
    any tick: Int { could_be_a_break(tick, shadows, top.history) }
  }

  ticks = unshaded(top.history, shadows)
  if ticks.is_empty() { return false }

  // If every beam lost track somewhere, shadows were lost too, and their absence shows nothing.
  if blind.is_full() { return is_clear_across(top, ticks) }

  // A shadow goes on through unsure readings. Those count for nothing, or a glint of sun could join
  // two parcels. But in wider glare they count, or it could cut one in two.
  ticks.any(tick => not is_bridged(top, shadows, tick))
}

// Says why the shadows over `span` mustn't be measured, or returns none if they may be.
pub fn of(top: Evidence, side: Evidence, span: Span, blind_top: Beams) -> Refusal? {
  spec top_shadows = top.history.shadows_over(span)
  spec side_shadows = side.history.shadows_over(span)

  // Nothing is measured with a suspect shadow, and that reason comes first.
  claim if result is none or result == :several_parcels {
    (every shadow in top_shadows {
      not is_lone(top, shadow) or is_excused(top, shadow, top_shadows)
    }) and every shadow in side_shadows { not is_lone(side, shadow) }
  }

  // Nor across empty belt, so long as any beam was working.
  claim every tick: Int, beam: Beam {
    if is_a_break(tick, top_shadows) and not blind_top.has(beam) { result is not none }
  }

  // No parcel is turned away without cause.
  claim if result is some(:no_parcel(beam) | :loose_contact(:top, beam)) {
    any shadow in top_shadows { shadow.beam == beam and is_lone(top, shadow) }
  }

  claim if result is some(:loose_contact(:side, beam)) {
    any shadow in side_shadows { shadow.beam == beam and is_lone(side, shadow) }
  }

  claim if result == :several_parcels {
    any tick: Int { could_be_a_break(tick, top_shadows, top.history) }
  }

  // What's made of lone shadows is no parcel, and nothing else loses its number.
  claim if not top_shadows.is_empty() {
    (result is some(:no_parcel(_))) == every shadow in top_shadows { is_lone(top, shadow) }
  }

  shadows = top.history.shadows_over(span)
  loose = suspects(top, shadows)
  if loose.first() is some(lowest) {
    is_all = shadows.all(shadow => loose.has(shadow))
    return if is_all { :no_parcel(lowest.beam) } else { :loose_contact(:top, lowest.beam) }
  }

  if lone(side, side.history.shadows_over(span)).first() is some(lowest) {
    return :loose_contact(:side, lowest.beam)
  }

  if saw_empty_belt(top, shadows, blind_top) { :several_parcels } else { none }
}
