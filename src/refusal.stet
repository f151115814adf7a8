// Decides whether the shadows on a stretch of belt can be trusted to be one parcel's.
//
// This only looks at the record, and asks for no pulse of its own, so it can't move any bounds.
import ./beams { Beams }
import ./curtain { Curtain }
import ./history { History, Shadow }
import ./outline
import ./rig { Beam, Frame, beam_count, beam_pitch, ticks_per_mm }
import ./ticks { Ticks }
import ./track { Span }

// A right-angled corner can darken one beam alone, but for no more than 2 mm at each end.
const longest_alone = 10 * ticks_per_mm

pub type Refusal =
  | no_parcel(Beam)  // All of the top frame's shadows are suspect.
  | loose_contact(Frame, Beam)
  | several_parcels

// `left` and `right` are where the beams next to the shadow's own read clear, and `usable` is where
// that one could be read.
fn is_alone(shadow: Span, usable: Ticks, left: Ticks, right: Ticks) -> Bool {
  var is_throughout = true, length = 0
  for tick in shadow.first..shadow.last + 1 {
    if not (left.has(tick) and right.has(tick)) {
      is_throughout = false
    } else if usable.has(tick) {
      length += 1
    }
  }

  is_throughout or length > longest_alone
}

// Returns the shadows that are alone, lowest beam first.
//
// A frame's outermost beams have one neighbor, and cast none. An envelope darkens just the lowest.
fn lone(frame: Curtain, shadows: [Shadow]) -> List<Shadow> {
  var found = List<Shadow>()
  for beam in 1..beam_count - 1 {
    own = shadows.filter(shadow => shadow.beam == beam)
    if own.is_empty() { continue }

    usable = frame.usable_ticks(beam)
    (left, right) = (frame.clear_ticks(beam - 1), frame.clear_ticks(beam + 1))
    found += own.filter(shadow => is_alone(shadow.sure, usable, left, right))
  }

  found
}

// Whether a shadow could be the tip of a corner of `body`, which lies to the side that `step`
// gives. On a fast belt, the beams between them may all have been read just before it and just
// after.
fn could_be_tip(frame: Curtain, tip: Shadow, body: [Shadow], step: Int) -> Bool {
  var away = 1
  while Beam.of(tip.beam + away * step) is some(beam) {
    if away > 1 and body.any(each => each.beam == beam and each.possible.overlaps(tip.sure)) {
      return true
    }

    is_witness = away == 1 or frame.clear_ticks(beam).has(tip.sure.first)
    if is_witness and not frame.history.could_miss_corner(beam, tip.sure, away * beam_pitch) {
      return false
    }

    away += 1
  }

  false
}

// Returns the suspect ones of the top frame's shadows, lowest beam first. The side frame's are just
// those that are alone, since a part takes 30 mm to pass it, and so can't slip between readings.
fn suspects(frame: Curtain, shadows: [Shadow]) -> List<Shadow> {
  alone = lone(frame, shadows)
  if alone.is_empty() { return [] }

  body = shadows.filter(shadow => not alone.has(shadow))
  alone.filter(
    each => not could_be_tip(frame, each, body, -1) and not could_be_tip(frame, each, body, 1)
  )
}

// The beams that were blind or unsure somewhere in `span`, in runs too narrow to hide a part.
fn patchy(seen: History, blind: Beams, span: Span) -> Beams {
  var failing = copy blind, narrow = Beams()
  for beam in 0..beam_count {
    if seen.has_doubt(beam, span) { failing.set(beam, true) }
  }

  for run in failing.runs() {
    for beam in run.first..=run.last { narrow.set(beam, not outline.could_hide_a_part(run)) }
  }

  narrow
}

// The ticks that have a whole shadow before them and one after, and that no shadow could cover.
//
// A shadow goes on through unsure readings. Those of a `patchy` beam count for nothing, or a glint
// of sun could join two parcels. Elsewhere they count, or it could cut one in two.
fn unshaded(seen: History, shadows: [Shadow], patchy: Beams) -> List<Int> {
  first = shadows.map(shadow => shadow.possible.last).min() else return []
  end = shadows.map(shadow => shadow.possible.first).max() else return []
  var left = Ticks(Span { first, last: end - 1 })
  for Shadow { beam, possible, .. } in shadows {
    if not patchy.has(beam) {
      left.remove(Span { first: possible.first, last: possible.last - 1 })
      continue
    }

    for tick in possible.first..possible.last {
      place = Span { first: tick, last: tick }
      if not seen.has_doubt(beam, place) { left.remove(place) }
    }
  }

  left.list()
}

// Whether so many beams read clear, at one of these ticks, that no part could hide between them.
fn is_clear_across(top: Curtain, ticks: [Int]) -> Bool {
  var unread = List.filled(ticks.size, Beams())
  for beam in 0..beam_count {
    clear = top.clear_ticks(beam)
    for at, tick in ticks { unread[at].set(beam, not clear.has(tick)) }
  }

  unread.any(each => not each.runs().any(run => outline.could_hide_a_part(run)))
}

// Whether the frame saw empty belt between these shadows, across all its working beams.
fn saw_empty_belt(top: Curtain, shadows: [Shadow], span: Span) -> Bool {
  blind = top.blind_over(span)
  ticks = unshaded(top.history, shadows, patchy(top.history, blind, span))
  if ticks.is_empty() { return false }

  // If every beam lost track somewhere, shadows were lost too, and their absence shows nothing.
  not blind.is_full() or is_clear_across(top, ticks)
}

// Says why the shadows over `span` mustn't be measured, or returns none if they may be.
pub fn of(top: Curtain, side: Curtain, span: Span) -> Refusal? {
  shadows = top.history.shadows_over(span)
  loose = suspects(top, shadows)
  if loose.first() is some(lowest) {
    is_all = loose.size == shadows.size
    return if is_all { :no_parcel(lowest.beam) } else { :loose_contact(:top, lowest.beam) }
  }

  if lone(side, side.history.shadows_over(span)).first() is some(lowest) {
    return :loose_contact(:side, lowest.beam)
  }

  if saw_empty_belt(top, shadows, span) { :several_parcels } else { none }
}
