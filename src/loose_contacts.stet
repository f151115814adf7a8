// Finds the shadows that a loose contact may have cast.
//
// Such a beam goes dark and comes back, just as it does under a parcel, but the beams next to it
// don't. So a shadow is flanked where both of those read clear, and it's suspect if it's flanked
// throughout or for more than 10 mm.
import ./evidence { Evidence }
import ./history { Shadow }
import ./rig { Beam, beam_count, beam_pitch, ticks_per_mm }
import ./ticks { Ticks }
import ./track { Span }

// A right-angled corner can darken just one beam, but for no more than 2 mm at each end.
const longest_flanked = 10 * ticks_per_mm

spec fn is_flanked(frame: Evidence, beam: Beam, tick: Int) -> Bool {
  0 < beam < 383
    and frame.read_clear(beam - 1, tick)
    and frame.read_clear(beam + 1, tick)
    and not is_blinked_past(frame, beam - 1, tick)
}

spec fn is_blinked_past(frame: Evidence, beam: Beam, tick: Int) -> Bool {
  beam > 0 and not frame.read_clear(beam - 1, tick) and any doubt in frame.history.doubts[beam] {
    doubt.is_blink
      and doubt.span.first <= tick <= doubt.span.last
      and doubt.span.last - doubt.span.first > 40
  }
}

spec fn ticks_flanked(frame: Evidence, beam: Beam, start: Int, end: Int) -> Int {
  range_list(start, end)
    .count(tick => is_flanked(frame, beam, tick) and frame.could_read(beam, tick))
}

// Whether both beams next to a shadow read clear, throughout it or for more than 10 mm of it.
pub spec fn is_suspect(frame: Evidence, shadow: Shadow) -> Bool {
  Shadow { beam, sure, .. } = shadow
  0 < beam < 383
    and ((every tick in sure.first..=sure.last { is_flanked(frame, beam, tick) })
      or ticks_flanked(frame, beam, sure.first, sure.last + 1) > 20)
}

// Where a shadow's lower neighbor counts as clear. A blink does, but a whole part could pass in a
// long one. In either frame, a part that darkened both the shadow's beam and this one would reach
// the next beam down too, so in a long blink that one has to read clear as well.
fn clear_below(frame: Evidence, neighbor: Beam) -> Ticks {
  claim every tick: Int {
    result.has(tick)
      == (frame.read_clear(neighbor, tick) and not is_blinked_past(frame, neighbor, tick))
  }

  var clear = frame.clear_ticks(neighbor)
  blinks = frame.long_blinks(neighbor)
  if neighbor == 0 or blinks.is_empty() { return clear }

  next = frame.clear_ticks(neighbor - 1)
  for at, blink in blinks {
    invariant every tick: Int {
      clear.has(tick)
        == (frame.read_clear(neighbor, tick)
          and (next.has(tick) or not any done in blinks[..at] { done.first <= tick <= done.last }))
    }

    spec earlier = clear
    for tick in blink.first..blink.last + 1 {
      invariant every other: Int {
        clear.has(other)
          == (earlier.has(other) and (next.has(other) or not blink.first <= other < tick))
      }

      if not next.has(tick) { clear.remove(Span { first: tick, last: tick }) }
    }
  }

  clear
}

// Returns the suspect ones of a beam's own shadows.
fn suspects_on(frame: Evidence, beam: Beam, own: [Shadow]) -> List<Shadow> {
  proved require 0 < beam < beam_count - 1 and every shadow in own { shadow.beam == beam }
  claim every shadow in own {
    if is_suspect(frame, shadow) { result.has(shadow) }
  }

  claim every shadow in result { own.has(shadow) and is_suspect(frame, shadow) }

  usable = frame.usable_ticks(beam)
  (below, above) = (clear_below(frame, beam - 1), frame.clear_ticks(beam + 1))
  var found = List<Shadow>()
  for at, shadow in own {
    invariant every done in own[..at] {
      if is_suspect(frame, done) { found.has(done) }
    }

    invariant every done in found { own.has(done) and is_suspect(frame, done) }

    var is_throughout = true, length = 0
    for tick in shadow.sure.first..shadow.sure.last + 1 {
      invariant is_throughout
        == every done in shadow.sure.first..tick { is_flanked(frame, beam, done) }
      invariant length == ticks_flanked(frame, beam, shadow.sure.first, tick)

      if not (below.has(tick) and above.has(tick)) {
        is_throughout = false
      } else if usable.has(tick) {
        length += 1
      }
    }

    if is_throughout or length > longest_flanked { found.push(shadow) }
  }

  found
}

// Returns the suspect shadows, lowest beam first.
//
// A frame's outermost beams have one neighbor, and cast none. An envelope darkens just the lowest.
pub fn suspects(frame: Evidence, shadows: [Shadow]) -> List<Shadow> {
  claim every shadow in shadows {
    if is_suspect(frame, shadow) { result.has(shadow) }
  }

  claim every shadow in result { shadows.has(shadow) and is_suspect(frame, shadow) }

  var found = List<Shadow>()
  for beam in 1..beam_count - 1 {
    invariant every shadow in shadows {
      if shadow.beam < beam and is_suspect(frame, shadow) { found.has(shadow) }
    }

    own = shadows.filter(shadow => shadow.beam == beam)
    if not own.is_empty() { found += suspects_on(frame, beam, own) }
  }

  found
}

spec fn was_hurried_past(frame: Evidence, shadow: Shadow) -> Bool {
  any beam: Beam {
    (beam - shadow.beam).abs() == 1 and frame.history.skipped(beam, shadow.sure)
  }
}

// Whether a shadow could be the tip of a corner of `body`, which lies to the side that `step`
// gives. On a fast belt, the beams between them may all have been read just before it and just
// after.
fn could_be_tip(frame: Evidence, tip: Shadow, body: [Shadow], step: Int) -> Bool {
  proved require step == 1 or step == -1
  claim if result { was_hurried_past(frame, tip) }
  claim if result {
    any other in body { other.possible.overlaps(tip.sure) }
  }

  var away = 1
  while Beam.of(tip.beam + away * step) is some(beam) {
    invariant away == 1 or (away > 1 and was_hurried_past(frame, tip))

    if away > 1 and body.any(each => each.beam == beam and each.possible.overlaps(tip.sure)) {
      return true
    }

    is_witness = away == 1 or frame.clear_ticks(beam).has(tip.sure.first)
    if is_witness and not frame.history.could_miss_corner(beam, tip.sure, away * beam_pitch) {
      return false
    }

    away += 1
  }

  false
}

// The one way that a suspect shadow is let through: beside a real one, and with a neighbor unread.
pub spec fn is_excused(frame: Evidence, shadow: Shadow, shadows: [Shadow]) -> Bool {
  was_hurried_past(frame, shadow) and any other in shadows {
    not is_suspect(frame, other) and other.possible.overlaps(shadow.sure)
  }
}

// Returns the suspect shadows that can't be a corner's tip, lowest beam first. This is for the top
// frame. A part takes 30 mm to pass the side frame, and so can't slip between readings there.
pub fn unexcused_suspects(frame: Evidence, shadows: [Shadow]) -> List<Shadow> {
  claim every shadow in result { shadows.has(shadow) and is_suspect(frame, shadow) }
  claim every shadow in shadows {
    if is_suspect(frame, shadow) { result.has(shadow) or is_excused(frame, shadow, shadows) }
  }

  found = suspects(frame, shadows)
  if found.is_empty() { return [] }

  body = shadows.filter(shadow => not found.has(shadow))
  found.filter(
    each => not could_be_tip(frame, each, body, -1) and not could_be_tip(frame, each, body, 1)
  )
}
