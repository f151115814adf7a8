// Finds empty belt between shadows that would otherwise be measured as one parcel.
import ./beams { Beams, Run }
import ./evidence { Evidence, Failing }
import ./hiding { could_hide_a_neck }
import ./history { History, Shadow }
import ./rig { Beam, beam_count }
import ./ticks { Ticks }
import ./track { Span }

// The runs of beams on which sun could hide a parcel at this tick. Those are seven in a row that
// are in doubt, or fewer that could hide a whole neck along with blind ones.
fn glare(top: Evidence, tick: Int) -> List<Run> {
  Failing { dead, lapsed, in_doubt } = top.failing_at(tick)

  // A wide run of dead beams doesn't count. A parcel that passes along one is refused, and a glint
  // doesn't change that.
  cover = in_doubt.union(lapsed).union(hiding.in_narrow_runs(dead))
  hiding.wide_runs(in_doubt) + cover.runs().filter(run => could_hide_a_neck(run))
}

// Whether any of these shadows goes on through glare at this tick.
fn is_bridged(top: Evidence, shadows: [Shadow], tick: Int) -> Bool {
  claim if result {
    any shadow in shadows { shadow.possible.first <= tick < shadow.possible.last }
  }

  runs = glare(top, tick)
  shadows.any(
    shadow => shadow.possible.first <= tick < shadow.possible.last
      and runs.any(run => run.first <= shadow.beam <= run.last)
  )
}

spec fn is_between(tick: Int, shadows: [Shadow]) -> Bool {
  (any shadow in shadows { shadow.possible.last <= tick })
    and (any shadow in shadows { tick < shadow.possible.first })
}

// Whether there's a whole shadow on each side of this tick, and none that could cover it.
pub spec fn is_a_break(tick: Int, shadows: [Shadow]) -> Bool {
  is_between(tick, shadows)
    and every shadow in shadows { not shadow.possible.first <= tick < shadow.possible.last }
}

spec fn is_in_doubt(seen: History, beam: Beam, tick: Int) -> Bool {
  any doubt in seen.doubts[beam] {
    doubt.kept_track and doubt.span.first <= tick <= doubt.span.last
  }
}

// Whether each shadow that could cover this tick is on a beam that read unsure there.
spec fn is_unsure_or_clear(tick: Int, shadows: [Shadow], seen: History) -> Bool {
  every shadow in shadows {
    if shadow.possible.first <= tick < shadow.possible.last { is_in_doubt(seen, shadow.beam, tick) }
  }
}

pub spec fn could_be_a_break(tick: Int, shadows: [Shadow], seen: History) -> Bool {
  is_between(tick, shadows) and is_unsure_or_clear(tick, shadows, seen)
}

// The ticks that have a whole shadow before them and one after, and that no shadow could cover but
// where its beam read unsure.
fn unshaded(seen: History, shadows: [Shadow]) -> List<Int> {
  claim every tick: Int {
    if is_a_break(tick, shadows) { result.has(tick) }
  }

  claim every tick in result { could_be_a_break(tick, shadows, seen) }

  first = shadows.map(shadow => shadow.possible.last).min() else return []
  end = shadows.map(shadow => shadow.possible.first).max() else return []
  var left = Ticks(Span { first, last: end - 1 })
  for at, Shadow { beam, possible, .. } in shadows {
    invariant every tick: Int {
      if is_a_break(tick, shadows) { left.has(tick) }
    }

    invariant every tick: Int {
      if left.has(tick) {
        is_between(tick, shadows) and is_unsure_or_clear(tick, shadows[..at], seen)
      }
    }

    doubts = seen.doubts[beam].filter(doubt => doubt.kept_track and doubt.span.overlaps(possible))
    if doubts.is_empty() {
      left.remove(Span { first: possible.first, last: possible.last - 1 })
      continue
    }

    spec earlier = left
    for tick in possible.first..possible.last {
      invariant every other: Int {
        left.has(other)
          == (earlier.has(other)
            and (not possible.first <= other < tick or is_in_doubt(seen, beam, other)))
      }

      place = Span { first: tick, last: tick }
      if not doubts.any(doubt => doubt.span.overlaps(place)) { left.remove(place) }
    }
  }

  left.list()
}

// Whether so many beams read clear, at one of these ticks, that no neck could hide between them.
fn is_clear_across(top: Evidence, ticks: [Int]) -> Bool {
  var unread = List.filled(ticks.size, Beams())
  for beam in 0..beam_count {
    clear = top.clear_ticks(beam)
    for at, tick in ticks { unread[at].set(beam, not clear.has(tick)) }
  }

  unread.any(each => not each.runs().any(run => could_hide_a_neck(run)))
}

// Whether the frame saw empty belt between these shadows, across all its working beams.
pub fn was_seen(top: Evidence, shadows: [Shadow], blind: Beams) -> Bool {
  claim every tick: Int, beam: Beam {
    if is_a_break(tick, shadows) and not blind.has(beam) { result }
  }

  claim if result {
    any tick: Int { could_be_a_break(tick, shadows, top.history) }
  }

  ticks = unshaded(top.history, shadows)
  if ticks.is_empty() { return false }

  // If every beam lost track somewhere, shadows were lost too, and their absence shows nothing.
  if blind.is_full() { return is_clear_across(top, ticks) }

  // A shadow goes on through unsure readings. Those count for nothing, or a glint of sun could join
  // two parcels. But in wider glare they count, or it could cut one in two.
  ticks.any(tick => not is_bridged(top, shadows, tick))
}
