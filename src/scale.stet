// The scale's readings, and what the top frame saw of the belt that they were taken under.
//
// A dark beam may turn out to be a neighbor, or just dead, long after a parcel has left the
// platform. So every reading is kept, and they're judged once the belt is known.
import ./evidence { Evidence }
import ./hiding
import ./outline
import ./rig { Beam, Rig, platform_end }
import ./track { Span, longest_gap }
import ./weighing { Belt, Reading, Weight }

pub type Scale {
  readings: List<Reading> = [],
  // The belt that each group of shadows could cover, whether it was measured or refused.
  things: List<Span> = [],
  // The belt that something could cover without a shadow.
  unwatched: List<Span> = [],
  // Those two are complete up to this tick. Nothing lies past the frame at power-on, and no part
  // fits in the belt that passes while the beams get their first reading.
  surveyed: Int = longest_gap + 1,
  // Enough is kept to weigh a parcel that begins at this tick or later.
  kept_from: Int = -platform_end,
}

pub fn Scale.new() -> Scale { Scale {} }

// Takes one reading in each tick, so a stopped belt adds none.
pub fn Scale.read(edit self, tick: Int) {
  if @readings.last()?.tick != tick { @readings.push(Reading { tick, grams: Rig.load() }) }
}

spec fn is_blind_up_to(top: Evidence, last: Beam, span: Span) -> Bool {
  last >= 6 and every beam: Beam {
    if last - 6 <= beam <= last { top.is_blind(beam, span) }
  }
}

spec fn has_seven_blind(top: Evidence, span: Span) -> Bool {
  any last: Beam { is_blind_up_to(top, last, span) }
}

spec fn is_unseen(top: Evidence, tick: Int) -> Bool {
  has_seven_blind(top, Span { first: tick, last: tick })
}

spec fn covers(spans: [Span], first: Int, last: Int) -> Bool {
  any span in spans { span.first <= first and last <= span.last }
}

fn is_unwatched(top: Evidence, span: Span) -> Bool {
  claim result == has_seven_blind(top, span)

  not hiding.wide_runs(top.blind_over(span)).is_empty()
}

// The stretches of `span` that passed seven or more blind beams in a row.
fn blind_stretches(top: Evidence, span: Span) -> List<Span> {
  claim every tick: Int {
    covers(result, tick, tick) == (span.first <= tick <= span.last and is_unseen(top, tick))
  }

  var stretches = List<Span>()
  if not is_unwatched(top, span) { return stretches }

  for tick in span.first..span.last + 1 {
    invariant every stretch in stretches { stretch.first <= stretch.last }

    place = Span { first: tick, last: tick }
    if not is_unwatched(top, place) { continue }

    if edit stretches.last() is some(stretch) and stretch.last + 1 == tick {
      stretch.last = tick
    } else {
      stretches.push(place)
    }
  }

  stretches
}

// Notes what lies on the belt before `end`, which the top frame is about to forget.
pub fn Scale.survey(edit self, top: Evidence, end: Int) {
  // Every group of shadows that's forgotten is noted, with all the belt that it could cover.
  claim every group in top.history.groups {
    if group.last < end { @things.has(outline.possible_span(top.history, group)) }
  }

  // So is all belt that passed seven blind beams in a row, with the 7 mm that a corner could add.
  claim every tick in old @surveyed..@surveyed {
    if is_unseen(top, tick) { covers(@unwatched, tick - 14, tick + 15) }
  }

  claim (old @things).is_prefix_of(@things) and (old @unwatched).is_prefix_of(@unwatched)

  for group in top.history.groups {
    if group.last < end { @things.push(outline.possible_span(top.history, group)) }
  }

  if end <= @surveyed { return }

  for stretch in blind_stretches(top, Span { first: @surveyed, last: end - 1 }) {
    @unwatched.push(outline.with_corners(stretch))
  }

  @surveyed = end
}

// Returns none until the parcel's front has left the platform, and all the belt so far is known.
pub fn Scale.weigh(self, parcel: Span) -> Weight? {
  require parcel.first >= @kept_from

  if @surveyed <= parcel.first + platform_end { return none }

  neighbors = @things.filter(thing => thing != parcel)
  weighing.weigh(Belt { parcel, neighbors, unwatched: @unwatched }, @readings)
}

// Drops what's needed only for parcels that can be weighed by now.
pub fn Scale.forget_weighed(edit self) {
  from = @surveyed - platform_end
  if from <= @kept_from { return }

  @kept_from = from
  @readings.retain(reading => reading.tick >= from)
  @things.retain(thing => thing.last >= from - platform_end)
  @unwatched.retain(stretch => stretch.last >= from - platform_end)
}
