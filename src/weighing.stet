// Decides which of the scale's readings are of one parcel alone.
import ./rig { Load, load_step, max_load, platform_end, platform_start }
import ./size { Bounds, Grams, any_weight }
import ./track { Span }

// The belt may be anywhere in the encoder's latest tick, and one sample further on.
const slack = 2

pub data Reading { tick: Int, grams: Load }

// Why a parcel wasn't weighed, in the order in which the reasons are given.
pub type Obstacle = may_not_fit | not_alone | blind_beams | read_nothing | readings_disagree

pub type Weight = weighed(Bounds) | unweighed(Obstacle)

pub fn Weight.bounds(self) -> Bounds {
  match self {
    :weighed(bounds) => bounds
    :unweighed(_) => any_weight
  }
}

// The belt that each thing could cover. `unwatched` is where something could have passed unseen.
pub data Belt { parcel: Span, neighbors: [Span], unwatched: [Span] }

// These are from the platform's 200 and 1,400 mm, and share no helper with the code.
spec fn is_wholly_on(span: Span, tick: Int) -> Bool {
  tick - span.last >= 400 and tick + 2 - span.first <= 2800
}

spec fn are_all_off(spans: [Span], tick: Int) -> Bool {
  every span in spans { tick - span.last > 2800 or tick + 2 - span.first < 400 }
}

spec fn Belt.is_alone_at(self, tick: Int) -> Bool {
  is_wholly_on(@parcel, tick) and are_all_off(@neighbors, tick)
}

spec fn Belt.counts(self, reading: Reading) -> Bool {
  @is_alone_at(reading.tick) and are_all_off(@unwatched, reading.tick)
}

spec fn Belt.has_two_loads(self, readings: [Reading]) -> Bool {
  any one in readings {
    any other in readings {
      @counts(one) and @counts(other) and 0 < one.grams < other.grams
    }
  }
}

// Whether the scale, dead or alive, could read this with just such a weight on it.
spec fn could_read(reading: Reading, grams: Int) -> Bool {
  reading.grams == 0 or reading.grams == min(grams / 10 * 10, 30_000)
}

fn Reading.surely_has(self, span: Span) -> Bool {
  @tick + slack - platform_end <= span.first and span.last <= @tick - platform_start
}

fn Reading.may_have_any(self, spans: [Span]) -> Bool {
  claim result == not are_all_off(spans, @tick)

  platform = Span { first: @tick - platform_end, last: @tick + slack - platform_start }
  spans.any(span => span.overlaps(platform))
}

fn bounds_of(grams: Load) -> Bounds {
  high: Grams? = if grams == max_load { none } else { grams + load_step }
  Bounds { low: grams, high }
}

pub fn weigh(belt: Belt, readings: [Reading]) -> Weight {
  // Something that the top frame can't see may be on the platform too. If there's one reading that
  // counts, and is of the parcel alone, the others can't put the true weight out of bounds.
  claim every grams: Grams {
    every reading in readings {
      if belt.counts(reading) and reading.grams > 0 and could_read(reading, grams) {
        result.bounds().has(grams)
      }
    }
  }

  // The bounds are no wider than the scale makes them.
  claim if result is :weighed(bounds) {
    any reading in readings {
      belt.counts(reading)
        and bounds.low == reading.grams > 0
        and if reading.grams < 30_000 {
          bounds.high == bounds.low + 10
        } else {
          bounds.high is none
        }
    }
  }

  // A parcel goes unweighed only if no reading above 0 counts, or two of them differ, and gets the
  // first reason.
  claim (result is :weighed(_))
    == ((any reading in readings { belt.counts(reading) and reading.grams > 0 })
      and not belt.has_two_loads(readings))
  claim if result is :unweighed(obstacle) {
    obstacle
      == if not any reading in readings { is_wholly_on(belt.parcel, reading.tick) } {
        Obstacle.may_not_fit
      } else if not any reading in readings { belt.is_alone_at(reading.tick) } {
        Obstacle.not_alone
      } else if not any reading in readings { belt.counts(reading) } {
        Obstacle.blind_beams
      } else if not any reading in readings { belt.counts(reading) and reading.grams > 0 } {
        Obstacle.read_nothing
      } else {
        Obstacle.readings_disagree
      }
  }

  whole = readings.filter(reading => reading.surely_has(belt.parcel))
  if whole.is_empty() { return :unweighed(:may_not_fit) }

  alone = whole.filter(reading => not reading.may_have_any(belt.neighbors))
  if alone.is_empty() { return :unweighed(:not_alone) }

  counted = alone.filter(reading => not reading.may_have_any(belt.unwatched))
  if counted.is_empty() { return :unweighed(:blind_beams) }

  prove every reading in counted { readings.has(reading) and belt.counts(reading) }
  prove every reading in readings {
    if belt.counts(reading) { counted.has(reading) }
  }

  found = counted.first_where(reading => reading.grams > 0) else return :unweighed(:read_nothing)
  if counted.any(reading => reading.grams > 0 and reading.grams != found.grams) {
    return :unweighed(:readings_disagree)
  }

  :weighed(bounds_of(found.grams))
}
