import ./fixtures { span }

// It's wholly on the platform from tick 5,800 to tick 7,798.
const parcel = Span { first: 5000, last: 5400 }

// A reading of `grams` at every tick.
fn steady(grams: Load) -> List<Reading> { List.filled_by(10_000, tick => Reading { tick, grams }) }

fn weigh_among(neighbors: [Span], unwatched: [Span], readings: [Reading]) -> Weight {
  weigh(Belt { parcel, neighbors, unwatched }, readings)
}

const weighed_700 = Weight.weighed(Bounds { low: 700, high: 710 })

test "a reading bounds the weight to 10 g, and the highest only from below" {
  expect weigh_among([], [], steady(700)) == weighed_700
  expect weigh_among([], [], steady(29_990)) == :weighed(Bounds { low: 29_990, high: 30_000 })
  expect weigh_among([], [], steady(30_000)) == :weighed(Bounds { low: 30_000, high: none })
}

test "a reading counts only while the parcel is wholly on the platform" {
  (tick, counts) = each((5799, false), (5800, true), (7798, true), (7799, false))
  expect weigh_among([], [], [Reading { tick, grams: 700 }])
    == if counts { weighed_700 } else { :unweighed(:may_not_fit) }
}

test "a parcel is weighed in the one tick between two neighbors" {
  readings =
    steady(1500).map(each => Reading { ..each, grams: if each.tick == 6801 { 700 } else { 1500 } })
  expect weigh_among([span(3000, 4000), span(6404, 7000)], [], readings) == weighed_700
  expect weigh_among([span(3000, 4000), span(6403, 7000)], [], readings) == :unweighed(:not_alone)
}

test "readings of 0 are passed over" {
  readings = [Reading { tick: 6000, grams: 0 }, Reading { tick: 7000, grams: 700 }]
  expect weigh_among([], [], readings) == weighed_700
  expect weigh_among([span(6500, 7000)], [], readings) == :unweighed(:read_nothing)
}

test "one reading above 0 that differs leaves a parcel unweighed, but only if it counts" {
  (tick, counts) = each((5799, false), (5800, true), (7000, true), (7798, true), (7799, false))
  var readings = steady(700)
  readings[tick].grams = each(690, 710, 30_000)
  expect weigh_among([], [], readings)
    == if counts { :unweighed(:readings_disagree) } else { weighed_700 }
}

test "the first reason that applies is given" {
  (ahead, behind, dead) = (span(4000, 4500), span(6000, 6500), steady(0))
  long = Belt { parcel: span(5000, 7399), neighbors: [ahead], unwatched: [ahead] }
  expect weigh(long, dead) == :unweighed(:may_not_fit)
  expect weigh_among([ahead, behind], [parcel], dead) == :unweighed(:not_alone)
  expect weigh_among([ahead], [behind], dead) == :unweighed(:blind_beams)
  expect weigh_among([ahead], [], dead) == :unweighed(:read_nothing)
}

expect Weight.unweighed(:not_alone).bounds() == Bounds { low: 0, high: none }
