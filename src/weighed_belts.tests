// Plays whole scenes with the scale in use, and compares each weight with the scene's own.
import random { Rng }
import ./fixtures { at, box, play }
import ./odd_parcels { draw }
import ./rig { Beam, ticks_per_mm }
import ./scene { Event, Parcel }
import ./size { Bounds }
import ./sizer { Finding, Scan }
import ./weighing { Weight }

fn weights(parcels: [Parcel], events: [Event] = []) -> List<Weight> {
  play(parcels, events, weighs: true).scans.filter_map(scan => scan.weight)
}

fn weighed(low: Size) -> Weight { :weighed(Bounds { low, high: low + 10 }) }

test "650 mm around the shortest parcel is enough, and the longest has 40 mm to spare at each end" {
  parcels = [
    box(1120.0, 30.0, 30.0, front: 50.0, grams: 100),
    box(30.0, 30.0, 30.0, front: 1820.0, grams: 200),
    box(30.0, 30.0, 30.0, front: 2500.0, grams: 300),
  ]
  expect weights(parcels, [at(0.0, :speed(each(400, 1300, 2000)))])
    == [weighed(100), weighed(200), weighed(300)]
}

test "what has to fit is the belt that a parcel takes up, and it needs an upper bound" {
  long = box(1250.0, 30.0, 30.0, front: 50.0, grams: 900)
  expect weights([long]) == [:unweighed(:may_not_fit)]
  expect weights([Parcel { ..long, turn: 25.0 }]) == [weighed(900)]

  at_the_edge = Parcel { ..box(100.0, 30.0, 30.0, front: 50.0, grams: 900), shift: 369.0 }
  expect weights([at_the_edge]) == [:unweighed(:may_not_fit)]
}

// The parcel is 60 mm behind the first, so it's alone only once the platform reaches past 1,330 mm.
fn second_weight(events: [Event]) -> Weight {
  weights(
    [
      box(80.0, 30.0, 30.0, front: 50.0, grams: 100),
      box(100.0, 30.0, 30.0, front: 190.0, grams: 200),
    ],
    [at(0.0, :speed(1000))] + events,
  )[1]
}

test "beams that go dark behind a parcel are waited for, to see whether they're just dead" {
  dying = at(700.0, :beams(:top, 20, 25, :dead))
  expect second_weight([dying]) == weighed(200)
  expect second_weight([dying, at(3500.0, :beams(:top, 20, 20, :revived))])
    == :unweighed(:not_alone)
  expect second_weight([at(700.0, :beams(:top, 20, 26, :dead))]) == :unweighed(:blind_beams)
  expect second_weight([at(1400.0, :beams(:top, 20, 26, :dead))]) == weighed(200)
}

test "a moment's life in the scale is enough, but only while the parcel is alone" {
  (from, expected) = each((1550.0, weighed(200)), (1500.0, Weight.unweighed(:read_nothing)))
  expect second_weight([
    at(0.0, :scale(false)),
    at(from, :scale(true)),
    at(from + 2.0, :scale(false)),
  ]) == expected
}

test "the belt from before power-on is empty, even if beams go blind soon after" {
  expect weights(
    [box(100.0, 30.0, 30.0, front: 50.0, grams: 200)],
    [at(230.0, :beams(:top, 20, 60, :dim))],
  ) == [weighed(200)]
}

// The beams are all blind for it, since they hadn't been read yet.
test "a shadow that begins at power-on may not fit on the scale" {
  loose = [at(2.0, :beams(:top, 5, 9, :dead)), at(50.0, :beams(:top, 5, 9, :revived))]
  expect weights([], loose) == [:unweighed(:may_not_fit)]
}

fn random_grams(edit rng: Rng) -> Int {
  most = rng.choice([30, 3000, 3000, 31_000, 100_000]) else panic("there are choices")
  rng.between(1, most)
}

// Parcels from 60 mm to over a platform apart, some of them nearly as long as the platform.
fn random_parcels_to_weigh(edit rng: Rng) -> List<Parcel> {
  var parcels = List<Parcel>(), front = 50.0
  for _ in 0..rng.between(2, 5) {
    shape = if rng.chance(0.15) {
      box(draw(edit rng, 1000.0, 1300.0), 30.0, 30.0, front: front)
    } else {
      odd_parcels.random_parcel(edit rng, front)
    }

    parcels.push(Parcel { ..shape, grams: random_grams(edit rng) })
    front = shape.back() + draw(edit rng, 60.0, if rng.chance(0.6) { 650.0 } else { 1300.0 })
  }

  parcels
}

// The one parcel that lies where a scan was made.
fn Scan.parcel_in(self, parcels: [Parcel]) -> Size {
  middle = F64(@span.first + @span.last) / F64(2 * ticks_per_mm)
  parcels.find_where(parcel => parcel.front <= middle <= parcel.back())
    else panic("no parcel is made up")
}

// Returns how many were weighed.
fn expect_true_weights(scans: [Scan], parcels: [Parcel]) -> Int {
  for scan in scans {
    if scan.weight is some(:weighed(bounds)) {
      expect bounds.has(parcels[scan.parcel_in(parcels)].grams)
    }
  }

  scans.count(scan => scan.weight is some(:weighed(_)))
}

fn without_weight(finding: Finding) -> Finding {
  if finding is :measured(scan) { :measured(Scan { ..scan, weight: none }) } else { finding }
}

test "whatever goes wrong, each true weight is within its bounds, and weighing changes nothing else" {
  set_time_limit(300s)
  var count = 0
  for seed in 0..40 {
    var rng = random.new(seed)
    parcels = random_parcels_to_weigh(edit rng)
    end = parcels[parcels.size - 1].back() + 1400.0
    var events = [at(0.0, :speed(rng.between(900, 2000)))]
      + odd_parcels.random_trouble(edit rng, rng.below(12), 30.0, end)
    for _ in 0..rng.below(5) {
      events.push(at(draw(edit rng, 0.0, end), :scale(rng.chance(0.6))))
    }

    played = play(parcels, events, weighs: true)
    count += expect_true_weights(played.scans, parcels)
    expect played.findings.map(finding => without_weight(finding))
      == play(parcels, events, weighs: false).findings
  }

  expect count >= 40
}

// A parcel is weighed if it's ever wholly on the platform, from 200 to 1,400 mm past the top frame,
// with no neighbor on it. This works that out from the scene, if every end could be `doubt` mm
// further out.
fn plain_weight(parcels: [Parcel], index: Size, doubt: F64) -> Weight {
  parcel = parcels[index]
  var from = parcel.back() + doubt + 200.0, to = parcel.front - doubt + 1400.0
  if from > to { return :unweighed(:may_not_fit) }

  if index > 0 { from = max(from, parcels[index - 1].back() + doubt + 1400.0) }
  if parcels.get(index + 1) is some(next) { to = min(to, next.front - doubt + 200.0) }
  if from > to { return :unweighed(:not_alone) }
  if parcel.grams < 10 { return :unweighed(:read_nothing) }
  if parcel.grams >= 30_000 { return :weighed(Bounds { low: 30_000, high: none }) }
  weighed(parcel.grams / 10 * 10)
}

test "with a few beams dead, each parcel gets what the rule gives it with 0 to 40 mm of doubt" {
  set_time_limit(300s)
  for seed in 0..60 {
    var rng = random.new(seed)
    parcels = random_parcels_to_weigh(edit rng)
    var events = [at(0.0, :speed(rng.between(900, 2000)))] + List<Event>()
    for _ in 0..rng.below(4) {
      first = 20 + 8 * rng.below(40)
      place = draw(edit rng, 0.0, parcels[parcels.size - 1].back() + 1000.0)
      events.push(at(place, :beams(:top, first, first + rng.below(6), :dead)))
    }

    scans = play(parcels, events, weighs: true).scans
    expect scans.size == parcels.size
    for index, scan in scans {
      expect [0.0, 20.0, 40.0].any(doubt => scan.weight == plain_weight(parcels, index, doubt))
    }
  }
}

// A small, heavy box on top beams 31 to 52, which are blind for most or all of it. A sliver of it
// on the platform would show in a reading.
test "a neighbor that's hidden under blind beams never adds to a weight" {
  set_time_limit(120s)
  var count = 0
  for seed in 0..60 {
    var rng = random.new(seed)
    heavy = box(30.0, 30.0, 30.0, turn: draw(edit rng, 0.0, 90.0), grams: 100_000)
    hidden = Parcel { ..heavy, shift: -300.0 }
    front = hidden.back() + draw(edit rng, 60.0, 150.0)
    parcels = [hidden, box(100.0, 30.0, 30.0, front: front, grams: 200)]
    (first, last): (Beam, Beam) = (rng.between(20, 38), rng.between(45, 60))
    events = [
      at(0.0, :speed(rng.between(900, 2000))),
      at(draw(edit rng, 25.0, 65.0), :beams(:top, first, last, :dazzled)),
      at(hidden.back() + draw(edit rng, -15.0, 5.0), :beams(:top, first, last, :shaded)),
    ]
    count += expect_true_weights(play(parcels, events, weighs: true).scans, parcels)
  }

  expect count >= 50
}
