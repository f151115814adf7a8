// Tests of measuring. Those of refusals are in loose_contacts.tests and empty_belt.tests.
import random
import ./fixtures {
  Played, at, box, fit_in_order, fits, holds, holds_side, measure, play_unrefused, safe_speed,
  spread, widest_spread,
}
import ./odd_parcels { comb_of_dying_beams, draw, random_close_line }
import ./scene { Event, Parcel, Part, Scene }
import ./simulator { Simulator }

test "a box is measured closely, however it lies" {
  found = measure(box(200.0, 120.0, 75.0, turn: each(0.0, 1.0, 17.0, 45.0, 88.0, -30.0)))
  expect holds(found, 200.0, 120.0, 75.0)
  expect widest_spread(found) <= 14
}

test "stopping the belt adds nothing" {
  parcel = box(200.0, 120.0, 75.0, turn: each(0.0, 25.0))
  found = measure(parcel, [at(each(49.9, 50.1, 140.0, 250.0), :stop(1s))])
  expect holds(found, 200.0, 120.0, 75.0)
  expect found.length.low <= 200 and widest_spread(found) <= 14
}

test "room light changes nothing" {
  parcel = box(200.0, 120.0, 75.0, turn: 25.0)
  changes = [at(0.0, :light(0, 0)), at(90.0, :light(1800, 900)), at(200.0, :light(100, 50))]
  expect measure(parcel, changes) == measure(parcel)
}

test "dead beams on an empty belt aren't a parcel" {
  Played { scans, unwatched, .. } = play_unrefused(
    [],
    [
      at(0.0, :speed(1000)),
      at(each(0.0, 30.0), :beams(:top, 100, 139, :dead)),
      at(0.0, :beams(:top, 200, 205, :dead)),
    ],
  )
  expect scans.is_empty()
  expect unwatched == [Run { first: 100, last: 139 }]
}

test "seven blind beams in a row get a warning, even if they come back, and six don't" {
  last = each(105, 106)
  unwatched = play_unrefused(
    [],
    [at(30.0, :beams(:top, 100, last, :dazzled)), at(60.0, :beams(:top, 100, last, :shaded))],
  ).unwatched
  expect unwatched.map(out => (Int(out.first), Int(out.last)))
    == if last == 106 { [(100, 106)] + List<(Int, Int)>() } else { [] }
}

test "a beam that dies under a parcel neither lengthens it nor joins it to the next" {
  parcels = [box(200.0, 120.0, 75.0), box(150.0, 100.0, 40.0, front: 400.0)]
  scans = play_unrefused(parcels, [
    at(100.0, :beams(:top, 190, 191, :dead)),
    at(600.0, :speed(1000)),
  ]).scans
  expect scans.size == 2
  expect holds(scans[0].measurement, 200.0, 120.0, 75.0)
    and widest_spread(scans[0].measurement) <= 20
  expect holds(scans[1].measurement, 150.0, 100.0, 40.0)
    and widest_spread(scans[1].measurement) <= 20
  expect scans.all(scan => scan.blind_top.runs() == [Run { first: 190, last: 191 }])
}

test "dead beams at a parcel's edge widen its bounds" {
  parcel = box(200.0, 120.0, 75.0)
  whole = measure(parcel)
  found =
    measure(parcel, [at(0.0, :beams(:top, 220, 224, :dead)), at(0.0, :beams(:side, 36, 44, :dead))])
  expect holds(found, 200.0, 120.0, 75.0)
  expect found.width.low < whole.width.low and spread(found.width) > spread(whole.width) + 8
  expect found.height.low < whole.height.low and spread(found.height) > spread(whole.height) + 8
}

test "a tail that runs along dead beams isn't cut off" {
  tail = Part { length: 300.0, width: 30.0, height: 30.0, along: 200.0 }
  parcel = Parcel { parts: [Part { length: 120.0, width: 120.0, height: 60.0 }, tail], front: 50.0 }
  expect holds(measure(parcel), 410.0, 120.0, 60.0)
  expect measure(parcel, [at(0.0, :beams(:top, 183, 200, :dead))]).length.high is none
}

test "a tall part that the top frame missed isn't ruled out" {
  body = Part { length: 120.0, width: 120.0, height: 60.0 }
  neck = Part { length: 200.0, width: 30.0, height: 20.0, along: 150.0 }
  head = Part { length: 40.0, width: 30.0, height: 300.0, along: 230.0 }
  parcel = Parcel { parts: [body, neck, head], front: 50.0 }
  expect holds_side(measure(parcel, [at(0.0, :beams(:top, 183, 200, :dead))]).height, 300.0)
}

test "parcels 70 mm apart are measured apart" {
  scans = play_unrefused([
    box(100.0, 80.0, 300.0),
    box(60.0, 50.0, 2.0, front: 220.0),
    box(90.0, 90.0, 200.0, front: 350.0),
  ]).scans
  expect scans.size == 3 and scans.all(scan => widest_spread(scan.measurement) <= 14)
  expect holds(scans[0].measurement, 100.0, 80.0, 300.0)
  expect holds(scans[1].measurement, 60.0, 50.0, 2.0)
  expect holds(scans[2].measurement, 90.0, 90.0, 200.0)
}

// The idle belt is forgotten every 10 mm, so the fronts try each millimeter of that.
test "the record reaches back to a parcel that arrives after nearly 20 mm went unread" {
  front = F64(each(50..60))
  glare = [
    at(front - 17.5, :beams(:top, 0, 383, :dazzled)),
    at(front - 0.1, :beams(:top, 0, 383, :shaded)),
  ]
  found = measure(box(100.0, 80.0, 30.0, front: front), glare)
  expect holds(found, 100.0, 80.0, 30.0) and found.largest() is not none
}

test "a belt that outruns the scan gives no upper bound" {
  speed = each(2800, 5000)
  Played { scans, unwatched, .. } =
    play_unrefused([box(400.0, 300.0, 75.0, turn: 20.0)], [at(0.0, :speed(speed))])
  expect not unwatched.is_empty() and (scans.size > 0) == (speed == 2800)
  expect scans.all(scan => scan.measurement.largest() is none)
}

fn check_random_parcel(seed: Int) {
  var rng = random.new(seed)
  parcel = odd_parcels.random_parcel(edit rng, front: draw(edit rng, 50.0, 60.0))
  events = [at(0.0, :speed(rng.between(300, 1200)))]
    + odd_parcels.random_trouble(edit rng, rng.below(12), 30.0, parcel.back() + 80.0)
  Played { scans, unwatched, .. } = play_unrefused([parcel], events)
  for scan in scans { expect fits(scan, parcel) }

  if odd_parcels.is_mild(events, top_speed: safe_speed) {
    expect scans.size == 1 and unwatched.is_empty()
    if odd_parcels.is_in_view(parcel, events) { expect scans[0].measurement.largest() is not none }
  } else if scans.size != 1 {
    // Only a wide run of blind beams can hide a parcel, or cut it in two, and that's never silent.
    expect not unwatched.is_empty() and scans.all(scan => scan.measurement.largest() is none)
  }
}

test "whatever goes wrong, an odd parcel's true size is within its bounds" {
  set_time_limit(300s)
  for seed in 0..120 { check_random_parcel(seed) }
}

// A beam that failed for good before the parcel came is named as blind, and a sound one isn't.
// But a lamp that's switched spoils the pulse of that moment, which may cost one beam its track.
fn Scan.names_blind_beams(self, parcel: Parcel, events: [Event]) -> Bool {
  failures = events.filter(
    event => event.at <= parcel.front and event.action is :beams(_, _, _, :dead | :dim)
  )
  var excuses = events.count(event => event.at > 0.0 and event.action is :light(_, _))
  for (frame, blind) in [(rig.Frame.top, @blind_top), (rig.Frame.side, @blind_side)] {
    for beam in 0..rig.beam_count {
      if odd_parcels.is_troubled(failures, frame, beam) and not blind.has(beam) { return false }
      if blind.has(beam) and not odd_parcels.is_troubled(events, frame, beam) { excuses -= 1 }
    }
  }

  excuses >= 0
}

// Returns whether the line was mild, so that every parcel had to be measured.
fn check_random_close_line(seed: Int) -> Bool {
  var rng = random.new(seed)
  Scene { parcels, events } = random_close_line(edit rng)
  Played { scans, unwatched, .. } = play_unrefused(parcels, events)
  expect fit_in_order(scans, parcels)
  if unwatched.is_empty() {
    expect scans.size == parcels.size
    for index, scan in scans { expect fits(scan, parcels[index]) }
  }

  if not odd_parcels.is_mild(events, top_speed: safe_speed) { return false }

  expect unwatched.is_empty()
  for index, scan in scans {
    expect scan.names_blind_beams(parcels[index], events)
    if odd_parcels.is_in_view(parcels[index], events) {
      expect scan.measurement.largest() is not none
    }
  }

  true
}

test "whatever goes wrong, each parcel in a close line is within its own bounds" {
  set_time_limit(300s)
  var mild = 0
  for seed in 0..100 { mild += Int(check_random_close_line(seed)) }
  expect mild >= 15  // About a fifth are, and the checks on those are the strictest.
}

test "however many edges there are to follow, no working beam is left unread" {
  set_time_limit(120s)

  // With the last two seeds, there's no time for one frame to wait while the other sweeps.
  for seed in List.filled_by(60, seed => seed) + [398, 499] {
    var rng = random.new(seed)
    parcels = random_close_line(edit rng).parcels
    back = parcels[parcels.size - 1].back()
    var events = [at(0.0, :speed(safe_speed))] + List<Event>()
    for _ in 0..rng.below(6) {
      events.push(at(draw(edit rng, 0.0, back), :speed(rng.between(700, safe_speed))))
    }

    if rng.chance(0.5) {
      place = draw(edit rng, 30.0, back)
      events += comb_of_dying_beams(edit rng, place)
    }

    Played { scans, unwatched, .. } = play_unrefused(parcels, events)
    expect scans.size == parcels.size and unwatched.is_empty()
    for index, scan in scans {
      expect fits(scan, parcels[index]) and scan.names_blind_beams(parcels[index], events)
    }
  }
}

test "tall parcels that outrun the scan lose nothing but their upper bounds" {
  parcels = [box(240.0, 700.0, 750.0), box(260.0, 700.0, 750.0, front: 350.0)]
  speed = each(700, 1100, safe_speed, 2700)
  Played { scans, unwatched, .. } = play_unrefused(parcels, [at(0.0, :speed(speed))])
  expect scans.size == 2 and fits(scans[0], parcels[0]) and fits(scans[1], parcels[1])
  expect scans.all(scan => scan.measurement.largest() is not none) == (speed <= safe_speed)
  expect unwatched.is_empty() == (speed <= safe_speed)
}

test "a parcel that reaches the side frame's top beam has no upper bound on its height" {
  height = each(760.0, 766.9, 767.0, 900.0)
  found = measure(box(100.0, 80.0, height, turn: 20.0))
  expect holds(found, 100.0, 80.0, height) and found.height.low >= 759
  expect (found.height.high is none) == (height >= 767.0)
  expect spread(found.length) <= 14 and spread(found.width) <= 14
}

// The plain scanner pulses every beam of both frames in turn, wherever the parcel is.
fn measure_by_full_sweeps(parcel: Parcel, events: [Event]) -> Measurement {
  var simulator = Simulator(Scene { parcels: [parcel], events })
  with Rig = edit simulator {
    var sizer = Sizer()
    loop {
      sizer.top.sweep(rig.beam_count, edit sizer.odometer)
      sizer.side.sweep(rig.beam_count, edit sizer.odometer)
      if sizer.settle() is some(:measured(scan)) { return scan.measurement }
    }
  }
}

test "following the edges bounds a footprint on a fast belt more closely than full sweeps do" {
  fast = [at(0.0, :speed(1000))]
  parcel = box(300.0, 200.0, 150.0, turn: each(0.0, 3.0, 25.0, 45.0))
  (found, plain) = (measure(parcel, fast), measure_by_full_sweeps(parcel, fast))
  expect holds(found, 300.0, 200.0, 150.0) and holds(plain, 300.0, 200.0, 150.0)
  expect spread(found.length) < spread(plain.length)
  expect spread(found.width) < spread(plain.width)
}

test "the scan keeps up with a fast belt, as full sweeps do" {
  fast = [at(0.0, :speed(each(1200, 2000)))]
  parcel = box(300.0, 200.0, 100.0, turn: 20.0)
  expect measure_by_full_sweeps(parcel, fast).largest() is not none

  Played { scans, unwatched, .. } = play_unrefused([parcel], fast)
  expect scans.size == 1 and unwatched.is_empty()
  expect fits(scans[0], parcel) and scans[0].measurement.largest() is not none
}

// A stopped belt, on which a box covers top beams 100 to 199 and side beams 0 to 49.
type StillRig { has_box: Bool = false, pulses: Int = 0, near_edges: Int = 0 }

StillRig is Rig {
  fn sample(edit self, frame: rig.Frame, beam: rig.Beam, is_lit: Bool) -> rig.Level {
    if not is_lit { return 0 }

    (first, last) = if frame is :top { (100, 199) } else { (-99, 49) }
    @pulses += 1
    @near_edges += Int(min((beam - first).abs(), (beam - last).abs()) <= 7)
    if @has_box and first <= beam <= last { 0 } else { 1000 }
  }

  fn encoder(self) -> u16 { 0 }
  fn load(self) -> rig.Load { 0 }
  fn expects_parcels(self) -> Bool { true }
}

test "most pulses go to the beams near the edges" with Rig = StillRig {} {
  var sizer = Sizer()
  sizer.top.sweep(rig.beam_count, edit sizer.odometer)
  sizer.side.sweep(rig.beam_count, edit sizer.odometer)
  Rig.has_box = true
  for _ in 0..1000 { sizer.scan_round() }
  expect Rig.near_edges * 10 > Rig.pulses * 6
}
