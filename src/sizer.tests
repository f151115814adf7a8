import random
import ./fixtures { Played, at, box, measure, play, play_unrefused }
import ./odd_parcels { draw }
import ./scene { Event, Parcel, Part, Scene }
import ./simulator { Simulator }
import ./size { Bounds }

fn Bounds.holds(self, mm: F64) -> Bool {
  F64(@low) <= mm and (@high is not some(high) or mm <= F64(high))
}

fn Bounds.spread(self) -> Int { (@high else panic("there's an upper bound")) - @low }

fn Measurement.holds(self, length: F64, width: F64, height: F64) -> Bool {
  @length.holds(max(length, width)) and @width.holds(min(length, width)) and @height.holds(height)
}

fn Measurement.spread(self) -> Int {
  max(@length.spread(), max(@width.spread(), @height.spread()))
}

test "a box is measured closely, however it lies" {
  found = measure(box(200.0, 120.0, 75.0, turn: each(0.0, 1.0, 17.0, 45.0, 88.0, -30.0)))
  expect found.holds(200.0, 120.0, 75.0)
  expect found.spread() <= 14
}

test "stopping the belt adds nothing" {
  parcel = box(200.0, 120.0, 75.0, turn: each(0.0, 25.0))
  found = measure(parcel, [at(each(49.9, 50.1, 140.0, 250.0), :stop(1s))])
  expect found.holds(200.0, 120.0, 75.0)
  expect found.length.low <= 200 and found.spread() <= 14
}

test "room light changes nothing" {
  parcel = box(200.0, 120.0, 75.0, turn: 25.0)
  changes = [at(0.0, :light(0, 0)), at(90.0, :light(1800, 900)), at(200.0, :light(100, 50))]
  expect measure(parcel, changes) == measure(parcel)
}

test "dead beams on an empty belt aren't a parcel" {
  Played { scans, unwatched, .. } = play_unrefused(
    [],
    [
      at(0.0, :speed(1000)),
      at(each(0.0, 30.0), :beams(:top, 100, 139, :dead)),
      at(0.0, :beams(:top, 200, 205, :dead)),
    ],
  )
  expect scans.is_empty()
  expect unwatched == [Run { first: 100, last: 139 }]
}

test "seven blind beams in a row get a warning, even if they come back, and six don't" {
  last = each(105, 106)
  unwatched = play_unrefused(
    [],
    [at(30.0, :beams(:top, 100, last, :dazzled)), at(60.0, :beams(:top, 100, last, :shaded))],
  ).unwatched
  expect unwatched.map(out => (Int(out.first), Int(out.last)))
    == if last == 106 { [(100, 106)] + List<(Int, Int)>() } else { [] }
}

test "a beam that dies under a parcel neither lengthens it nor joins it to the next" {
  parcels = [box(200.0, 120.0, 75.0), box(150.0, 100.0, 40.0, front: 400.0)]
  scans = play_unrefused(parcels, [
    at(100.0, :beams(:top, 190, 191, :dead)),
    at(600.0, :speed(1000)),
  ]).scans
  expect scans.size == 2
  expect scans[0].measurement.holds(200.0, 120.0, 75.0) and scans[0].measurement.spread() <= 20
  expect scans[1].measurement.holds(150.0, 100.0, 40.0) and scans[1].measurement.spread() <= 20
  expect scans.all(scan => scan.blind_top.runs() == [Run { first: 190, last: 191 }])
}

test "dead beams at a parcel's edge widen its bounds" {
  parcel = box(200.0, 120.0, 75.0)
  whole = measure(parcel)
  found =
    measure(parcel, [at(0.0, :beams(:top, 220, 224, :dead)), at(0.0, :beams(:side, 36, 44, :dead))])
  expect found.holds(200.0, 120.0, 75.0)
  expect found.width.low < whole.width.low and found.width.spread() > whole.width.spread() + 8
  expect found.height.low < whole.height.low and found.height.spread() > whole.height.spread() + 8
}

test "a tail that runs along dead beams isn't cut off" {
  tail = Part { length: 300.0, width: 30.0, height: 30.0, along: 200.0 }
  parcel = Parcel { parts: [Part { length: 120.0, width: 120.0, height: 60.0 }, tail], front: 50.0 }
  expect measure(parcel).holds(410.0, 120.0, 60.0)
  expect measure(parcel, [at(0.0, :beams(:top, 183, 200, :dead))]).length.high is none
}

test "a tall part that the top frame missed isn't ruled out" {
  body = Part { length: 120.0, width: 120.0, height: 60.0 }
  neck = Part { length: 200.0, width: 30.0, height: 20.0, along: 150.0 }
  head = Part { length: 40.0, width: 30.0, height: 300.0, along: 230.0 }
  parcel = Parcel { parts: [body, neck, head], front: 50.0 }
  expect measure(parcel, [at(0.0, :beams(:top, 183, 200, :dead))]).height.holds(300.0)
}

test "parcels 70 mm apart are measured apart" {
  scans = play_unrefused([
    box(100.0, 80.0, 300.0),
    box(60.0, 50.0, 2.0, front: 220.0),
    box(90.0, 90.0, 200.0, front: 350.0),
  ]).scans
  expect scans.size == 3 and scans.all(scan => scan.measurement.spread() <= 14)
  expect scans[0].measurement.holds(100.0, 80.0, 300.0)
  expect scans[1].measurement.holds(60.0, 50.0, 2.0)
  expect scans[2].measurement.holds(90.0, 90.0, 200.0)
}

test "a shadow within 60 mm is waited for, however long it is, and refused with the first" {
  played = play([box(100.0, 80.0, 30.0), box(300.0, 80.0, 50.0, front: each(160.0, 205.0))])
  expect played.scans.is_empty() and played.refusals == [:several_parcels]
}

test "parcels that touch, or overlap along the belt, are measured as one" {
  beside = Parcel { ..box(300.0, 80.0, 50.0, front: 149.0), shift: 200.0 }
  next = each(box(300.0, 80.0, 50.0, front: 150.0), beside)
  scans = play_unrefused([box(100.0, 80.0, 30.0), next]).scans
  expect scans.size == 1 and scans[0].measurement.height.holds(50.0)
}

test "a 30 mm neck holds a parcel together, with beams dead or dazzled along it" {
  end = Part { length: 60.0, width: 100.0, height: 30.0 }
  neck = Part { length: 100.0, width: 30.0, height: 30.0, along: 50.0 }
  parcel = Parcel { parts: [end, neck, Part { ..end, along: 100.0 }], front: 50.0 }
  (first, last) = each((185, 190), (180, 205), (0, 383))
  trouble = [
    at(0.0, :speed(100)),  // On a faster belt, this much sun would leave the beams blind.
    at(0.0, :beams(:top, 192, 197, :dead)),
    at(120.0, :beams(:top, first, last, :dazzled)),
    at(135.0, :beams(:top, first, last, :shaded)),
  ]
  found = measure(parcel, trouble)
  expect found.holds(160.0, 100.0, 30.0) and found.largest() is not none
}

test "sun that blinds every beam doesn't cut a parcel in two, or join two with belt seen between" {
  glare = [at(150.0, :beams(:top, 0, 383, :dazzled)), at(175.0, :beams(:top, 0, 383, :shaded))]
  expect measure(box(300.0, 30.0, 30.0, turn: 45.0), glare).largest() is none

  parcels = [box(90.0, 80.0, 30.0), box(100.0, 80.0, 30.0, front: 185.0)]
  expect play(parcels, glare).refusals == [:several_parcels]
}

test "20 mm of empty belt is seen past any number of dead beams" {
  parcels = [box(100.0, 80.0, 30.0), box(100.0, 80.0, 30.0, front: 170.0)]
  (first, last) = each((0, 100), (180, 200))
  expect play(parcels, [at(0.0, :beams(:top, first, last, :dead))]).refusals == [:several_parcels]
}

// The idle belt is forgotten every 10 mm, so the fronts try each millimeter of that.
test "the record reaches back to a parcel that arrives after nearly 20 mm went unread" {
  front = F64(each(50..60))
  glare = [
    at(front - 17.5, :beams(:top, 0, 383, :dazzled)),
    at(front - 0.1, :beams(:top, 0, 383, :shaded)),
  ]
  found = measure(box(100.0, 80.0, 30.0, front: front), glare)
  expect found.holds(100.0, 80.0, 30.0) and found.largest() is not none
}

test "a belt that outruns the scan gives no upper bound" {
  speed = each(2800, 5000)
  Played { scans, unwatched, .. } =
    play_unrefused([box(400.0, 300.0, 75.0, turn: 20.0)], [at(0.0, :speed(speed))])
  expect not unwatched.is_empty() and (scans.size > 0) == (speed == 2800)
  expect scans.all(scan => scan.measurement.largest() is none)
}

// Whether the bounds hold the parcel's true size, and set no limit on what's out of the beams'
// reach.
fn Scan.fits(self, parcel: Parcel) -> Bool {
  (length, width, height) = odd_parcels.true_size(parcel)
  @measurement.holds(length, width, height) and (height < 767.0 or @measurement.height.high is none)
}

// README.md promises that the scan keeps up with this, whatever is on the belt.
const safe_speed = 2000

fn check_random_parcel(seed: Int) {
  var rng = random.new(seed)
  parcel = odd_parcels.random_parcel(edit rng, front: draw(edit rng, 50.0, 60.0))
  events = [at(0.0, :speed(rng.between(300, 1200)))]
    + odd_parcels.random_trouble(edit rng, rng.below(12), 30.0, parcel.back() + 80.0)
  Played { scans, unwatched, .. } = play_unrefused([parcel], events)
  for scan in scans { expect scan.fits(parcel) }

  if odd_parcels.is_mild(events, top_speed: safe_speed) {
    expect scans.size == 1 and unwatched.is_empty()
    if odd_parcels.is_in_view(parcel, events) { expect scans[0].measurement.largest() is not none }
  } else if scans.size != 1 {
    // Only a wide run of blind beams can hide a parcel, or cut it in two, and that's never silent.
    expect not unwatched.is_empty() and scans.all(scan => scan.measurement.largest() is none)
  }
}

test "whatever goes wrong, an odd parcel's true size is within its bounds" {
  set_time_limit(300s)
  for seed in 0..120 { check_random_parcel(seed) }
}

// Parcels 60 to 100 mm apart. Besides the trouble anywhere, some is aimed at the gaps.
fn random_close_line(edit rng: random.Rng) -> Scene {
  var parcels = List<Parcel>(), events = [at(0.0, :speed(rng.between(300, 1100)))] + List<Event>()
  var front = draw(edit rng, 50.0, 60.0)
  for _ in 0..rng.between(3, 5) {
    parcel = odd_parcels.random_parcel(edit rng, front)
    back = parcel.back()
    front = back + if rng.chance(0.3) { 60.0 } else { draw(edit rng, 60.0, 100.0) }
    events += odd_parcels.random_trouble(edit rng, rng.below(3), back - 5.0, front + 5.0)
    parcels.push(parcel)
  }

  events += odd_parcels.random_trouble(edit rng, rng.below(8), 30.0, front)
  Scene { parcels, events }
}

// Wide runs of blind beams can hide a parcel or cut it up, so the scans needn't pair off with the
// parcels. But each has to fit one, in order, and one with upper bounds has its parcel to itself.
fn fit_in_order(scans: [Scan], parcels: [Parcel]) -> Bool {
  var next = 0, is_shared = false
  for scan in scans {
    is_whole = scan.measurement.length.high is not none
    if is_whole and is_shared { next += 1 }
    next += parcels[next..].find_where(parcel => scan.fits(parcel)) else return false
    if is_whole { next += 1 }
    is_shared = not is_whole
  }

  true
}

// A beam that failed for good before the parcel came is named as blind, and a sound one isn't.
// But a lamp that's switched spoils the pulse of that moment, which may cost one beam its track.
fn Scan.names_blind_beams(self, parcel: Parcel, events: [Event]) -> Bool {
  failures = events.filter(
    event => event.at <= parcel.front and event.action is :beams(_, _, _, :dead | :dim)
  )
  var excuses = events.count(event => event.at > 0.0 and event.action is :light(_, _))
  for (frame, blind) in [(rig.Frame.top, @blind_top), (rig.Frame.side, @blind_side)] {
    for beam in 0..rig.beam_count {
      if odd_parcels.is_troubled(failures, frame, beam) and not blind.has(beam) { return false }
      if blind.has(beam) and not odd_parcels.is_troubled(events, frame, beam) { excuses -= 1 }
    }
  }

  excuses >= 0
}

// Returns whether the line was mild, so that every parcel had to be measured.
fn check_random_close_line(seed: Int) -> Bool {
  var rng = random.new(seed)
  Scene { parcels, events } = random_close_line(edit rng)
  Played { scans, unwatched, .. } = play_unrefused(parcels, events)
  expect fit_in_order(scans, parcels)
  if unwatched.is_empty() {
    expect scans.size == parcels.size
    for index, scan in scans { expect scan.fits(parcels[index]) }
  }

  if not odd_parcels.is_mild(events, top_speed: safe_speed) { return false }

  expect unwatched.is_empty()
  for index, scan in scans {
    expect scan.names_blind_beams(parcels[index], events)
    if odd_parcels.is_in_view(parcels[index], events) {
      expect scan.measurement.largest() is not none
    }
  }

  true
}

test "whatever goes wrong, each parcel in a close line is within its own bounds" {
  set_time_limit(300s)
  var mild = 0
  for seed in 0..100 { mild += Int(check_random_close_line(seed)) }
  expect mild >= 15  // About a fifth are, and the checks on those are the strictest.
}

// Two or three parcels, each from `least` to 60 mm behind the one before. A few beams are dazzled
// for most of each gap, and the belt keeps its speed.
fn random_crowd(edit rng: random.Rng, speed: Int, least: F64) -> Scene {
  var parcels = [odd_parcels.random_parcel(edit rng, 50.0)] + List<Parcel>(), events = List<Event>()
  for _ in 0..rng.between(1, 2) {
    back = parcels[parcels.size - 1].back()
    front = back + if rng.chance(0.5) { least } else { draw(edit rng, least, 60.0) }
    parcels.push(odd_parcels.random_parcel(edit rng, front))

    first = rng.between(150, 230)
    last = first + rng.below(6)
    events.push(at(back + draw(edit rng, -2.0, 2.0), :beams(:top, first, last, :dazzled)))
    events.push(at(front + draw(edit rng, -4.0, 1.0), :beams(:top, first, last, :shaded)))
  }

  events += odd_parcels.random_trouble(edit rng, rng.below(6), 30.0, parcels[1].back())
  events.retain(event => event.action is not :speed(_))
  Scene { parcels, events: [at(0.0, :speed(speed))] + events }
}

test "however close together parcels are, each size that's given is that of one alone" {
  set_time_limit(120s)
  (speed, least) = each((400, 20.0), (safe_speed, 42.0))
  var mild = 0
  for seed in 0..60 {
    var rng = random.new(seed)
    Scene { parcels, events } = random_crowd(edit rng, speed, least)
    if not odd_parcels.is_mild(events, top_speed: safe_speed) { continue }

    mild += 1
    Played { scans, refusals, .. } = play(parcels, events)
    expect fit_in_order(scans, parcels)
    expect refusals
      == if scans.size < parcels.size { [Refusal.several_parcels] + List<Refusal>() } else { [] }
  }

  expect mild >= 30
}

// Dazzles `count` top beams from `first` on, for nearly as long as a beam can keep track, across
// the 20 mm of belt that begin at `from`.
fn glint_across(edit rng: random.Rng, first: Int, count: Int, from: F64) -> List<Event> {
  start = from + draw(edit rng, -2.0, 3.0)
  [
    at(start, :beams(:top, first, first + count - 1, :dazzled)),
    at(start + draw(edit rng, 16.0, 19.5), :beams(:top, first, first + count - 1, :shaded)),
  ]
}

// The gap is from 110 to 130 mm, and the boxes cover top beams 154 to 229. Up to six beams are
// dazzled across it, with dead or dim ones beside them, and the sun flashes somewhere else.
test "sun on a few beams hides no gap, whatever else fails, unless a whole neck could hide" {
  set_time_limit(300s)
  var rng = random.new(0)
  parcels = [box(60.0, 150.0, 30.0), box(60.0, 150.0, 30.0, front: 130.0)]
  for _ in 0..300 {
    (first, count) = (rng.between(154, 224), rng.between(1, 6))
    var events = glint_across(edit rng, first, count, 110.0)
    left = if rng.chance(0.2) { rng.between(7, 60) } else { rng.below(7) }
    right = rng.below(min(7, 15 - count - if left < 7 { left } else { 0 }))
    if left > 0 {
      failure: scene.Condition = if rng.chance(0.5) { :dead } else { :dim }
      events.push(at(0.0, :beams(:top, first - left, first - 1, failure)))
    }

    if right > 0 {
      events.push(at(0.0, :beams(:top, first + count, first + count + right - 1, :dead)))
    }

    if rng.chance(0.5) {
      flash = if rng.chance(0.5) {
        draw(edit rng, 40.0, 85.0)
      } else {
        draw(edit rng, 140.0, 190.0)
      }

      events.push(at(flash, :beams(:top, 0, 383, :dazzled)))
      events.push(at(flash + draw(edit rng, 1.0, 15.0), :beams(:top, 0, 383, :shaded)))
    }

    expect play(parcels, events).refusals == [:several_parcels]
  }
}

test "one dazzled beam beside six dead ones hides no gap, even if every beam is blind" {
  parcels = [box(100.0, 100.0, 30.0, turn: 45.0), box(60.0, 150.0, 30.0, front: 211.5)]
  events = [
    at(0.0, :beams(:top, 193, 198, :dead)),
    at(55.0, :beams(:top, 0, 383, :dazzled)),
    at(80.0, :beams(:top, 0, 383, :shaded)),
    at(190.0, :beams(:top, 192, 192, :dazzled)),
    at(215.0, :beams(:top, 192, 192, :shaded)),
  ]
  expect play(parcels, events).refusals == [:several_parcels]
}

// The neck is from 110 to 130 mm, on top beams 185 to 199.
test "a 30 mm neck holds a parcel together, even if each of its beams is dead or dazzled" {
  set_time_limit(120s)
  var rng = random.new(0)
  end = Part { length: 60.0, width: 100.0, height: 30.0 }
  neck = Part { length: 80.0, width: 30.0, height: 30.0, along: 40.0, across: 1.0 }
  parcel = Parcel { parts: [end, neck, Part { ..end, along: 80.0 }], front: 50.0 }
  for _ in 0..100 {
    var events = List<Event>(), first = 185, is_dead = rng.chance(0.5)
    while first < 200 {
      last = min(first + rng.below(6), 199)
      if is_dead {
        events.push(at(0.0, :beams(:top, first, last, :dead)))
      } else {
        events += [
          at(117.0, :beams(:top, first, last, :dazzled)),
          at(123.0, :beams(:top, first, last, :shaded)),
        ]
      }

      (first, is_dead) = (last + 1, not is_dead)
    }

    found = measure(parcel, events)
    expect found.holds(140.0, 100.0, 30.0) and found.largest() is not none
  }
}

// A beam that's dark from one place on the belt to another, whatever is there.
data Fault { frame: rig.Frame, beam: rig.Beam, from: F64, to: F64 }

fn Fault.events(self) -> List<Event> {
  lag = F64(rig.offset(@frame) / ticks_per_mm)
  [
    at(@from + lag, :beams(@frame, @beam, @beam, :dead)),
    at(@to + lag, :beams(@frame, @beam, @beam, :revived)),
  ]
}

// Whether the scan has to tell it from a parcel: none comes near its beam or the two beside it,
// either at all or for a stretch of 10 mm. A beam may go unread for 20 mm at either end of that.
fn Fault.stands_out(self, parcels: [Parcel]) -> Bool {
  solids = parcels.flat_map(parcel => parcel.solids())
  var alone = 0, is_touched = false
  for mm in -20..=((@to - @from).to_int_clamped(0, 3000) + 20) {
    is_near = solids.any(solid => [-1, 0, 1].any(step => {
      solid.blocks(@frame, @from + F64(mm), F64(rig.position(@beam + step) / ticks_per_mm))
    }))

    alone = if is_near { 0 } else { alone + 1 }
    if alone > 20 + 10 + 40 { return true }
    is_touched = is_touched or is_near
  }

  not is_touched
}

// Any beam with two neighbors, for a moment or for the length of a few parcels.
fn random_fault(edit rng: random.Rng, parcels: [Parcel]) -> Fault {
  loop {
    from = draw(edit rng, 30.0, (parcels.last()?.back() else 0.0) + 100.0)
    most = rng.choice([3.0, 30.0, 300.0, 900.0]) else panic("there are choices")
    frame: rig.Frame = if rng.chance(0.6) { :top } else { :side }
    fault = Fault { frame, beam: rng.between(1, 382), from, to: from + draw(edit rng, 0.1, most) }
    if fault.stands_out(parcels) { return fault }
  }
}

fn check_loose_contact(seed: Int) {
  var rng = random.new(seed)
  parcels = copy random_close_line(edit rng).parcels[..rng.below(3)]
  fault = random_fault(edit rng, parcels)
  events = [at(0.0, :speed(rng.between(400, safe_speed)))] + fault.events()
  Played { scans, refusals, .. } = play(parcels, events)
  expect fit_in_order(scans, parcels)

  // The right beam is blamed, and only for parcels that it comes near.
  for reason in refusals {
    expect reason == :loose_contact(fault.frame, fault.beam)
      or (reason == :no_parcel(fault.beam) and fault.frame == :top)
  }

  for parcel in parcels {
    if parcel.back() + 60.0 < fault.from or fault.to + 60.0 < parcel.front {
      expect scans.any(scan => scan.fits(parcel))
    }
  }
}

test "wherever a contact comes loose, whatever is measured is a real parcel at its true size" {
  set_time_limit(120s)
  for seed in 0..200 { check_loose_contact(seed) }
}

// A lamp that's switched on and off up to ten times in each millimeter, so that it spoils a few
// pulses in a hundred. It's never bright enough to dazzle.
fn flashing_lamp(edit rng: random.Rng, from: F64, to: F64) -> List<Event> {
  var events = List<Event>(), place = from
  while place < to {
    level = if events.size % 2 == 0 { rng.between(1500, 2800) } else { rng.below(500) }
    events.push(at(place, :light(level, 0)))
    place += draw(edit rng, 0.1, 0.2)
  }

  events
}

// The box covers 50 to 90 mm of the belt, top beams 162 to 221, and side beams 0 to 5.
test "a changing light hides no loose contact that's seen, and makes up none" {
  set_time_limit(120s)
  var rng = random.new(0), refused = 0
  parcel = box(40.0, 120.0, 12.0)
  for _ in 0..400 {
    (frame, beam): (rig.Frame, rig.Beam) = if rng.chance(0.5) {
      (:top, rng.between(1, 140))
    } else {
      (:side, rng.between(20, 382))
    }

    from = draw(edit rng, 45.0, 85.0)
    fault = Fault { frame, beam, from, to: from + draw(edit rng, 1.0, 12.0) }
    speed = rng.choice([400, 1000, 1600, safe_speed]) else panic("there are choices")
    events = [at(0.0, :speed(speed))] + fault.events() + flashing_lamp(edit rng, 25.0, 180.0)
    Played { scans, refusals, .. } = play([parcel], events)
    if refusals.is_empty() {
      expect scans.size == 1 and scans[0].fits(parcel)
    } else {
      expect scans.is_empty() and refusals == [:loose_contact(frame, beam)]
      refused += 1
    }
  }

  expect refused >= 200  // The others fell between two readings, or cost their beam its track.
}

test "a changing light gets no sound parcel refused" {
  set_time_limit(120s)
  for seed in 0..60 {
    var rng = random.new(seed)
    parcels = random_close_line(edit rng).parcels
    back = parcels[parcels.size - 1].back()
    var events =
      [at(0.0, :speed(rng.between(1000, safe_speed)))] + flashing_lamp(edit rng, 30.0, back + 60.0)
    if rng.chance(0.5) { events += comb_of_dying_beams(edit rng, 30.0) }
    scans = play_unrefused(parcels, events).scans
    expect scans.size == parcels.size
    for index, scan in scans { expect scan.fits(parcels[index]) }
  }
}

// The side frame is 60 mm behind the top one, and rests while that sees nothing. So it's still
// watching this belt, or has only just begun to, when the parcel ahead is done with. The glint
// makes the second parcel's record reach further back.
test "a side beam that's loose anywhere between two parcels is blamed or changes no size" {
  set_time_limit(120s)
  var rng = random.new(0), refused = 0
  for _ in 0..400 {
    front = 90.0 + draw(edit rng, 60.0, 140.0)
    parcels = [box(40.0, 120.0, 12.0), box(40.0, 120.0, 12.0, front: front)]
    to = front - draw(edit rng, 0.0, 30.0)
    most = rng.choice([10.0, 30.0, 120.0]) else panic("there are choices")
    fault = Fault {
      frame: :side,
      beam: rng.between(20, 382),
      from: to - draw(edit rng, 1.0, most),
      to,
    }

    speed = rng.choice([400, 1000, 1800, safe_speed]) else panic("there are choices")
    glint = [
      at(front - draw(edit rng, 0.0, 18.0), :beams(:top, 192, 192, :dazzled)),
      at(front, :beams(:top, 192, 192, :shaded)),
    ]
    Played { scans, refusals, .. } =
      play(parcels, [at(0.0, :speed(speed))] + fault.events() + glint)
    expect scans.size + refusals.size == 2
    expect scans.all(scan => scan.fits(parcels[0]) and scan.measurement.height.spread() <= 14)
    expect refusals.all(reason => reason == :loose_contact(:side, fault.beam))
    refused += refusals.size
  }

  expect refused >= 100
}

fn loose(frame: rig.Frame, beam: rig.Beam, from: F64, to: F64) -> List<Event> {
  Fault { frame, beam, from, to }.events()
}

// The box covers 50 to 250 mm of the belt, top beams 162 to 221, and side beams 0 to 37.
fn refusals_of_box(events: [Event]) -> List<Refusal> {
  play([box(200.0, 120.0, 75.0)], events).refusals
}

test "a shadow is suspect if it's alone throughout, or for more than 10 mm in all" {
  for (from, to) in [(100.0, 261.0), (39.0, 100.0), (42.0, 258.0), (270.0, 274.0)] {
    expect refusals_of_box(loose(:top, 192, from, to)) == [:loose_contact(:top, 192)]
  }

  for (from, to) in [(100.0, 260.0), (40.0, 100.0), (46.0, 254.0), (100.0, 200.0)] {
    expect refusals_of_box(loose(:top, 192, from, to)) == []
  }
}

test "a shadow is suspect only if both beams next to it read clear" {
  expect refusals_of_box(loose(:top, 223, 100.0, 200.0)) == [:loose_contact(:top, 223)]
  expect refusals_of_box(loose(:top, 222, 100.0, 200.0)) == []
  expect refusals_of_box(loose(:side, 39, 100.0, 200.0)) == [:loose_contact(:side, 39)]
  expect refusals_of_box(loose(:side, 38, 100.0, 200.0)) == []
  expect refusals_of_box(loose(:top, 9, 100.0, 200.0) + [at(0.0, :beams(:top, 8, 8, :dead))]) == []
}

test "of several loose contacts, the lowest is named, top before side" {
  (top, side) = (
    loose(:top, 300, 60.0, 90.0) + loose(:top, 280, 200.0, 230.0),
    loose(:side, 90, 60.0, 90.0) + loose(:side, 70, 200.0, 230.0),
  )
  expect refusals_of_box(top + side) == [:loose_contact(:top, 280)]
  expect refusals_of_box(side) == [:loose_contact(:side, 70)]
  expect play([], top + side + loose(:top, 310, 80.0, 210.0)).refusals == [:no_parcel(280)]
}

test "a corner isn't suspect because the beam inside it was dazzled as it passed" {
  // The corner is at 120.7 mm, where it darkens beam 226 for 3.4 mm and beam 225 for 7.4.
  glare = [at(113.0, :beams(:top, 225, 225, :dazzled)), at(128.0, :beams(:top, 225, 225, :shaded))]
  expect measure(box(100.0, 100.0, 30.0, turn: 45.0), glare).holds(100.0, 100.0, 30.0)
}

test "a beam that's dazzled across a slot in a parcel isn't suspect" {
  prong = Part { length: 60.0, width: 100.0, height: 30.0 }
  back = Part { length: 135.0, width: 30.0, height: 30.0, along: 37.5, across: 50.0 }
  parcel = Parcel { parts: [prong, Part { ..prong, along: 75.0 }, back], front: 50.0 }
  glare = [at(109.0, :beams(:top, 190, 190, :dazzled)), at(126.0, :beams(:top, 190, 190, :shaded))]
  expect measure(parcel, glare).holds(135.0, 115.0, 30.0)
}

// A beam that has just died looks like a shadow with two edges, so a comb of them puts nearly
// every beam near an edge.
fn comb_of_dying_beams(edit rng: random.Rng, place: F64) -> List<Event> {
  var events = List<Event>()
  for frame in rig.Frame.all {
    for tooth in 0..rig.beam_count / 12 {
      beam = tooth * 12 + rng.below(6)
      events.push(at(place, :beams(frame, beam, beam, :dead)))
    }
  }

  events
}

test "however many edges there are to follow, no working beam is left unread" {
  set_time_limit(120s)

  // With the last two seeds, there's no time for one frame to wait while the other sweeps.
  for seed in List.filled_by(60, seed => seed) + [398, 499] {
    var rng = random.new(seed)
    parcels = random_close_line(edit rng).parcels
    back = parcels[parcels.size - 1].back()
    var events = [at(0.0, :speed(safe_speed))] + List<Event>()
    for _ in 0..rng.below(6) {
      events.push(at(draw(edit rng, 0.0, back), :speed(rng.between(700, safe_speed))))
    }

    if rng.chance(0.5) {
      place = draw(edit rng, 30.0, back)
      events += comb_of_dying_beams(edit rng, place)
    }

    Played { scans, unwatched, .. } = play_unrefused(parcels, events)
    expect scans.size == parcels.size and unwatched.is_empty()
    for index, scan in scans {
      expect scan.fits(parcels[index]) and scan.names_blind_beams(parcels[index], events)
    }
  }
}

// Five beams that have just died use up the time for edges about where the boxes' corners are. So a
// corner's tip is sometimes read, while the beam inside it has to wait for the sweep.
test "a corner isn't suspect because the beam inside it went unread as it passed" {
  set_time_limit(120s)
  var rng = random.new(1)
  dying = [10, 30, 50, 70, 90].map(beam => at(30.0, :beams(:top, beam, beam, :dead)))
  for speed in 1400..=safe_speed by 50 {
    parcels = List.filled_by(
      25,
      index => box(40.0, 40.0, 30.0, draw(edit rng, 30.0, 60.0), 50.0 + 120.0 * F64(index)),
    )
    expect play_unrefused(parcels, [at(0.0, :speed(speed))] + dying).scans.size == parcels.size
  }
}

test "tall parcels that outrun the scan lose nothing but their upper bounds" {
  parcels = [box(240.0, 700.0, 750.0), box(260.0, 700.0, 750.0, front: 350.0)]
  speed = each(700, 1100, safe_speed, 2700)
  Played { scans, unwatched, .. } = play_unrefused(parcels, [at(0.0, :speed(speed))])
  expect scans.size == 2 and scans[0].fits(parcels[0]) and scans[1].fits(parcels[1])
  expect scans.all(scan => scan.measurement.largest() is not none) == (speed <= safe_speed)
  expect unwatched.is_empty() == (speed <= safe_speed)
}

test "a parcel that reaches the side frame's top beam has no upper bound on its height" {
  height = each(760.0, 766.9, 767.0, 900.0)
  found = measure(box(100.0, 80.0, height, turn: 20.0))
  expect found.holds(100.0, 80.0, height) and found.height.low >= 759
  expect (found.height.high is none) == (height >= 767.0)
  expect found.length.spread() <= 14 and found.width.spread() <= 14
}

// The plain scanner pulses every beam of both frames in turn, wherever the parcel is.
fn measure_by_full_sweeps(parcel: Parcel, events: [Event]) -> Measurement {
  var simulator = Simulator(Scene { parcels: [parcel], events })
  with Rig = edit simulator {
    var sizer = Sizer()
    loop {
      sizer.top.sweep(rig.beam_count, edit sizer.odometer)
      sizer.side.sweep(rig.beam_count, edit sizer.odometer)
      if sizer.settle() is some(:measured(scan)) { return scan.measurement }
    }
  }
}

test "following the edges bounds a footprint on a fast belt more closely than full sweeps do" {
  fast = [at(0.0, :speed(1000))]
  parcel = box(300.0, 200.0, 150.0, turn: each(0.0, 3.0, 25.0, 45.0))
  (found, plain) = (measure(parcel, fast), measure_by_full_sweeps(parcel, fast))
  expect found.holds(300.0, 200.0, 150.0) and plain.holds(300.0, 200.0, 150.0)
  expect found.length.spread() < plain.length.spread()
  expect found.width.spread() < plain.width.spread()
}

test "the scan keeps up with a fast belt, as full sweeps do" {
  fast = [at(0.0, :speed(each(1200, 2000)))]
  parcel = box(300.0, 200.0, 100.0, turn: 20.0)
  expect measure_by_full_sweeps(parcel, fast).largest() is not none

  Played { scans, unwatched, .. } = play_unrefused([parcel], fast)
  expect scans.size == 1 and unwatched.is_empty()
  expect scans[0].fits(parcel) and scans[0].measurement.largest() is not none
}

// A stopped belt, on which a box covers top beams 100 to 199 and side beams 0 to 49.
type StillRig { has_box: Bool = false, pulses: Int = 0, near_edges: Int = 0 }

StillRig is Rig {
  fn sample(edit self, frame: rig.Frame, beam: rig.Beam, is_lit: Bool) -> rig.Level {
    if not is_lit { return 0 }

    (first, last) = if frame is :top { (100, 199) } else { (-99, 49) }
    @pulses += 1
    @near_edges += Int(min((beam - first).abs(), (beam - last).abs()) <= 7)
    if @has_box and first <= beam <= last { 0 } else { 1000 }
  }

  fn encoder(self) -> u16 { 0 }
  fn load(self) -> rig.Load { 0 }
  fn expects_parcels(self) -> Bool { true }
}

test "most pulses go to the beams near the edges" with Rig = StillRig {} {
  var sizer = Sizer()
  sizer.top.sweep(rig.beam_count, edit sizer.odometer)
  sizer.side.sweep(rig.beam_count, edit sizer.odometer)
  Rig.has_box = true
  for _ in 0..1000 { sizer.scan_round() }
  expect Rig.near_edges * 10 > Rig.pulses * 6
}
