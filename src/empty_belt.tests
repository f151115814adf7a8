import random
import ./fixtures {
  Played, at, box, fit_in_order, holds, holds_side, measure, play, play_unrefused, safe_speed,
}
import ./odd_parcels { draw }
import ./refusal { Refusal }
import ./scene { Event, Parcel, Part, Scene }

test "a shadow within 60 mm is waited for, however long it is, and refused with the first" {
  played = play([box(100.0, 80.0, 30.0), box(300.0, 80.0, 50.0, front: each(160.0, 205.0))])
  expect played.scans.is_empty() and played.refusals == [:several_parcels]
}

test "parcels that touch, or overlap along the belt, are measured as one" {
  beside = Parcel { ..box(300.0, 80.0, 50.0, front: 149.0), shift: 200.0 }
  next = each(box(300.0, 80.0, 50.0, front: 150.0), beside)
  scans = play_unrefused([box(100.0, 80.0, 30.0), next]).scans
  expect scans.size == 1 and holds_side(scans[0].measurement.height, 50.0)
}

test "20 mm of empty belt is seen past any number of dead beams" {
  parcels = [box(100.0, 80.0, 30.0), box(100.0, 80.0, 30.0, front: 170.0)]
  (first, last) = each((0, 100), (180, 200))
  expect play(parcels, [at(0.0, :beams(:top, first, last, :dead))]).refusals == [:several_parcels]
}

// Two or three parcels, each from `least` to 60 mm behind the one before. A few beams are dazzled
// for most of each gap, and the belt keeps its speed.
fn random_crowd(edit rng: random.Rng, speed: Int, least: F64) -> Scene {
  var parcels = [odd_parcels.random_parcel(edit rng, 50.0)] + List<Parcel>(), events = List<Event>()
  for _ in 0..rng.between(1, 2) {
    back = parcels[parcels.size - 1].back()
    front = back + if rng.chance(0.5) { least } else { draw(edit rng, least, 60.0) }
    parcels.push(odd_parcels.random_parcel(edit rng, front))

    first = rng.between(150, 230)
    last = first + rng.below(6)
    events.push(at(back + draw(edit rng, -2.0, 2.0), :beams(:top, first, last, :dazzled)))
    events.push(at(front + draw(edit rng, -4.0, 1.0), :beams(:top, first, last, :shaded)))
  }

  events += odd_parcels.random_trouble(edit rng, rng.below(6), 30.0, parcels[1].back())
  events.retain(event => event.action is not :speed(_))
  Scene { parcels, events: [at(0.0, :speed(speed))] + events }
}

test "however close together parcels are, each size that's given is that of one alone" {
  set_time_limit(120s)
  (speed, least) = each((400, 20.0), (safe_speed, 42.0))
  var mild = 0
  for seed in 0..60 {
    var rng = random.new(seed)
    Scene { parcels, events } = random_crowd(edit rng, speed, least)
    if not odd_parcels.is_mild(events, top_speed: safe_speed) { continue }

    mild += 1
    Played { scans, refusals, .. } = play(parcels, events)
    expect fit_in_order(scans, parcels)
    expect refusals
      == if scans.size < parcels.size { [Refusal.several_parcels] + List<Refusal>() } else { [] }
  }

  expect mild >= 30
}

// Dazzles `count` top beams from `first` on, for nearly as long as a beam can keep track, across
// the 20 mm of belt that begin at `from`.
fn glint_across(edit rng: random.Rng, first: Int, count: Int, from: F64) -> List<Event> {
  start = from + draw(edit rng, -2.0, 3.0)
  [
    at(start, :beams(:top, first, first + count - 1, :dazzled)),
    at(start + draw(edit rng, 16.0, 19.5), :beams(:top, first, first + count - 1, :shaded)),
  ]
}

// The gap is from 110 to 130 mm, and the boxes cover top beams 154 to 229. Up to six beams are
// dazzled across it, with dead or dim ones beside them, and the sun flashes somewhere else.
test "sun on a few beams hides no gap, whatever else fails, unless a whole neck could hide" {
  set_time_limit(300s)
  var rng = random.new(0)
  parcels = [box(60.0, 150.0, 30.0), box(60.0, 150.0, 30.0, front: 130.0)]
  for _ in 0..300 {
    (first, count) = (rng.between(154, 224), rng.between(1, 6))
    var events = glint_across(edit rng, first, count, 110.0)
    left = if rng.chance(0.2) { rng.between(7, 60) } else { rng.below(7) }
    right = rng.below(min(7, 15 - count - if left < 7 { left } else { 0 }))
    if left > 0 {
      failure: scene.Condition = if rng.chance(0.5) { :dead } else { :dim }
      events.push(at(0.0, :beams(:top, first - left, first - 1, failure)))
    }

    if right > 0 {
      events.push(at(0.0, :beams(:top, first + count, first + count + right - 1, :dead)))
    }

    if rng.chance(0.5) {
      flash = if rng.chance(0.5) {
        draw(edit rng, 40.0, 85.0)
      } else {
        draw(edit rng, 140.0, 190.0)
      }

      events.push(at(flash, :beams(:top, 0, 383, :dazzled)))
      events.push(at(flash + draw(edit rng, 1.0, 15.0), :beams(:top, 0, 383, :shaded)))
    }

    expect play(parcels, events).refusals == [:several_parcels]
  }
}

test "one dazzled beam beside six dead ones hides no gap, even if every beam is blind" {
  parcels = [box(100.0, 100.0, 30.0, turn: 45.0), box(60.0, 150.0, 30.0, front: 211.5)]
  events = [
    at(0.0, :beams(:top, 193, 198, :dead)),
    at(55.0, :beams(:top, 0, 383, :dazzled)),
    at(80.0, :beams(:top, 0, 383, :shaded)),
    at(190.0, :beams(:top, 192, 192, :dazzled)),
    at(215.0, :beams(:top, 192, 192, :shaded)),
  ]
  expect play(parcels, events).refusals == [:several_parcels]
}

test "sun that blinds every beam doesn't cut a parcel in two, or join two with belt seen between" {
  glare = [at(150.0, :beams(:top, 0, 383, :dazzled)), at(175.0, :beams(:top, 0, 383, :shaded))]
  expect measure(box(300.0, 30.0, 30.0, turn: 45.0), glare).largest() is none

  parcels = [box(90.0, 80.0, 30.0), box(100.0, 80.0, 30.0, front: 185.0)]
  expect play(parcels, glare).refusals == [:several_parcels]
}

test "a 30 mm neck holds a parcel together, with beams dead or dazzled along it" {
  end = Part { length: 60.0, width: 100.0, height: 30.0 }
  neck = Part { length: 100.0, width: 30.0, height: 30.0, along: 50.0 }
  parcel = Parcel { parts: [end, neck, Part { ..end, along: 100.0 }], front: 50.0 }
  (first, last) = each((185, 190), (180, 205), (0, 383))
  trouble = [
    at(0.0, :speed(100)),  // On a faster belt, this much sun would leave the beams blind.
    at(0.0, :beams(:top, 192, 197, :dead)),
    at(120.0, :beams(:top, first, last, :dazzled)),
    at(135.0, :beams(:top, first, last, :shaded)),
  ]
  found = measure(parcel, trouble)
  expect holds(found, 160.0, 100.0, 30.0) and found.largest() is not none
}

// The neck is from 110 to 130 mm, on top beams 185 to 199.
test "a 30 mm neck holds a parcel together, even if each of its beams is dead or dazzled" {
  set_time_limit(120s)
  var rng = random.new(0)
  end = Part { length: 60.0, width: 100.0, height: 30.0 }
  neck = Part { length: 80.0, width: 30.0, height: 30.0, along: 40.0, across: 1.0 }
  parcel = Parcel { parts: [end, neck, Part { ..end, along: 80.0 }], front: 50.0 }
  for _ in 0..100 {
    var events = List<Event>(), first = 185, is_dead = rng.chance(0.5)
    while first < 200 {
      last = min(first + rng.below(6), 199)
      if is_dead {
        events.push(at(0.0, :beams(:top, first, last, :dead)))
      } else {
        events += [
          at(117.0, :beams(:top, first, last, :dazzled)),
          at(123.0, :beams(:top, first, last, :shaded)),
        ]
      }

      (first, is_dead) = (last + 1, not is_dead)
    }

    found = measure(parcel, events)
    expect holds(found, 140.0, 100.0, 30.0) and found.largest() is not none
  }
}
