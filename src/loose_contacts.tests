import random
import ./fixtures {
  Played, at, box, fit_in_order, fits, holds, measure, play, play_unrefused, safe_speed, spread,
}
import ./odd_parcels { comb_of_dying_beams, draw, random_close_line }
import ./refusal { Refusal }
import ./rig { Frame }
import ./scene { Event, Parcel, Part }

// A beam that's dark from one place on the belt to another, whatever is there.
data Fault { frame: Frame, beam: Beam, from: F64, to: F64 }

fn Fault.events(self) -> List<Event> {
  lag = F64(rig.offset(@frame) / ticks_per_mm)
  [
    at(@from + lag, :beams(@frame, @beam, @beam, :dead)),
    at(@to + lag, :beams(@frame, @beam, @beam, :revived)),
  ]
}

fn loose(frame: Frame, beam: Beam, from: F64, to: F64) -> List<Event> {
  Fault { frame, beam, from, to }.events()
}

// The box covers 50 to 250 mm of the belt, top beams 162 to 221, and side beams 0 to 37.
fn refusals_of_box(events: [Event]) -> List<Refusal> {
  play([box(200.0, 120.0, 75.0)], events).refusals
}

test "a shadow is suspect if it's flanked throughout, or for more than 10 mm in all" {
  for (from, to) in [(100.0, 261.0), (39.0, 100.0), (42.0, 258.0), (270.0, 274.0)] {
    expect refusals_of_box(loose(:top, 192, from, to)) == [:loose_contact(:top, 192)]
  }

  for (from, to) in [(100.0, 260.0), (40.0, 100.0), (46.0, 254.0), (100.0, 200.0)] {
    expect refusals_of_box(loose(:top, 192, from, to)) == []
  }
}

test "a shadow is suspect only if both beams next to it read clear" {
  expect refusals_of_box(loose(:top, 223, 100.0, 200.0)) == [:loose_contact(:top, 223)]
  expect refusals_of_box(loose(:top, 222, 100.0, 200.0)) == []
  expect refusals_of_box(loose(:side, 39, 100.0, 200.0)) == [:loose_contact(:side, 39)]
  expect refusals_of_box(loose(:side, 38, 100.0, 200.0)) == []
  expect refusals_of_box(loose(:top, 9, 100.0, 200.0) + [at(0.0, :beams(:top, 8, 8, :dead))]) == []
}

test "of several loose contacts, the lowest is named, top before side" {
  (top, side) = (
    loose(:top, 300, 60.0, 90.0) + loose(:top, 280, 200.0, 230.0),
    loose(:side, 90, 60.0, 90.0) + loose(:side, 70, 200.0, 230.0),
  )
  expect refusals_of_box(top + side) == [:loose_contact(:top, 280)]
  expect refusals_of_box(side) == [:loose_contact(:side, 70)]
  expect play([], top + side + loose(:top, 310, 80.0, 210.0)).refusals == [:no_parcel(280)]
}

test "a corner isn't suspect because the beam inside it was dazzled as it passed" {
  // The corner is at 120.7 mm, where it darkens beam 226 for 3.4 mm and beam 225 for 7.4.
  glare = [at(113.0, :beams(:top, 225, 225, :dazzled)), at(128.0, :beams(:top, 225, 225, :shaded))]
  expect holds(measure(box(100.0, 100.0, 30.0, turn: 45.0), glare), 100.0, 100.0, 30.0)
}

// Five beams that have just died use up the time for edges about where the boxes' corners are. So a
// corner's tip is sometimes read, while the beam inside it has to wait for the sweep.
test "a corner isn't suspect because the beam inside it went unread as it passed" {
  set_time_limit(120s)
  var rng = random.new(1)
  dying = [10, 30, 50, 70, 90].map(beam => at(30.0, :beams(:top, beam, beam, :dead)))
  for speed in 1400..=safe_speed by 50 {
    parcels = List.filled_by(
      25,
      index => box(40.0, 40.0, 30.0, draw(edit rng, 30.0, 60.0), 50.0 + 120.0 * F64(index)),
    )
    expect play_unrefused(parcels, [at(0.0, :speed(speed))] + dying).scans.size == parcels.size
  }
}

test "a beam that's dazzled across a slot in a parcel isn't suspect" {
  prong = Part { length: 60.0, width: 100.0, height: 30.0 }
  back = Part { length: 135.0, width: 30.0, height: 30.0, along: 37.5, across: 50.0 }
  parcel = Parcel { parts: [prong, Part { ..prong, along: 75.0 }, back], front: 50.0 }
  glare = [at(109.0, :beams(:top, 190, 190, :dazzled)), at(126.0, :beams(:top, 190, 190, :shaded))]
  expect holds(measure(parcel, glare), 135.0, 115.0, 30.0)
}

// Whether the scan has to tell it from a parcel: none comes near its beam or the two beside it,
// either at all or for a stretch of 10 mm. A beam may go unread for 20 mm at either end of that.
fn Fault.stands_out(self, parcels: [Parcel]) -> Bool {
  solids = parcels.flat_map(parcel => parcel.solids())
  var flanked = 0, is_touched = false
  for mm in -20..=((@to - @from).to_int_clamped(0, 3000) + 20) {
    is_near = solids.any(solid => [-1, 0, 1].any(step => {
      solid.blocks(@frame, @from + F64(mm), F64(rig.position(@beam + step) / ticks_per_mm))
    }))

    flanked = if is_near { 0 } else { flanked + 1 }
    if flanked > 20 + 10 + 40 { return true }
    is_touched = is_touched or is_near
  }

  not is_touched
}

// Any beam with two neighbors, for a moment or for the length of a few parcels.
fn random_fault(edit rng: random.Rng, parcels: [Parcel]) -> Fault {
  loop {
    from = draw(edit rng, 30.0, (parcels.last()?.back() else 0.0) + 100.0)
    most = rng.choice([3.0, 30.0, 300.0, 900.0]) else panic("there are choices")
    frame: Frame = if rng.chance(0.6) { :top } else { :side }
    fault = Fault { frame, beam: rng.between(1, 382), from, to: from + draw(edit rng, 0.1, most) }
    if fault.stands_out(parcels) { return fault }
  }
}

fn check_loose_contact(seed: Int) {
  var rng = random.new(seed)
  parcels = copy random_close_line(edit rng).parcels[..rng.below(3)]
  fault = random_fault(edit rng, parcels)
  events = [at(0.0, :speed(rng.between(400, safe_speed)))] + fault.events()
  Played { scans, refusals, .. } = play(parcels, events)
  expect fit_in_order(scans, parcels)

  // The right beam is blamed, and only for parcels that it comes near.
  for reason in refusals {
    expect reason == :loose_contact(fault.frame, fault.beam)
      or (reason == :no_parcel(fault.beam) and fault.frame == :top)
  }

  for parcel in parcels {
    if parcel.back() + 60.0 < fault.from or fault.to + 60.0 < parcel.front {
      expect scans.any(scan => fits(scan, parcel))
    }
  }
}

test "wherever a contact comes loose, whatever is measured is a real parcel at its true size" {
  set_time_limit(120s)
  for seed in 0..200 { check_loose_contact(seed) }
}

// The side frame is 60 mm behind the top one, and rests while that sees nothing. So it's still
// watching this belt, or has only just begun to, when the parcel ahead is done with. The glint
// makes the second parcel's record reach further back.
test "a side beam that's loose anywhere between two parcels is blamed or changes no size" {
  set_time_limit(120s)
  var rng = random.new(0), refused = 0
  for _ in 0..400 {
    front = 90.0 + draw(edit rng, 60.0, 140.0)
    parcels = [box(40.0, 120.0, 12.0), box(40.0, 120.0, 12.0, front: front)]
    to = front - draw(edit rng, 0.0, 30.0)
    most = rng.choice([10.0, 30.0, 120.0]) else panic("there are choices")
    fault = Fault {
      frame: :side,
      beam: rng.between(20, 382),
      from: to - draw(edit rng, 1.0, most),
      to,
    }

    speed = rng.choice([400, 1000, 1800, safe_speed]) else panic("there are choices")
    glint = [
      at(front - draw(edit rng, 0.0, 18.0), :beams(:top, 192, 192, :dazzled)),
      at(front, :beams(:top, 192, 192, :shaded)),
    ]
    Played { scans, refusals, .. } =
      play(parcels, [at(0.0, :speed(speed))] + fault.events() + glint)
    expect scans.size + refusals.size == 2
    expect scans.all(scan => fits(scan, parcels[0]) and spread(scan.measurement.height) <= 14)
    expect refusals.all(reason => reason == :loose_contact(:side, fault.beam))
    refused += refusals.size
  }

  expect refused >= 100
}

// A lamp that's switched on and off up to ten times in each millimeter, so that it spoils a few
// pulses in a hundred. It's never bright enough to dazzle.
fn flashing_lamp(edit rng: random.Rng, from: F64, to: F64) -> List<Event> {
  var events = List<Event>(), place = from
  while place < to {
    level = if events.size % 2 == 0 { rng.between(1500, 2800) } else { rng.below(500) }
    events.push(at(place, :light(level, 0)))
    place += draw(edit rng, 0.1, 0.2)
  }

  events
}

// The box covers 50 to 90 mm of the belt, top beams 162 to 221, and side beams 0 to 5.
test "a changing light hides no loose contact that's seen, and makes up none" {
  set_time_limit(120s)
  var rng = random.new(0), refused = 0
  parcel = box(40.0, 120.0, 12.0)
  for _ in 0..400 {
    (frame, beam): (Frame, Beam) = if rng.chance(0.5) {
      (:top, rng.between(1, 140))
    } else {
      (:side, rng.between(20, 382))
    }

    from = draw(edit rng, 45.0, 85.0)
    fault = Fault { frame, beam, from, to: from + draw(edit rng, 1.0, 12.0) }
    speed = rng.choice([400, 1000, 1600, safe_speed]) else panic("there are choices")
    events = [at(0.0, :speed(speed))] + fault.events() + flashing_lamp(edit rng, 25.0, 180.0)
    Played { scans, refusals, .. } = play([parcel], events)
    if refusals.is_empty() {
      expect scans.size == 1 and fits(scans[0], parcel)
    } else {
      expect scans.is_empty() and refusals == [:loose_contact(frame, beam)]
      refused += 1
    }
  }

  expect refused >= 200  // The others fell between two readings, or cost their beam its track.
}

test "a changing light gets no sound parcel refused" {
  set_time_limit(120s)
  for seed in 0..60 {
    var rng = random.new(seed)
    parcels = random_close_line(edit rng).parcels
    back = parcels[parcels.size - 1].back()
    var events =
      [at(0.0, :speed(rng.between(1000, safe_speed)))] + flashing_lamp(edit rng, 30.0, back + 60.0)
    if rng.chance(0.5) { events += comb_of_dying_beams(edit rng, 30.0) }
    scans = play_unrefused(parcels, events).scans
    expect scans.size == parcels.size
    for index, scan in scans { expect fits(scan, parcels[index]) }
  }
}
