import random
import ./scene { Action, Event, Parcel, Part, Scene }
import ./simulator { Simulator }
import ./size { Bounds }

fn play(parcels: [Parcel], events: [Event] = []) -> (List<Scan>, List<Run>) {
  var scans = List<Scan>(), simulator = Simulator(Scene { parcels, events })
  with Rig = edit simulator {
    unwatched = run(scan => scans.push(scan))
    (scans, unwatched)
  }
}

fn measure(parcel: Parcel, events: [Event] = []) -> Measurement {
  scans = play([parcel], events).0
  expect scans.size == 1
  scans[0].measurement
}

fn box(length: F64, width: F64, height: F64, turn: F64 = 0.0, front: F64 = 50.0) -> Parcel {
  Parcel { parts: [Part { length, width, height }], front, turn }
}

fn at(mm: F64, action: Action) -> Event { Event { at: mm, action } }

fn Bounds.holds(self, mm: F64) -> Bool {
  F64(@low) <= mm and (@high is not some(high) or mm <= F64(high))
}

fn Bounds.spread(self) -> Int { (@high else panic("there's an upper bound")) - @low }

fn Measurement.holds(self, length: F64, width: F64, height: F64) -> Bool {
  @length.holds(max(length, width)) and @width.holds(min(length, width)) and @height.holds(height)
}

fn Measurement.spread(self) -> Int {
  max(@length.spread(), max(@width.spread(), @height.spread()))
}

test "a box is measured closely, however it lies" {
  found = measure(box(200.0, 120.0, 75.0, turn: each(0.0, 1.0, 17.0, 45.0, 88.0, -30.0)))
  expect found.holds(200.0, 120.0, 75.0)
  expect found.spread() <= 14
}

test "stopping the belt adds nothing" {
  parcel = box(200.0, 120.0, 75.0, turn: each(0.0, 25.0))
  found = measure(parcel, [at(each(49.9, 50.1, 140.0, 250.0), :stop(1s))])
  expect found.holds(200.0, 120.0, 75.0)
  expect found.length.low <= 200 and found.spread() <= 14
}

test "room light changes nothing" {
  parcel = box(200.0, 120.0, 75.0, turn: 25.0)
  changes = [at(0.0, :light(0, 0)), at(90.0, :light(1800, 900)), at(200.0, :light(100, 50))]
  expect measure(parcel, changes) == measure(parcel)
}

test "dead beams on an empty belt aren't a parcel" {
  (scans, unwatched) = play(
    [],
    [
      at(0.0, :speed(1000)),
      at(each(0.0, 30.0), :beams(:top, 100, 139, :dead)),
      at(0.0, :beams(:top, 200, 205, :dead)),
    ],
  )
  expect scans.is_empty()
  expect unwatched == [Run { first: 100, last: 139 }]
}

test "a beam that dies under a parcel neither lengthens it nor joins it to the next" {
  parcels = [box(200.0, 120.0, 75.0), box(150.0, 100.0, 40.0, front: 400.0)]
  scans = play(parcels, [at(100.0, :beams(:top, 190, 191, :dead)), at(600.0, :speed(1000))]).0
  expect scans.size == 2
  expect scans[0].measurement.holds(200.0, 120.0, 75.0) and scans[0].measurement.spread() <= 20
  expect scans[1].measurement.holds(150.0, 100.0, 40.0) and scans[1].measurement.spread() <= 20
  expect scans.all(scan => scan.blind_top.runs() == [Run { first: 190, last: 191 }])
}

test "dead beams at a parcel's edge widen its bounds" {
  parcel = box(200.0, 120.0, 75.0)
  whole = measure(parcel)
  found =
    measure(parcel, [at(0.0, :beams(:top, 220, 224, :dead)), at(0.0, :beams(:side, 36, 44, :dead))])
  expect found.holds(200.0, 120.0, 75.0)
  expect found.width.low < whole.width.low and found.width.spread() > whole.width.spread() + 8
  expect found.height.low < whole.height.low and found.height.spread() > whole.height.spread() + 8
}

test "a tail that runs along dead beams isn't cut off" {
  tail = Part { length: 300.0, width: 30.0, height: 30.0, along: 200.0 }
  parcel = Parcel { parts: [Part { length: 120.0, width: 120.0, height: 60.0 }, tail], front: 50.0 }
  expect measure(parcel).holds(410.0, 120.0, 60.0)
  expect measure(parcel, [at(0.0, :beams(:top, 183, 200, :dead))]).length.high is none
}

test "parcels 70 mm apart are measured apart" {
  scans = play([
    box(100.0, 80.0, 300.0),
    box(60.0, 50.0, 2.0, front: 220.0),
    box(90.0, 90.0, 200.0, front: 350.0),
  ]).0
  expect scans.size == 3 and scans.all(scan => scan.measurement.spread() <= 14)
  expect scans[0].measurement.holds(100.0, 80.0, 300.0)
  expect scans[1].measurement.holds(60.0, 50.0, 2.0)
  expect scans[2].measurement.holds(90.0, 90.0, 200.0)
}

test "a belt that outruns the scan gives no upper bound" {
  scans = play([box(400.0, 300.0, 75.0, turn: 20.0)], [at(0.0, :speed(5000))]).0
  expect scans.size > 0
  expect scans.all(scan => scan.measurement.largest() is none)
}
