// What several modules' tests build scenes from, play them with and check them by.
import ./beams { Run }
import ./odd_parcels
import ./refusal { Refusal }
import ./rig { Rig }
import ./scene { Action, Event, Parcel, Part, Scene, usual_grams }
import ./simulator { Simulator }
import ./size { Bounds, Measurement }
import ./sizer { Finding, Scan }
import ./track { Span }

// README.md promises that the scan keeps up with this, whatever is on the belt.
pub const safe_speed = 2000

pub fn span(first: Int, last: Int) -> Span { Span { first, last } }

pub fn at(mm: F64, action: Action) -> Event { Event { at: mm, action } }

pub fn box(
  length: F64,
  width: F64,
  height: F64,
  turn: F64 = 0.0,
  front: F64 = 50.0,
  grams: Int = usual_grams,
) -> Parcel {
  Parcel { parts: [Part { length, width, height }], front, turn, grams }
}

// A box that covers 100 mm of the belt from `front` on, top beams 172 to 211, and side beams 0 to
// 14. It weighs 705 g.
pub fn one_box(front: F64, events: [Event] = []) -> Simulator {
  Simulator(Scene { parcels: [box(100.0, 80.0, 30.0, front: front, grams: 705)], events })
}

// `scans` and `refusals` are the two kinds of `findings`, each in order.
pub data Played {
  findings: List<Finding>,
  scans: List<Scan>,
  refusals: List<Refusal>,
  unwatched: List<Run>,
}

pub fn play(parcels: [Parcel], events: [Event] = [], weighs: Bool = false) -> Played {
  var findings = List<Finding>()
  with Rig = Simulator(Scene { parcels, events }) {
    unwatched = sizer.run(weighs, finding => findings.push(finding))
    scans = findings.filter_map(finding => if finding is :measured(scan) { scan } else { none })
    refusals = findings.filter_map(finding => if finding is :refused(why) { why } else { none })
    Played { findings, scans, refusals, unwatched }
  }
}

// Plays a scene in which nothing may be refused.
pub fn play_unrefused(parcels: [Parcel], events: [Event] = []) -> Played {
  played = play(parcels, events)
  expect played.refusals == []
  played
}

pub fn measure(parcel: Parcel, events: [Event] = []) -> Measurement {
  scans = play_unrefused([parcel], events).scans
  expect scans.size == 1
  scans[0].measurement
}

pub fn holds_side(bounds: Bounds, mm: F64) -> Bool {
  F64(bounds.low) <= mm and (bounds.high is not some(high) or mm <= F64(high))
}

pub fn holds(found: Measurement, length: F64, width: F64, height: F64) -> Bool {
  holds_side(found.length, max(length, width))
    and holds_side(found.width, min(length, width))
    and holds_side(found.height, height)
}

pub fn spread(bounds: Bounds) -> Int {
  (bounds.high else panic("there's an upper bound")) - bounds.low
}

pub fn widest_spread(found: Measurement) -> Int {
  max(spread(found.length), max(spread(found.width), spread(found.height)))
}

// Whether the bounds hold the parcel's true size, and set no limit on what's out of the beams'
// reach.
pub fn fits(scan: Scan, parcel: Parcel) -> Bool {
  (length, width, height) = odd_parcels.true_size(parcel)
  holds(scan.measurement, length, width, height)
    and (height < 767.0 or scan.measurement.height.high is none)
}

// Wide runs of blind beams can hide a parcel or cut it up, so the scans needn't pair off with the
// parcels. But each has to fit one, in order, and one with upper bounds has its parcel to itself.
pub fn fit_in_order(scans: [Scan], parcels: [Parcel]) -> Bool {
  var next = 0, is_shared = false
  for scan in scans {
    is_whole = scan.measurement.length.high is not none
    if is_whole and is_shared { next += 1 }
    next += parcels[next..].find_where(parcel => fits(scan, parcel)) else return false
    if is_whole { next += 1 }
    is_shared = not is_whole
  }

  true
}
