// What several modules' tests build scenes from, and play them with.
import ./beams { Run }
import ./refusal { Refusal }
import ./rig { Rig }
import ./scene { Action, Event, Parcel, Part, Scene, usual_grams }
import ./simulator { Simulator }
import ./size { Measurement }
import ./sizer { Finding, Scan }
import ./track { Span }

pub fn span(first: Int, last: Int) -> Span { Span { first, last } }

pub fn at(mm: F64, action: Action) -> Event { Event { at: mm, action } }

pub fn box(
  length: F64,
  width: F64,
  height: F64,
  turn: F64 = 0.0,
  front: F64 = 50.0,
  grams: Int = usual_grams,
) -> Parcel {
  Parcel { parts: [Part { length, width, height }], front, turn, grams }
}

// A box that covers 100 mm of the belt from `front` on, top beams 172 to 211, and side beams 0 to
// 14. It weighs 705 g.
pub fn one_box(front: F64, events: [Event] = []) -> Simulator {
  Simulator(Scene { parcels: [box(100.0, 80.0, 30.0, front: front, grams: 705)], events })
}

// `scans` and `refusals` are the two kinds of `findings`, each in order.
pub data Played {
  findings: List<Finding>,
  scans: List<Scan>,
  refusals: List<Refusal>,
  unwatched: List<Run>,
}

pub fn play(parcels: [Parcel], events: [Event] = [], weighs: Bool = false) -> Played {
  var findings = List<Finding>()
  with Rig = Simulator(Scene { parcels, events }) {
    unwatched = sizer.run(weighs, finding => findings.push(finding))
    scans = findings.filter_map(finding => if finding is :measured(scan) { scan } else { none })
    refusals = findings.filter_map(finding => if finding is :refused(why) { why } else { none })
    Played { findings, scans, refusals, unwatched }
  }
}

// Plays a scene in which nothing may be refused.
pub fn play_unrefused(parcels: [Parcel], events: [Event] = []) -> Played {
  played = play(parcels, events)
  expect played.refusals == []
  played
}

pub fn measure(parcel: Parcel, events: [Event] = []) -> Measurement {
  scans = play_unrefused([parcel], events).scans
  expect scans.size == 1
  scans[0].measurement
}
