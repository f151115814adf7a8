import ./pulse { Odometer }
import ./rig { ticks_per_mm }
import ./scene { Event, Parcel, Part, Scene }
import ./simulator { Simulator }
import ./size { Bounds }

fn beams(at: F64, first: rig.Beam, last: rig.Beam, condition: scene.Condition) -> Event {
  Event { at, action: :beams(:top, first, last, condition) }
}

// Runs the belt for `mm`, and surveys all but the last 30 mm of it at once.
fn surveyed_to(mm: Int, played: Scene) -> Scale {
  with Rig = Simulator(played) {
    var top = Curtain(:top), odometer = Odometer(Rig.encoder()), scale = Scale()
    while odometer.ticks < mm * ticks_per_mm {
      top.sweep(16, edit odometer)
      scale.read(odometer.ticks)
    }

    scale.survey(top, (mm - 30) * ticks_per_mm)
    scale
  }
}

// The unwatched belt in the first 300 mm, to the nearest 5 mm.
fn unwatched_with(events: [Event]) -> List<(Int, Int)> {
  surveyed_to(330, Scene { events }).unwatched
    .map(span => ((span.first + 5) / 10 * 5, (span.last + 5) / 10 * 5))
}

test "belt is unwatched where seven beams in a row are blind, and a corner's reach beyond" {
  expect unwatched_with([beams(102.0, 9, 15, :dazzled), beams(157.0, 9, 15, :shaded)])
    == [(95, 165)]
  expect unwatched_with([beams(102.0, 9, 15, :dim)]) == [(95, 305)]
  expect unwatched_with([beams(0.0, 9, 14, :dead), beams(0.0, 16, 21, :dead)]) == []
}

test "seven beams in a row hide nothing unless they're blind at the same place" {
  first_four = [beams(50.0, 9, 12, :dazzled), beams(157.0, 9, 12, :shaded)]
  expect unwatched_with(first_four + [beams(165.0, 13, 15, :dim)]) == []
  expect unwatched_with(first_four + [beams(102.0, 13, 15, :dim)]) == [(95, 165)]
}

test "neither power-on nor a short glint leaves belt unwatched" {
  expect unwatched_with([Event { at: 0.0, action: :speed(each(400, 5000)) }]) == []
  expect unwatched_with([beams(100.0, 0, 383, :dazzled), beams(115.0, 0, 383, :shaded)]) == []
}

fn one_box(events: [Event] = []) -> Scene {
  box = Part { length: 100.0, width: 80.0, height: 30.0 }
  Scene { parcels: [Parcel { parts: [box], front: 50.0, grams: 705 }], events }
}

test "a parcel is weighed once the belt is known for a platform's end past its front" {
  early = surveyed_to(1460, one_box())
  expect early.things.size == 1 and early.weigh(early.things[0]) is none

  scale = surveyed_to(1490, one_box())
  expect scale.weigh(scale.things[0]) == :weighed(Bounds { low: 700, high: 710 })
}

test "the record grows neither with a stop nor with the belt that has gone by" {
  var scale = surveyed_to(3100, one_box([Event { at: 2000.0, action: :stop(1s) }]))
  scale.forget_weighed()
  expect scale.readings.size == 1430 * ticks_per_mm + 1 and scale.things.is_empty()
}
