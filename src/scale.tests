import ./curtain { Curtain }
import ./fixtures { at, one_box }
import ./pulse { Odometer }
import ./rig { ticks_per_mm }
import ./scene { Event, Scene }
import ./simulator { Simulator }
import ./size { Bounds }

// Runs the belt for `mm`, and surveys all but the last 30 mm of it at once.
fn surveyed_to(mm: Int, take simulator: Simulator) -> Scale {
  with Rig = take simulator {
    var top = Curtain(:top), odometer = Odometer(Rig.encoder()), scale = Scale()
    while odometer.ticks < mm * ticks_per_mm {
      top.sweep(16, edit odometer)
      scale.read(odometer.ticks)
    }

    scale.survey(top.evidence, (mm - 30) * ticks_per_mm)
    scale
  }
}

// The unwatched belt in the first 300 mm, to the nearest 5 mm.
fn unwatched_with(events: [Event]) -> List<(Int, Int)> {
  surveyed_to(330, Simulator(Scene { events })).unwatched
    .map(span => ((span.first + 5) / 10 * 5, (span.last + 5) / 10 * 5))
}

test "belt is unwatched where seven beams in a row are blind, and a corner's reach beyond" {
  expect unwatched_with([
    at(102.0, :beams(:top, 9, 15, :dazzled)),
    at(157.0, :beams(:top, 9, 15, :shaded)),
  ]) == [(95, 165)]
  expect unwatched_with([at(102.0, :beams(:top, 9, 15, :dim))]) == [(95, 305)]
  expect unwatched_with([at(0.0, :beams(:top, 9, 14, :dead)), at(0.0, :beams(:top, 16, 21, :dead))])
    == []
}

test "seven beams in a row hide nothing unless they're blind at the same place" {
  first_four = [at(50.0, :beams(:top, 9, 12, :dazzled)), at(157.0, :beams(:top, 9, 12, :shaded))]
  expect unwatched_with(first_four + [at(165.0, :beams(:top, 13, 15, :dim))]) == []
  expect unwatched_with(first_four + [at(102.0, :beams(:top, 13, 15, :dim))]) == [(95, 165)]
}

test "neither power-on nor a short glint leaves belt unwatched" {
  expect unwatched_with([at(0.0, :speed(each(400, 5000)))]) == []
  expect unwatched_with([
    at(100.0, :beams(:top, 0, 383, :dazzled)),
    at(115.0, :beams(:top, 0, 383, :shaded)),
  ]) == []
}

test "a parcel is weighed once the belt is known for a platform's end past its front" {
  early = surveyed_to(1460, one_box(50.0))
  expect early.things.size == 1 and early.weigh(early.things[0]) is none

  scale = surveyed_to(1490, one_box(50.0))
  expect scale.weigh(scale.things[0]) == :weighed(Bounds { low: 700, high: 710 })
}

test "the record grows neither with a stop nor with the belt that has gone by" {
  var scale = surveyed_to(3100, one_box(50.0, [at(2000.0, :stop(1s))]))
  scale.forget_weighed()
  expect scale.readings.size == 1430 * ticks_per_mm + 1 and scale.things.is_empty()
}
