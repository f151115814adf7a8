import ./fixtures { span }

// Gives a beam that was clear at tick 0 these readings, and returns the stretches that it reports.
fn replay(readings: [(Reading, Int)]) -> List<Stretch> {
  var track = Track(0), stretches = List<Stretch>()
  _ = track.record(:clear, 0)
  for (reading, tick) in readings {
    if track.record(reading, tick) is some(stretch) { stretches.push(stretch) }
  }

  stretches
}

fn dark_until(last: Int) -> List<(Reading, Int)> {
  List.filled_by(last, index => (Reading.dark, index + 1))
}

test "a shadow is reported when the beam comes back" {
  expect replay([(:clear, 3), (:dark, 5), (:unsure, 7), (:dark, 9), (:clear, 12)]) == [
    Stretch { span: span(0, 3), shadow: none },
    Stretch { span: span(3, 12), shadow: span(5, 9) },
  ]
}

test "a beam that was covered at power-on shows no shadow" {
  var track = Track(0)
  expect track.record(:dark, 0) is none
  expect track.record(:clear, 2) == Stretch { span: span(-41, 2), shadow: none }
}

test "a shadow may be 3 m long, and no longer" {
  expect replay(dark_until(6001) + [(:clear, 6001)])[0].shadow == span(1, 6001)
  expect replay(dark_until(6002) + [(:clear, 6002)])[0].shadow is none
}

test "darkness on both sides of a long gap isn't one shadow" {
  expect replay([(:dark, 1), (:dark, 41), (:clear, 42)])[0].shadow == span(1, 41)
  expect replay([(:dark, 1), (:unsure, 20), (:dark, 42), (:clear, 43)])
    == [Stretch { span: span(0, 43), shadow: none }]
}

test "readings during a stop add nothing" {
  expect replay([(:clear, 0), (:dark, 2), (:dark, 2), (:dark, 3), (:clear, 4), (:clear, 4)])
    == replay([(:dark, 2), (:dark, 3), (:clear, 4)])
}

// Gives a beam that was clear at tick 0 these readings, and returns the doubts that they end.
fn doubts_after(readings: [(Reading, Int)]) -> List<Doubt> {
  var track = Track(0), doubts = List<Doubt>()
  _ = track.record(:clear, 0)
  for (reading, tick) in readings {
    if track.doubt_ended_by(reading, tick) is some(doubt) { doubts.push(doubt) }
    _ = track.record(reading, tick)
  }

  doubts
}

test "a doubt runs between usable readings, and is a blink if none of it read unsure" {
  expect doubts_after([(:clear, 2), (:spoiled, 3), (:dark, 5), (:dark, 6), (:clear, 9)])
    == [Doubt { span: span(2, 5), is_blink: true, kept_track: true }]
  expect doubts_after([(:spoiled, 1), (:unsure, 2), (:spoiled, 3), (:clear, 4)])
    == [Doubt { span: span(0, 4), is_blink: false, kept_track: true }]
  expect doubts_after([(:unsure, 0), (:clear, 0), (:clear, 4)]) == []
}

test "a beam kept track through a doubt if its last bad reading came within 20 mm" {
  tick = each(40, 41)
  expect doubts_after([(:spoiled, tick), (:clear, 60)])
    == [Doubt { span: span(0, 60), is_blink: true, kept_track: tick == 40 }]
}
