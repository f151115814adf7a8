import ./fixtures { span }

// Gives beam 7 these readings, after a clear one at tick 0. Returns whether it's blind at tick 15,
// and whether it's usable there.
fn blind_and_usable(readings: [(Reading, Int)]) -> (Bool, Bool) {
  var seen = Evidence(0)
  seen.add(7, :clear, 0)
  for (reading, tick) in readings { seen.add(7, reading, tick) }
  seen.add(0, :clear, 100)
  (seen.blind_over(span(15, 15)).has(7), seen.usable_ticks(7).has(15))
}

// These cases follow the rows of the table at the top of evidence.stet.
test blind_and_usable {
  [(:dark, 10), (:dark, 20), (:clear, 30)]      => (false, true)
  [(:clear, 40)]                                => (false, true)
  [(:spoiled, 10), (:clear, 30)]                => (false, true)
  [(:dark, 5), (:spoiled, 10), (:dark, 20), (:clear, 30)] => (false, true)
  [(:spoiled, 10), (:unsure, 20), (:clear, 30)] => (false, false)
  [(:dark, 5), (:unsure, 10), (:dark, 20), (:clear, 30)] => (false, false)
  [(:spoiled, 30), (:clear, 60)]                => (true, true)
  [(:spoiled, 50), (:clear, 60)]                => (true, true)
  [(:clear, 41)]                                => (true, false)
  [(:spoiled, 30), (:dark, 50), (:clear, 60)]   => (true, false)
  [(:spoiled, 30), (:unsure, 50), (:clear, 60)] => (true, false)
  [(:spoiled, 10)]                              => (true, true)
  [(:dark, 10)]                                 => (true, false)
  [(:unsure, 10)]                               => (true, false)
}
