test "room light is subtracted" {
  room = each(0, 700, 2800)
  expect interpret(room, room + 1200, room) == :clear
  expect interpret(room, room + 10, room) == :dark
}

test "a lamp that's switched during the pulse is neither a beam nor a shadow" {
  expect interpret(200, 1400, 1400) == :spoiled
  expect interpret(1400, 1400, 200) == :spoiled
  expect interpret(200, 1400, 1300) == :spoiled
}

test "a dazzled receiver and a dim beam are unsure" {
  expect interpret(4095, 4095, 4095) == :unsure
  expect interpret(4050, 4095, 4050) == :unsure
  expect interpret(500, 700, 500) == :unsure
}

test "a pulse is dated by the encoder, which may wrap around" {
  var odometer = Odometer(65_530)
  for level in [300, 1500, 300] { Rig.sample.answer_next(level) }
  Rig.encoder.answer_next(4)
  expect fire(:top, 7, edit odometer) == :clear
  expect odometer.ticks == 10
  expect Rig.sample.calls.map(call => call.args.is_lit) == [false, true, false]
}
