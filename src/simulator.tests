import ./fixtures { at, box, one_box }
import ./pulse { Odometer, Reading }
import ./scene { Parcel }

// Runs the belt to a place, and reads some beams there.
fn read_at(mm: Int, frame: Frame, beams: [Int]) -> List<Reading> {
  var odometer = Odometer(first_count)
  while odometer.ticks < mm * ticks_per_mm { _ = pulse.fire(:top, 0, edit odometer) }
  beams.map(beam => pulse.fire(frame, beam, edit odometer))
}

test "a box shades the top frame, and then the side frame" with Rig = one_box(10.0) {
  expect read_at(9, :top, [190]) == [:clear]
  expect read_at(11, :top, [171, 172, 211, 212]) == [:clear, :dark, :dark, :clear]
  expect read_at(69, :side, [0]) == [:clear]
  expect read_at(71, :side, [0, 14, 15]) == [:dark, :dark, :clear]
  expect read_at(111, :top, [190]) == [:clear]
  expect Rig.expects_parcels()
  expect read_at(211, :side, [0]) == [:clear]
  expect not Rig.expects_parcels()
}

test "beams can be dead, dim or dazzled"
    with Rig = one_box(10.0, [
      at(0.0, :beams(:top, 1, 1, :dead)),
      at(0.0, :beams(:top, 2, 2, :dim)),
      at(0.0, :beams(:top, 3, 3, :dazzled)),
      at(5.0, :beams(:top, 3, 3, :shaded)),
    ]) {
  expect read_at(1, :top, [1, 2, 3, 4]) == [:dark, :unsure, :unsure, :clear]
  expect read_at(6, :top, [3]) == [:clear]
}

test "dead and dim beams can be revived, and a dazzled one stays dazzled"
    with Rig = one_box(10.0, [
      at(0.0, :beams(:top, 1, 1, :dead)),
      at(0.0, :beams(:top, 2, 2, :dim)),
      at(0.0, :beams(:top, 3, 3, :dazzled)),
      at(0.0, :beams(:top, 5, 5, :dead)),
      at(5.0, :beams(:top, 1, 4, :revived)),
    ]) {
  expect read_at(4, :top, [1, 2, 3, 4, 5]) == [:dark, :unsure, :unsure, :clear, :dark]
  expect read_at(6, :top, [1, 2, 3, 4, 5]) == [:clear, :clear, :unsure, :clear, :dark]
}

test "the encoder stands still during a stop" with Rig = one_box(10.0, [at(0.0, :stop(30ms))]) {
  for _ in 0..10_000 { _ = Rig.sample(:top, 0, false) }
  expect Rig.encoder() == first_count
  for _ in 0..10_000 { _ = Rig.sample(:top, 0, false) }
  expect Rig.encoder() == first_count + 24
}

test "a turned parcel starts at its front corner" {
  parcel = box(400.0, 300.0, 9.0, front: 50.0)
  expect parcel.back() == 450.0
  expect (Parcel { ..parcel, turn: 90.0 }.back() - 350.0).abs() < 1e-9
  expect (Parcel { ..parcel, turn: -36.8699 }.back() - 550.0).abs() < 1e-3
}

// Runs the belt to just past a place, and reads the scale there.
fn load_at(mm: Int) -> Int {
  _ = read_at(mm, :top, [0])
  Rig.load()
}

// Boxes that are 100 mm long and 300 mm apart, from 10 mm on.
fn boxes(weights: [Int], events: [Event] = []) -> Simulator {
  parcels = List.filled_by(
    weights.size,
    index => box(100.0, 80.0, 30.0, front: 10.0 + 400.0 * F64(index), grams: weights[index]),
  )
  Simulator(Scene { parcels, events })
}

test "the scale reads the share of each parcel that's on it, rounded down to 10 g"
    with Rig = boxes([1020, 2009]) {
  expect [209, 260, 310, 609].map(mm => load_at(mm)) == [0, 510, 1020, 1020]
  expect [660, 710, 1409, 1435].map(mm => load_at(mm)) == [2020, 3020, 3020, 2770]
  expect [1510, 1809, 1910].map(mm => load_at(mm)) == [2000, 2000, 0]
}

test "the scale reads from 10 to 30,000 g" {
  (grams, expected) = each((9, 0), (10, 10), (29_999, 29_990), (30_000, 30_000), (100_000, 30_000))
  with Rig = boxes([grams]) { expect load_at(400) == expected }
}

test "a dead scale reads 0 until it's revived"
    with Rig = boxes([700], [at(400.0, :scale(false)), at(500.0, :scale(true))]) {
  expect [399, 401, 499, 501].map(mm => load_at(mm)) == [700, 0, 0, 700]
}
