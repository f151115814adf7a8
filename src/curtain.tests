import ./fixtures { at, one_box, span }
import ./rig { Rig, ticks_per_mm }
import ./ticks { Ticks }

fn start_odometer() -> Odometer { Odometer(Rig.encoder()) }

fn Curtain.run_to(edit self, mm: Int, edit odometer: Odometer) {
  while odometer.ticks < mm * ticks_per_mm {
    _ = @follow_edges(edit odometer)
    @sweep(16, edit odometer)
  }
}

fn pairs(set: Beams) -> List<(Int, Int)> { set.runs().map(run => (Int(run.first), Int(run.last))) }

test "only the beams near the two edges are rescanned" with Rig = one_box(30.0) {
  var curtain = Curtain(:top), odometer = start_odometer()
  curtain.run_to(20, edit odometer)
  expect curtain.follow_edges(edit odometer) == 0 and not curtain.sees_something()

  curtain.run_to(40, edit odometer)
  expect pairs(curtain.dark) == [(172, 211)]
  expect curtain.follow_edges(edit odometer) == 28
  expect curtain.evidence.is_undecided_before(80) and not curtain.evidence.is_undecided_before(60)

  curtain.run_to(140, edit odometer)
  expect curtain.evidence.history.shadows.map(shadow => Int(shadow.beam)).sorted()
    == List.filled_by(40, index => 172 + index)
  for shadow in curtain.evidence.history.shadows {
    expect shadow.possible.first <= 60 <= shadow.sure.first
    expect shadow.sure.last <= 260 <= shadow.possible.last
  }

  expect curtain.evidence.ever_out.is_empty()
}

test "beams that are dead, die or are dazzled are blind"
    with Rig = one_box(30.0, [
      at(0.0, :beams(:top, 180, 181, :dead)),
      at(60.0, :beams(:top, 190, 190, :dead)),
      at(60.0, :beams(:top, 200, 200, :dazzled)),
      at(90.0, :beams(:top, 200, 200, :shaded)),
    ]) {
  var curtain = Curtain(:top), odometer = start_odometer()
  curtain.run_to(160, edit odometer)
  expect pairs(curtain.evidence.blind_over(span(50, 270))) == [(180, 181), (190, 190), (200, 200)]
  expect curtain.evidence.history.shadows.size == 36
}

test "a side beam that's dazzled at power-on is blind until it first reads clear"
    with Rig = one_box(30.0, [
      at(0.0, :beams(:side, 50, 50, :dazzled)),
      at(57.0, :beams(:side, 50, 50, :shaded)),
    ]) {
  var curtain = Curtain(:side), odometer = start_odometer()
  curtain.run_to(85, edit odometer)
  expect pairs(curtain.evidence.blind_over(span(-14, 30))) == [(50, 50)]
}

test "a beam that lost track is blind for as long as that's remembered"
    with Rig = one_box(30.0, [
      at(20.0, :beams(:top, 9, 9, :dazzled)),
      at(50.0, :beams(:top, 9, 9, :shaded)),
    ]) {
  var curtain = Curtain(:top), odometer = start_odometer()
  curtain.run_to(160, edit odometer)
  curtain.forget_before(90)
  expect pairs(curtain.evidence.blind_over(span(90, 270))) == [(9, 9)]
  expect pairs(curtain.evidence.blind_over(span(120, 270))).is_empty()
}

test "beams that go unread for over 20 mm were out, though they never read anything but clear"
    with Rig = one_box(30.0) {
  var curtain = Curtain(:top), odometer = start_odometer()
  curtain.run_to(3, edit odometer)
  expect curtain.evidence.ever_out.is_empty()

  while odometer.ticks < 25 * ticks_per_mm { _ = pulse.fire(:side, 0, edit odometer) }
  curtain.sweep(beam_count, edit odometer)
  expect pairs(curtain.evidence.ever_out) == [(0, 383)]
}

// The places, of every 10 mm from 5 to 155, that aren't in the set.
fn missing(set: Ticks) -> List<Int> {
  List.filled_by(16, step => 5 + 10 * step).filter(mm => not set.has(mm * ticks_per_mm))
}

test "a clear beam counts as clear until it's read again" with Rig = one_box(30.0) {
  var curtain = Curtain(:top), odometer = start_odometer()
  curtain.run_to(40, edit odometer)
  while odometer.ticks < 46 * ticks_per_mm { curtain.scan(0, edit odometer) }
  expect missing(curtain.evidence.clear_ticks(1))[0] == 55
    and missing(curtain.evidence.clear_ticks(190))[0] == 35
}

test "a beam doesn't read clear where it's shaded, dead or dazzled, however briefly"
    with Rig = one_box(30.0, [
      at(20.0, :beams(:top, 1, 1, :dazzled)),
      at(30.0, :beams(:top, 1, 1, :shaded)),
      at(20.0, :beams(:top, 2, 2, :dim)),
      at(50.0, :beams(:top, 2, 2, :revived)),
      at(140.0, :beams(:top, 3, 3, :dead)),
      at(60.0, :beams(:top, 190, 190, :dazzled)),
      at(70.0, :beams(:top, 190, 190, :shaded)),
    ]) {
  var curtain = Curtain(:top), odometer = start_odometer()
  curtain.run_to(160, edit odometer)
  expect missing(curtain.evidence.clear_ticks(0)) == []
  expect missing(curtain.evidence.clear_ticks(1)) == [25]
  expect missing(curtain.evidence.clear_ticks(2)) == [25, 35, 45]
  expect missing(curtain.evidence.clear_ticks(3)) == [145, 155]
  expect missing(curtain.evidence.clear_ticks(190)) == [35, 45, 55, 65, 75, 85, 95, 105, 115, 125]
  expect missing(curtain.evidence.usable_ticks(190)) == [65]

  // The box's shadows run from 30 to 130 mm, and that belt is kept or forgotten with them.
  curtain.forget_before(40 * ticks_per_mm)
  expect missing(curtain.evidence.clear_ticks(0)) == [5, 15, 25]
  curtain.forget_before(140 * ticks_per_mm)
  expect missing(curtain.evidence.clear_ticks(1)) == List.filled_by(14, step => 5 + 10 * step)
  expect curtain.evidence.history.doubts[1].is_empty()
}
