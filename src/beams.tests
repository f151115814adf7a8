fn beams_of(members: [Beam]) -> Beams {
  var beams = Beams()
  for beam in members { beams.set(beam, true) }
  beams
}

test "runs are joined across words" {
  expect beams_of([383, 0, 63, 64, 65, 2]).runs().map(run => (run.first, run.last))
    == [(0, 0), (2, 2), (63, 65), (383, 383)]
}

test "a beam can be taken out" (members: [Beam], removed: Beam) {
  var beams = beams_of(members)
  expect beams.is_empty() == members.is_empty()
  rest = beams.without(beams_of([removed]))
  beams.set(removed, false)
  expect beams == rest
  for beam in 0..beam_count {
    expect beams.has(beam) == (members.has(beam) and beam != removed)
  }
}

test "a union has the beams of both sets" (one: [Beam], other: [Beam]) {
  expect beams_of(one).union(beams_of(other)) == beams_of(one + other)
}

test "two beams are near exactly when they're at most seven apart" {
  for one in 0..beam_count {
    for other in max(one - 70, 0)..min(one + 70, beam_count) {
      expected = if (one - other).abs() <= 7 { beams_of([one, other]) } else { Beams() }
      expect near(beams_of([one]), beams_of([other])) == expected
    }
  }
}
