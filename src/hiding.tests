test "seven beams in a row could hide a part, and 15 a neck" {
  for size in 1..=20 {
    run = Run { first: 100, last: 99 + size }
    expect could_hide_a_part(run) == (size >= 7) and could_hide_a_neck(run) == (size >= 15)
  }
}

test "each failing beam is in a wide run or in a narrow one" {
  var failing = Beams()
  for beam in 0..14 { failing.set(beam, beam != 6) }
  expect wide_runs(failing) == [Run { first: 7, last: 13 }]
  expect in_narrow_runs(failing).runs() == [Run { first: 0, last: 5 }]
}
