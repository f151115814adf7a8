test "seven beams in a row could hide a part, and 15 a neck" {
  for size in 1..=20 {
    run = Run { first: 100, last: 99 + size }
    expect could_hide_a_part(run) == (size >= 7) and could_hide_a_neck(run) == (size >= 15)
  }
}
