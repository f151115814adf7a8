test "a tick is left if no piece that's taken out has it" (whole: (i8, i8), pieces: [(i8, i8)]) {
  var ticks = Ticks(Span { first: whole.0, last: whole.1 })
  for (first, last) in pieces { ticks.remove(Span { first, last }) }
  for tick in -130..130 {
    expect ticks.has(tick)
      == (whole.0 <= tick <= whole.1 and not pieces.any(((first, last)) => first <= tick <= last))
  }
}
