fn span(first: Int, last: Int) -> Span { Span { first, last } }

fn History.add_shadow(edit self, first: Int, last: Int) {
  @add(5, Stretch { span: span(first - 1, last + 1), shadow: span(first, last) })
}

test "shadows 60 mm apart are different parcels, until another joins them" {
  var history = History()
  history.add_shadow(320, 400)
  history.add_shadow(100, 200)
  history.add_shadow(519, 600)
  history.add_shadow(900, 950)
  expect history.groups == [span(100, 200), span(320, 600), span(900, 950)]
  history.add_shadow(150, 250)
  expect history.groups == [span(100, 600), span(900, 950)]
  history.forget_before(602)
  expect history.groups == [span(900, 950)] and history.shadows.size == 1
}

test "only the gaps that touch a span count" {
  var history = History()
  for gap in [span(0, 9), span(9, 10), span(10, 11), span(11, 14), span(14, 55)] {
    history.add(7, Stretch { span: gap, shadow: none })
  }

  expect history.widest_gap(7, span(9, 12)) == 10
  expect history.widest_gap(7, span(10, 10)) == 2
  expect history.widest_gap(7, span(10, 11)) == 4
  expect history.lapsed_over(span(0, 13)).is_empty()
  expect history.lapsed_over(span(0, 14)).has(7)
}
