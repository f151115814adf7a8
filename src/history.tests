import ./fixtures { span }

fn History.add_shadow(edit self, first: Int, last: Int) {
  @add(5, Stretch { span: span(first - 1, last + 1), shadow: span(first, last) })
}

test "shadows 60 mm apart are different parcels, until another joins them" {
  var history = History()
  history.add_shadow(320, 400)
  history.add_shadow(100, 200)
  history.add_shadow(519, 600)
  history.add_shadow(900, 950)
  expect history.groups == [span(100, 200), span(320, 600), span(900, 950)]
  history.add_shadow(150, 250)
  expect history.groups == [span(100, 600), span(900, 950)]
  history.forget_before(602)
  expect history.groups == [span(900, 950)] and history.shadows.size == 1
}

test "only the gaps that touch a span count" {
  var history = History()
  for gap in [span(0, 9), span(9, 10), span(10, 11), span(11, 14), span(14, 55)] {
    history.add(7, Stretch { span: gap, shadow: none })
  }

  expect history.widest_gap(7, span(9, 12)) == 10
  expect history.widest_gap(7, span(10, 10)) == 2
  expect history.widest_gap(7, span(10, 11)) == 4
  expect history.lapsed_over(span(0, 13)).is_empty()
  expect history.lapsed_over(span(0, 14)).has(7)
}

test "a corner 2 mm from a beam slips through a gap only if there's room on both sides" {
  var history = History()
  history.add(7, Stretch { span: span(100, 115), shadow: none })
  expect history.could_miss_corner(7, span(101, 101), 4)
  expect history.could_miss_corner(7, span(104, 112), 4)
  for tip in [span(100, 100), span(115, 115), span(103, 112), span(99, 101), span(90, 125)] {
    expect not history.could_miss_corner(7, tip, 4)
  }
}
