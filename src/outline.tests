import ./track { Stretch }

const span = Span { first: 900, last: 1700 }

// A frame whose beams from `first` to `last` were dark for 300 mm, apart from the blind ones.
fn shaded(first: Beam, last: Beam, blind: [Int]) -> History {
  var seen = History()
  for beam in first..=last {
    if blind.has(beam) { continue }
    seen.add(beam, Stretch {
      span: Span { first: 999, last: 1601 },
      shadow: Span { first: 1000, last: 1600 },
    })
  }

  seen
}

fn view(seen: History, blind: [Int]) -> View {
  var set = Beams()
  for beam in blind { set.set(beam, true) }
  View { history: seen, blind: set, span }
}

fn footprint_of(first: Beam, last: Beam, blind: [Int]) -> (Bounds, Bounds) {
  footprint(view(shaded(first, last, blind), blind))
}

fn height_of(last: Beam, blind: [Int]) -> Bounds { height(view(shaded(0, last, blind), blind)) }

fn bounds(low: Size, high: Size?) -> Bounds { Bounds { low, high } }

test "a box is between its outermost dark beams and the clear ones beside them" {
  expect footprint_of(100, 200, []) == (bounds(299, 306), bounds(199, 207))
  expect height_of(49, []) == bounds(99, 102)
}

test "dead beams beside a box raise only the upper bounds" {
  expect footprint_of(100, 200, [201, 202, 203]) == (bounds(299, 313), bounds(199, 216))
  expect height_of(49, [50, 51, 52]) == bounds(99, 108)
}

test "dead beams under its edge lower the lower bound" {
  expect footprint_of(100, 200, [199, 200]).1.low == 195
  expect height_of(49, [48, 49]) == bounds(95, 102)
}

// Beams around one of the box's edges, so that runs of them are common.
type NearEdge = Int where 192 <= it <= 208

fn Bounds.is_within(self, other: Bounds) -> Bool {
  other.low <= @low and (other.high is not some(most) or (@high is some(high) and high <= most))
}

test "one more dead beam never narrows the bounds" (dead: [NearEdge], another: NearEdge) {
  fewer: List<Int> = dead.first_items(8).map(beam => Int(beam))
  more = fewer + [Int(another)]
  (before, after) = (footprint_of(100, 200, fewer), footprint_of(100, 200, more))
  expect before.0.is_within(after.0) and before.1.is_within(after.1)
  expect height_of(200, fewer).is_within(height_of(200, more))
}

test "dead beams away from it change nothing" {
  expect footprint_of(100, 200, [0, 1, 2, 3, 4, 5, 6, 7, 98, 202]) == footprint_of(100, 200, [])
  expect height_of(49, [3, 51]) == height_of(49, [])
}

test "seven dead beams in a row could hide a part of any length" {
  expect footprint_of(100, 200, [150, 151, 152, 153, 154, 155]).0.high is not none
  expect footprint_of(100, 200, [150, 151, 152, 153, 154, 155, 156]).0.high is none
}

test "with no working beam beyond it, a parcel has no upper bound" {
  expect footprint_of(0, 100, []).1 == bounds(199, none)
  expect footprint_of(282, 382, [383]).1 == bounds(199, none)
  expect height_of(383, []) == bounds(767, none)
  expect height_of(382, [383]) == bounds(765, none)
}

test "a parcel under every working beam is no higher than the lowest" {
  expect height(view(History(), [0, 1])) == bounds(0, 6)
}

test "a long gap between a fence's readings leaves room for a corner" {
  var seen = shaded(0, 49, [])
  seen.add(50, Stretch { span: Span { first: 1200, last: 1219 }, shadow: none })
  expect height(view(seen, [])) == bounds(99, 106)
}
