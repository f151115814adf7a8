// Chooses a measured parcel's class from the operator's price table, which price_file.stet reads.
//
// A class `takes` a parcel if it passes three tests, and the other questions leave some of them
// out.
//
//                           Limits on size  Minimums  Weight
//   takes                   yes             yes       yes
//   takes_size              yes             yes
//   has_room_for            yes
//   meets_minimums                          yes
//   takes_weight                                      yes
//   takes_but_for_minimums  yes                       yes
//
// The limits on size include the girth and the volumetric weight. Each of these is asked of one
// size, and `takes_some_size` asks `takes_size` of all the sizes within a parcel's bounds.
import csv
import ./size { Bounds, Dimensions, Grams, Measurement, Millimeters }

pub type Money = Decimal(2)
pub type Price = Money where it >= 0, "can't be negative"
pub type Name = Text where not it.is_empty(), "can't be blank"
pub type Divisor = Size where it >= 1, "has to be at least 1"

// One row of the table. A limit that's none doesn't apply.
pub data Class {
  name: Name,
  price: Price,
  longest: Millimeters? = none,
  middle: Millimeters? = none,
  shortest: Millimeters? = none,
  total: Millimeters? = none,
  weight: Grams? = none,
  // The volume, divided by this, is held to the weight limit too.
  divisor: Divisor? = none,
  girth: Millimeters? = none,
  min_longest: Millimeters? = none,
  min_middle: Millimeters? = none,
}

Class is csv.Csv { name as "class" }

// `limit` is in the unit of `value`, and doesn't apply if it's none.
pub fn is_within(value: Int, limit: Size?) -> Bool { limit is not some(most) or value <= most }

// Whether a, b and c are the three sides, in any order.
spec fn are_sides_of(size: Dimensions, a: Int, b: Int, c: Int) -> Bool {
  (l, w, h) = (size.length, size.width, size.height)
  (a == l and b == w and c == h)
    or (a == l and b == h and c == w)
    or (a == w and b == l and c == h)
    or (a == w and b == h and c == l)
    or (a == h and b == l and c == w)
    or (a == h and b == w and c == l)
}

// The limit is multiplied, where the volume would be divided, so that nothing is rounded.
fn Class.takes_volume(self, size: Dimensions) -> Bool {
  (some(most), some(divisor)) = (@weight, @divisor) else return true
  size.volume() <= i128(most) * i128(divisor)
}

// Whether this size is within its limits at 0 g. A parcel can be turned any way up, so its sides
// are compared by rank.
fn Class.has_room_for(self, size: Dimensions) -> Bool {
  // Limits are inclusive, and a blank one doesn't apply. This shares no helper with the code.
  claim every a: Millimeters, b: Millimeters, c: Millimeters {
    if are_sides_of(size, a, b, c) and a >= b >= c {
      result
        == (a <= (@longest else a)
          and b <= (@middle else b)
          and c <= (@shortest else c)
          and (if @total is some(most) { a + b + c <= most })
          and (if @girth is some(most) { a + 2 * b + 2 * c <= most })
          and (if (@weight, @divisor) is (some(most), some(divisor)) {
            a * b * c <= most * divisor
          }))
    }
  }

  // A parcel isn't refused if there's some way to put it in a box of the row's three limits.
  claim every a: Millimeters, b: Millimeters, c: Millimeters {
    if are_sides_of(size, a, b, c)
        and @total is none
        and @girth is none
        and @divisor is none
        and (@longest, @middle, @shortest) is (some(long), some(middle), some(short))
        and long >= middle >= short
        and a <= long
        and b <= middle
        and c <= short {
      result
    }
  }

  is_within(size.longest(), @longest)
    and is_within(size.middle(), @middle)
    and is_within(size.shortest(), @shortest)
    and is_within(size.total(), @total)
    and is_within(size.girth(), @girth)
    and @takes_volume(size)
}

spec fn is_no_larger(small: Dimensions, large: Dimensions) -> Bool {
  small.length <= large.length and small.width <= large.width and small.height <= large.height
}

// This is why a row's limits need only be tried on the bounds, and on the sizes in
// `takes_some_size`.
proof fn has_room_for_smaller(class: Class, small: Dimensions, large: Dimensions) {
  claim if is_no_larger(small, large) and class.has_room_for(large) { class.has_room_for(small) }

  prove if is_no_larger(small, large) {
    small.length * small.width * small.height <= large.length * large.width * large.height
  }
}

fn Class.meets_minimums(self, size: Dimensions) -> Bool {
  // Minimums are inclusive, and a blank one doesn't apply. This shares no helper with the code.
  claim every a: Millimeters, b: Millimeters, c: Millimeters {
    if are_sides_of(size, a, b, c) and a >= b >= c {
      result == (a >= (@min_longest else a) and b >= (@min_middle else b))
    }
  }

  size.longest() >= (@min_longest else 0) and size.middle() >= (@min_middle else 0)
}

// Whether it takes this size at 0 g.
pub fn Class.takes_size(self, size: Dimensions) -> Bool {
  @meets_minimums(size) and @has_room_for(size)
}

// `grams` is none for a weight with no upper bound, which is over every limit.
fn Class.takes_weight(self, grams: Grams?) -> Bool {
  claim result == if @weight is some(most) { grams is some(weight) and weight <= most }

  if grams is some(weight) { is_within(weight, @weight) } else { @weight is none }
}

fn Class.takes(self, size: Dimensions, grams: Grams?) -> Bool {
  claim result
    == (@meets_minimums(size)
      and @has_room_for(size)
      and if @weight is some(most) { grams is some(weight) and weight <= most })

  @takes_weight(grams) and @takes_size(size)
}

// Whether it takes any size within the bounds. If it does, it takes one whose sides are raised from
// their lower bounds just as far as the minimums need, so it's enough to try each way to rank them.
fn Class.takes_some_size(self, measured: Measurement) -> Bool {
  claim if result {
    any size: Dimensions { measured.allows(size) and @takes_size(size) }
  }

  claim every size: Dimensions {
    if measured.allows(size) and @takes_size(size) { result }
  }

  middle = @min_middle else 0
  longest = max(@min_longest else 0, middle)
  @takes_raised(measured, longest, middle, 0)
    or @takes_raised(measured, longest, 0, middle)
    or @takes_raised(measured, middle, longest, 0)
    or @takes_raised(measured, middle, 0, longest)
    or @takes_raised(measured, 0, longest, middle)
    or @takes_raised(measured, 0, middle, longest)
}

// Whether the bounds hold a size with at least these sides, and it takes the smallest such.
fn Class.takes_raised(
  self,
  measured: Measurement,
  length: Millimeters,
  width: Millimeters,
  height: Millimeters,
) -> Bool {
  claim if result {
    any size: Dimensions { measured.allows(size) and @takes_size(size) }
  }

  // If these sides meet the minimums, trying the smallest does for every larger size.
  claim every larger: Dimensions {
    if @meets_minimums(Dimensions { length, width, height })
        and is_no_larger(Dimensions { length, width, height }, larger)
        and measured.allows(larger)
        and @has_room_for(larger) {
      result
    }
  }

  size = Dimensions {
    length: max(length, measured.length.low),
    width: max(width, measured.width.low),
    height: max(height, measured.height.low),
  }

  prove every larger: Dimensions {
    if is_no_larger(size, larger) and @has_room_for(larger) { @has_room_for(size) }
  } by {
    has_room_for_smaller(self, size, larger)
  }

  measured.allows(size) and @takes_size(size)
}

// Returns the row of the cheapest class that suits, and of several, the first.
fn cheapest_where(classes: [Class], suits: fn(Class) -> Bool) -> Size? {
  claim if result is none {
    every class in classes { not suits(class) }
  }

  claim if result is some(best) {
    best < classes.size and suits(classes[best]) and every row, class in classes {
      if suits(class) { (classes[best].price, best) <= (class.price, row) }
    }
  }

  var found: Size? = none
  for row, class in classes {
    invariant if found is some(best) {
      best < row and suits(classes[best]) and every at in 0..row {
        if suits(classes[at]) { (classes[best].price, best) <= (classes[at].price, at) }
      }
    } else {
      every at in 0..row { not suits(classes[at]) }
    }

    if (found is not some(best) or class.price < classes[best].price) and suits(class) {
      found = row
    }
  }

  found
}

// Returns the row of the class that this parcel belongs to.
fn cheapest(classes: [Class], size: Dimensions, grams: Grams?) -> Size? {
  claim if result is none {
    every class in classes { not class.takes(size, grams) }
  }

  claim if result is some(best) {
    best < classes.size and classes[best].takes(size, grams) and every row, class in classes {
      if class.takes(size, grams) { (classes[best].price, best) <= (class.price, row) }
    }
  }

  cheapest_where(classes, class => class.takes(size, grams))
}

// Returns the row of the cheapest class that takes any size within the bounds.
fn cheapest_possible(classes: [Class], measured: Measurement, grams: Grams) -> Size? {
  claim if result is some(best) {
    best < classes.size
      and any size: Dimensions { measured.allows(size) and classes[best].takes(size, grams) }
  }

  claim every size: Dimensions {
    every row, class in classes {
      if measured.allows(size) and class.takes(size, grams) {
        result is some(best) and (classes[best].price, best) <= (class.price, row)
      }
    }
  }

  cheapest_where(classes, class => class.takes_weight(grams) and class.takes_some_size(measured))
}

// Each number is a row of the table.
pub type Verdict =
  | class(Size)
  | between(smallest: Size, other: Size)  // The lower bounds' class, and another within the bounds.
  // The upper bounds on size are missing, or this class doesn't take them.
  | may_be_too_large(Size)
  | may_be_too_heavy(Size)
  | too_small(Size)
  | may_be_too_small(Size)
  | too_large
  | too_heavy

spec fn is_allowed(measured: Measurement, weight: Bounds, size: Dimensions, grams: Int) -> Bool {
  measured.allows(size) and weight.low <= grams <= (weight.high else grams)
}

spec fn has_both_bounds(
  classes: [Class],
  row: Size,
  measured: Measurement,
  weight: Bounds,
) -> Bool {
  measured.largest() is some(largest)
    and cheapest(classes, measured.smallest(), weight.low) == row
    and cheapest(classes, largest, weight.high) == row
}

// Whether some face is at least a by b, either way round. This ranks no sides.
spec fn has_face(size: Dimensions, a: Int, b: Int) -> Bool {
  (l, w, h) = (size.length, size.width, size.height)
  (l >= a and (w >= b or h >= b))
    or (w >= a and (l >= b or h >= b))
    or (h >= a and (l >= b or w >= b))
}

// Whether it would take this parcel without its minimums.
spec fn Class.takes_but_for_minimums(self, size: Dimensions, grams: Grams) -> Bool {
  @has_room_for(size) and grams <= (@weight else grams)
}

// The reason to give if no class takes the lower bounds.
fn why_none_takes(classes: [Class], measured: Measurement, grams: Grams) -> Verdict {
  smallest = measured.smallest()
  row = cheapest_where(
    classes,
    class => class.takes_weight(grams) and class.has_room_for(smallest),
  ) else {
    return if classes.any(class => class.has_room_for(smallest)) { :too_heavy } else { :too_large }
  }

  if measured.largest() is some(largest) and not classes[row].meets_minimums(largest) {
    :too_small(row)
  } else {
    :may_be_too_small(row)
  }
}

pub fn classify(classes: [Class], measured: Measurement, weight: Bounds) -> Verdict {
  // A class is assigned only when both bounds fall inside it.
  claim if result is :class(row) { has_both_bounds(classes, row, measured, weight) }

  // It's then withheld only for a class that comes before it and takes something within them.
  claim every row: Size {
    if has_both_bounds(classes, row, measured, weight) and result != :class(row) {
      result is :between(low, other)
        and low == row
        and other < classes.size
        and (classes[other].price, other) < (classes[row].price, row)
        and any size: Dimensions {
          measured.allows(size) and classes[other].takes(size, weight.low)
        }
    }
  }

  // That never happens in a table with no minimums, and nothing is too small for it.
  claim if every class in classes { class.min_longest is none and class.min_middle is none } {
    result is not :too_small(_) | :may_be_too_small(_) and every row: Size {
      (result == :class(row)) == has_both_bounds(classes, row, measured, weight)
    }
  }

  // Whatever its true size within the bounds, the parcel has a face that the class's label fits.
  claim every size: Dimensions {
    if result is :class(row) and measured.allows(size) {
      has_face(size, classes[row].min_longest else 0, classes[row].min_middle else 0)
    }
  }

  // Whatever its true size and weight within the bounds, the parcel fits, and no cheaper class
  // would take it, nor an earlier one at the same price.
  claim every size: Dimensions, grams: Grams {
    if result is :class(row) and is_allowed(measured, weight, size, grams) {
      row < classes.size and classes[row].takes(size, grams) and every at, other in classes {
        if other.takes(size, grams) { (classes[row].price, row) <= (other.price, at) }
      }
    }
  }

  // A parcel that some class might take isn't turned away.
  claim every size: Dimensions, grams: Grams {
    if result is :too_large | :too_heavy and is_allowed(measured, weight, size, grams) {
      every class in classes { not class.takes(size, grams) }
    }
  }

  // The weight is blamed exactly when the size would have done at 0 g, minimums aside.
  claim if result is :too_large | :too_heavy {
    (result is :too_heavy) == any class in classes { class.has_room_for(measured.smallest()) }
  }

  // Minimums are blamed exactly when no class takes the lower bounds, but one would without them.
  claim (result is :too_small(_) | :may_be_too_small(_))
    == (cheapest(classes, measured.smallest(), weight.low) is none and any class in classes {
      class.takes_but_for_minimums(measured.smallest(), weight.low)
    })

  // The cheapest of those is named, and it's certain exactly if the upper bounds are too small too.
  claim if result is :too_small(row) | :may_be_too_small(row) {
    row < classes.size
      and classes[row].takes_but_for_minimums(measured.smallest(), weight.low)
      and (every at, other in classes {
        if other.takes_but_for_minimums(measured.smallest(), weight.low) {
          (classes[row].price, row) <= (other.price, at)
        }
      })
      and (result is :too_small(_))
        == (measured.largest() is some(largest) and not classes[row].meets_minimums(largest))
  }

  // A parcel isn't called too small for a class that might take it.
  claim every size: Dimensions {
    if result is :too_small(row) and measured.allows(size) { not classes[row].takes_size(size) }
  }

  claim if result is :may_be_too_large(row) | :may_be_too_heavy(row) {
    row < classes.size
      and (result is :may_be_too_heavy(_))
        == (measured.largest() is some(largest) and classes[row].takes(largest, 0))
  }

  prove every class: Class, small: Dimensions, large: Dimensions {
    if is_no_larger(small, large) and class.has_room_for(large) { class.has_room_for(small) }
  } by {
    has_room_for_smaller(class, small, large)
  }

  low = cheapest(classes, measured.smallest(), weight.low)
    else return why_none_takes(classes, measured, weight.low)

  largest = measured.largest() else return :may_be_too_large(low)
  high = cheapest(classes, largest, weight.high) else {
    return if classes[low].takes_size(largest) {
      :may_be_too_heavy(low)
    } else {
      :may_be_too_large(low)
    }
  }

  if low != high { return :between(low, high) }

  // The lower bounds may be too small for a cheaper class, and the upper ones too large or too
  // heavy for it, though it takes something between them.
  best = cheapest_possible(classes, measured, weight.low)
  if best is some(other) and other != low { :between(low, other) } else { :class(low) }
}
