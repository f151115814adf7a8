// The operator's price table, and the class that it gives a measured parcel.
import csv
import ./size { Dimensions, Measurement, Millimeters }

pub type Money = Decimal(2)
pub type Price = Money where it >= 0, "can't be negative"
pub type Name = Text where not it.is_empty(), "can't be blank"

// One row of the table. A limit that's none doesn't apply.
pub data Class {
  name: Name,
  price: Price,
  longest: Millimeters? = none,
  middle: Millimeters? = none,
  shortest: Millimeters? = none,
  total: Millimeters? = none,
  girth: Millimeters? = none,
}

Class is csv.Csv { name as "class" }

const optional_columns: [Str] = ["girth"]

fn is_within(value: Int, limit: Millimeters?) -> Bool { limit is not some(most) or value <= most }

// Whether a, b and c are the three sides, in any order.
spec fn are_sides_of(size: Dimensions, a: Int, b: Int, c: Int) -> Bool {
  (l, w, h) = (size.length, size.width, size.height)
  (a == l and b == w and c == h)
    or (a == l and b == h and c == w)
    or (a == w and b == l and c == h)
    or (a == w and b == h and c == l)
    or (a == h and b == l and c == w)
    or (a == h and b == w and c == l)
}

// A parcel can be turned any way up, so its sides are compared by rank.
pub fn Class.takes(self, size: Dimensions) -> Bool {
  // Limits are inclusive, and a blank one doesn't apply. This shares no helper with the code.
  claim every a: Millimeters, b: Millimeters, c: Millimeters {
    if are_sides_of(size, a, b, c) and a >= b >= c {
      result
        == (a <= (@longest else a)
          and b <= (@middle else b)
          and c <= (@shortest else c)
          and (if @total is some(most) { a + b + c <= most })
          and (if @girth is some(most) { a + 2 * b + 2 * c <= most }))
    }
  }

  // A parcel isn't refused if there's some way to put it in a box of the row's three limits.
  claim every a: Millimeters, b: Millimeters, c: Millimeters {
    if are_sides_of(size, a, b, c)
        and @total is none
        and @girth is none
        and (@longest, @middle, @shortest) is (some(long), some(middle), some(short))
        and long >= middle >= short
        and a <= long
        and b <= middle
        and c <= short {
      result
    }
  }

  is_within(size.longest(), @longest)
    and is_within(size.middle(), @middle)
    and is_within(size.shortest(), @shortest)
    and is_within(size.total(), @total)
    and is_within(size.girth(), @girth)
}

// Returns the row of the cheapest class that takes this size, and of several, the first.
fn cheapest(classes: [Class], size: Dimensions) -> Size? {
  claim if result is none {
    every class in classes { not class.takes(size) }
  }

  claim if result is some(best) {
    best < classes.size and classes[best].takes(size) and every row, class in classes {
      if class.takes(size) { (classes[best].price, best) <= (class.price, row) }
    }
  }

  var found: Size? = none
  for row, class in classes {
    if class.takes(size) and (found is not some(best) or class.price < classes[best].price) {
      found = row
    }
  }

  found
}

// Each number is a row of the table.
pub type Verdict =
  | class(Size)
  | between(smallest: Size, largest: Size)
  | at_least(Size)  // The upper bounds are missing, or no class takes them.
  | too_large

pub fn classify(classes: [Class], measured: Measurement) -> Verdict {
  // A class is assigned exactly when both bounds fall inside it.
  claim every row: Size {
    (result == :class(row))
      == (measured.largest() is some(largest)
        and cheapest(classes, measured.smallest()) == row
        and cheapest(classes, largest) == row)
  }

  // Whatever its true size within the bounds, the parcel fits, and no cheaper class would take it.
  claim every size: Dimensions {
    if result is :class(row) and measured.allows(size) {
      row < classes.size and classes[row].takes(size) and every other in classes {
        if other.takes(size) { classes[row].price <= other.price }
      }
    }
  }

  // A parcel that some class might take isn't turned away.
  claim every size: Dimensions {
    if result is :too_large and measured.allows(size) {
      every class in classes { not class.takes(size) }
    }
  }

  low = cheapest(classes, measured.smallest()) else return :too_large
  largest = measured.largest() else return :at_least(low)
  high = cheapest(classes, largest) else return :at_least(low)
  if low == high { :class(low) } else { :between(low, high) }
}

pub data InvalidTable { message: Text }

// Sides are ranked before they're compared, so limits in another order are a mistake in the table.
fn Class.has_ranked_limits(self) -> Bool {
  [@shortest, @middle, @longest].filter_map(limit => limit).is_sorted()
}

// Describes each column that no field would read, unless it's all blank, as spreadsheets leave
// them.
fn extra_columns(rows: [List<Text>]) -> List<Text> {
  headings = rows.first() else return []
  var unused = csv.column_names<Class>(), extra = List<Text>()
  for column, cell in headings {
    heading = cell.trim()
    if unused.find_where(name => name == heading) is some(at) {
      _ = unused.remove(at)
    } else if not heading.is_empty() {
      extra.push("the column \"{heading}\"")
    } else if rows.any(row => row.get(column) is some(value) and not value.is_blank()) {
      extra.push("cells with no heading in column {column + 1}")
    }
  }

  extra
}

// Every column but the optional ones has to be there, and no other, so that a misspelled heading
// can't lift a limit.
pub fn parse(text: Str) -> List<Class> {
  rows = csv.rows(text, ',') catch e { fail InvalidTable { message: "{e}" } }
  extra = extra_columns(rows)
  if not extra.is_empty() {
    needed = csv.column_names<Class>().filter(name => not optional_columns.has(name)).join(",")
    fail InvalidTable {
      message: "didn't expect {extra.join(" or ")}; a table has one each of {needed}, "
        + "and may have {optional_columns.join(",")}",
    }
  }

  options = csv.RecordOptions { allow_missing: optional_columns, trim_cells: true }
  classes = csv.decode<Class>(text, ',', options) catch e { fail InvalidTable { message: "{e}" } }

  if classes.is_empty() { fail InvalidTable { message: "there are no classes" } }
  if classes.first_where(class => not class.has_ranked_limits()) is some(class) {
    fail InvalidTable {
      message: "class {class.name}: the limits have to go down from longest to shortest",
    }
  }

  classes
}
