// Reads a price table from its text, which README.md describes.
import csv
import unicode
import ./prices { Class, is_within }

const optional_columns: [Str] = ["weight", "divisor", "girth", "min_longest", "min_middle"]

// Parcels are weighed if the table has a weight column, whatever is in it.
pub data Tariff { classes: List<Class>, is_by_weight: Bool }

pub data InvalidTable { message: Text }

// What each row is checked for. The whole table gets one check before it gets the next.
type RowCheck = ranked_limits | divisor | minimums

// Sides are ranked before they're compared, so limits in another order are a mistake in the table.
fn has_ranked_limits(class: Class) -> Bool {
  [class.shortest, class.middle, class.longest].filter_map(limit => limit).is_sorted()
}

fn mistake_in(class: Class, check: RowCheck) -> Str? {
  match check {
    :ranked_limits if not has_ranked_limits(class) =>
      "the limits have to go down from longest to shortest"
    :divisor if class.divisor is not none and class.weight is none =>
      "a divisor needs a weight in its row"
    :minimums if not is_within(class.min_longest else 0, class.longest) =>
      "min_longest can't be above longest"
    :minimums if not is_within(class.min_middle else 0, class.middle) =>
      "min_middle can't be above middle"
    else => none
  }
}

// Returns the table with no white space at either end of a heading.
fn with_trimmed_headings(text: Str) -> Text {
  var reader = csv.reader(text, ','), changes = List<csv.Change>()
  if reader.next() {
    for column, heading in reader.row {
      changes.push(:set(reader.row_number, column, unicode.trim(heading)))
    }
  }

  csv.with_changes(text, csv.Writer.for_programs(','), changes)
}

// Describes each column that no field would read, unless it's all blank, as spreadsheets leave
// them.
fn extra_columns(rows: [List<Text>]) -> List<Text> {
  headings = rows.first() else return []
  var unused = csv.column_names<Class>(), extra = List<Text>()
  for column, heading in headings {
    if unused.find_where(name => name == heading) is some(at) {
      _ = unused.remove(at)
    } else if not heading.is_empty() {
      extra.push("the column \"{heading}\"")
    } else if rows.any(row => row.get(column) is some(value) and not value.is_blank()) {
      extra.push("cells with no heading in column {column + 1}")
    }
  }

  extra
}

// Every column but the optional ones has to be there, and no other, so that a misspelled heading
// can't lift a limit.
pub fn parse(saved: Str) -> Tariff {
  // The check for extra columns and the decoder have to see the same headings, or a column could
  // be accepted and then not applied.
  text = with_trimmed_headings(saved) catch e { fail InvalidTable { message: "{e}" } }
  rows = csv.rows(text, ',') catch e { fail InvalidTable { message: "{e}" } }
  extra = extra_columns(rows)
  if not extra.is_empty() {
    needed = csv.column_names<Class>().filter(name => not optional_columns.has(name)).join(",")
    fail InvalidTable {
      message: "didn't expect {extra.join(" or ")}; a table has one each of {needed}, "
        + "and may have {optional_columns.join(",")}",
    }
  }

  options = csv.RecordOptions { allow_missing: optional_columns, trim_cells: true }
  classes = csv.decode<Class>(text, ',', options) catch e { fail InvalidTable { message: "{e}" } }

  if classes.is_empty() { fail InvalidTable { message: "there are no classes" } }
  for check in RowCheck.all {
    for class in classes {
      if mistake_in(class, check) is some(mistake) {
        fail InvalidTable { message: "class {class.name}: {mistake}" }
      }
    }
  }

  Tariff { classes, is_by_weight: rows[0].has("weight") }
}
