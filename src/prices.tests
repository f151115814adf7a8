import random
import ./size { Bounds }

const heading = "class,price,longest,middle,shortest,total\n"

// The rows aren't in order of price.
fn sample() -> List<Class> {
  parse("{heading}Large,9.50,,,,1000\nFlat,2,340,250,30,\nSmall, 4.20,,,,600\n")
}

fn between(low: [Size; 3], high: [Size; 3]) -> Measurement {
  Measurement {
    length: Bounds { low: low[0], high: high[0] },
    width: Bounds { low: low[1], high: high[1] },
    height: Bounds { low: low[2], high: high[2] },
  }
}

test "both bounds in one class give the cheapest that fits" {
  expect classify(sample(), between([290, 190, 20], [300, 200, 30])) == :class(1)
  expect classify(sample(), between([290, 190, 90], [300, 200, 100])) == :class(2)
  expect classify(sample(), between([301, 200, 100], [310, 210, 110])) == :class(0)
}

test "a parcel may stand on any side" {
  expect classify(sample(), between([240, 20, 330], [250, 30, 340])) == :class(1)
  expect classify(sample(), between([251, 20, 330], [260, 30, 340])) == :class(0)
}

test "each column limits its own side, up to and including its number" {
  class = parse("{heading}A,1,400,300,200,850\n")[0]
  for (length, width, height) in [(400, 300, 150), (200, 400, 250), (300, 200, 350)] {
    expect class.takes(Dimensions { length, width, height })
  }

  for (length, width, height) in [(401, 9, 9), (9, 301, 301), (201, 201, 201), (400, 300, 151)] {
    expect not class.takes(Dimensions { length, width, height })
  }
}

test "girth is the longest side and twice each of the others, whichever way it stands" {
  class = parse("girth,{heading}1400,A,1,,,,\n")[0]
  for (length, width, height) in [(400, 300, 200), (300, 200, 400), (1000, 100, 100)] {
    expect class.takes(Dimensions { length, width, height })
    expect not class.takes(Dimensions { length, width, height: height + 1 })
  }
}

test "bounds on both sides of a limit give no class" {
  expect classify(sample(), between([300, 200, 100], [301, 200, 100])) == :between(2, 0)
  expect classify(sample(), between([500, 300, 200], [501, 300, 200])) == :at_least(0)
  expect classify(sample(), between([501, 300, 200], [510, 310, 210])) == :too_large
}

test "a missing upper bound gives no class" {
  tiny = between([50, 50, 10], [55, 55, 15])
  open = Measurement { ..tiny, height: Bounds { low: 10, high: none } }
  expect classify(sample(), open) == :at_least(1)
}

test "of two classes at one price, the first is given" {
  classes = parse("{heading}A,5,,,,600\nB,5,,,,900\n")
  expect classify(classes, between([50, 50, 10], [55, 55, 15])) == :class(0)
}

test "a table with a mistake is refused" {
  text = each(
    "",
    heading,
    "class,price,longest,middle,shortest,totl\nA,1,,,,600\n",
    "{heading}A,1,200,300,,\n",
    "{heading}A,1,200,,300,\n",
    "{heading}A,-1,,,,600\n",
    "{heading}A,1.005,,,,600\n",
    "{heading}A,1,,,,-600\n",
    "{heading}A,1,,,,60cm\n",
    "{heading},1,,,,600\n",
    "{heading}A,1\n",
    "class,price,longest,middle,shortest,girth\nA,1,,,,600\n",
    "girth,{heading}-1,A,1,,,,\n",
    "girth,girth,{heading}900,800,A,1,,,,\n",
  )
  expect parse(text) fails InvalidTable { .. }
}

// A column's heading, and its cells in two rows.
type Column = (Text, Text, Text)

fn table_of(columns: [Column]) -> Text {
  headings = columns.map(column => column.0).join(",")
  first = columns.map(column => column.1).join(",")
  second = columns.map(column => column.2).join(",")
  "{headings}\n{first}\n{second}\n"
}

test "a table is read, in any order, exactly when nothing in it would be passed over" {
  six: List<Column> = [
    ("class", "A", "B"),
    ("price", "1", "2"),
    ("longest", "400", ""),
    (" middle ", "300", ""),
    ("shortest", "200", ""),
    ("total", "", "900"),
  ]
  name = each("", " ", "girht", " max weight", "Total", "total", "class")
  cells = each(("", ""), (" ", ""), ("500", ""), ("", "0"))
  var columns = six + [(name, cells.0, cells.1)], rng = random.new(each(0..12))
  columns.grow_by(rng.below(3), ("", "", ""))
  rng.shuffle(edit columns)

  is_blank = name.is_blank() and cells.0.is_blank() and cells.1.is_blank()
  classes = parse(table_of(columns)) catch e {
    expect not is_blank and e.message.contains(name.trim())
    return
  }

  expect is_blank and classes == parse(table_of(six))
}
