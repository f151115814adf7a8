import random

const heading = "class,price,longest,middle,shortest,total\n"

test "a minimum is refused by name only if it's above its own side's limit" {
  first_line = "class,price,longest,middle,shortest,total,weight,min_longest,min_middle\n"
  expect parse(
    "{first_line}A,1,340,250,,,,340,250\nB,1,,90,,,,900,\nC,1,,,,,,50,900\n"
  ).classes.size == 3
  expect parse("{first_line}A,1,,,,,,,\nB,1,340,250,,,,341,250\n") fails InvalidTable {
    message: "class B: min_longest can't be above longest",
  }

  expect parse("{first_line}A,1,340,250,,,,340,251\n") fails InvalidTable {
    message: "class A: min_middle can't be above middle",
  }
}

test "a divisor under 1, or with no weight in its row, is refused by name" {
  text = each(
    "weight,divisor,{heading}2000,0,A,1,,,,\n",
    "weight,divisor,{heading}2000,-5,A,1,,,,\n",
    "weight,divisor,{heading}2000,5000,A,1,,,,\n,5000,B,2,,,,\n",
    "divisor,{heading}5000,A,1,,,,\n",
  )
  _ = parse(text) catch e {
    expect e.message.contains("divisor")
    return
  }

  panic("it was accepted")
}

test "of mistakes in several rows, the order of limits is named first, and a minimum last" {
  rows = "min_longest,divisor,{heading}9,,A,1,5,,,\n,5000,B,1,,,,\n"
  expect parse(rows) fails InvalidTable { message: "class B: a divisor needs a weight in its row" }
  expect parse("{rows},,C,1,5,9,,\n") fails InvalidTable {
    message: "class C: the limits have to go down from longest to shortest",
  }
}

test "a table is by weight exactly when it has that column, even a blank one" {
  expect parse(" weight ,{heading},A,1,,,,\n").is_by_weight
  expect parse("\u{feff}weight,{heading}0,A,1,,,,\n").is_by_weight
  expect not parse("divisor,girth,{heading},900,weight,1,,,,\n").is_by_weight
}

test "a table with a mistake is refused" {
  text = each(
    "",
    heading,
    "class,price,longest,middle,shortest,totl\nA,1,,,,600\n",
    "{heading}A,1,200,300,,\n",
    "{heading}A,1,200,,300,\n",
    "{heading}A,-1,,,,600\n",
    "{heading}A,1.005,,,,600\n",
    "{heading}A,1,,,,-600\n",
    "{heading}A,1,,,,60cm\n",
    "{heading},1,,,,600\n",
    "{heading}A,1\n",
    "class,price,longest,middle,shortest,girth\nA,1,,,,600\n",
    "girth,{heading}-1,A,1,,,,\n",
    "weight,{heading}2kg,A,1,,,,\n",
    "weight,{heading}-1,A,1,,,,\n",
    "weight,divisor,{heading}2000,0.5,A,1,,,,\n",
    "girth,girth,{heading}900,800,A,1,,,,\n",
    "min_longest,{heading}-1,A,1,,,,\n",
    "min_middle,{heading}9.5,A,1,,,,\n",
    "min_shortest,{heading}5,A,1,,,,\n",
  )
  expect parse(text) fails InvalidTable { .. }
}

// A column's heading, and its cells in two rows.
type Column = (Text, Text, Text)

fn table_of(columns: [Column]) -> Text {
  headings = columns.map(column => column.0).join(",")
  first = columns.map(column => column.1).join(",")
  second = columns.map(column => column.2).join(",")
  "{headings}\n{first}\n{second}\n"
}

test "a table is read, in any order, exactly when nothing in it would be passed over" {
  six: List<Column> = [
    ("class", "A", "B"),
    ("price", "1", "2"),
    ("longest", "400", ""),
    (" middle ", "300", ""),
    ("shortest", "200", ""),
    ("total", "", "900"),
  ]
  name = each("", " ", "girht", " max weight", "Total", "total", "class")
  cells = each(("", ""), (" ", ""), ("500", ""), ("", "0"))
  var columns = six + [(name, cells.0, cells.1)], rng = random.new(each(0..12))
  columns.grow_by(rng.below(3), ("", "", ""))
  rng.shuffle(edit columns)

  is_blank = name.is_blank() and cells.0.is_blank() and cells.1.is_blank()
  tariff = parse(table_of(columns)) catch e {
    expect not is_blank and e.message.contains(name.trim())
    return
  }

  expect is_blank and tariff == parse(table_of(six))
}

// Unicode's white space, and then what only looks like it.
const white_space = " \t\n\r\u{b}\u{c}\u{85}\u{a0}\u{1680}\u{2003}\u{2028}\u{2029}\u{202f}\u{3000}"
const invisible = "\u{0}\u{1f}\u{ad}\u{200b}\u{200e}\u{2060}\u{feff}"

fn random_padding(edit rng: random.Rng, chars: [Char]) -> Text {
  var padding = ""
  while rng.chance(0.2) {
    padding.push_char(rng.choice(chars) else panic("there are choices"))
  }

  padding
}

test "whatever is around its heading, each column is applied, and only a stray mark is refused" {
  columns: List<Column> = [
    ("class", "A", "B"),
    ("price", "1", "2"),
    ("longest", "400", ""),
    ("middle", "300", ""),
    ("shortest", "200", ""),
    ("total", "800", ""),
    ("weight", "500", ""),
    ("divisor", "5000", ""),
    ("girth", "1200", ""),
    ("min_longest", "140", ""),
    ("min_middle", "90", ""),
    ("", "", ""),
    ("", "", ""),
  ]
  full = Class {
    name: "A",
    price: 1,
    longest: 400,
    middle: 300,
    shortest: 200,
    total: 800,
    weight: 500,
    divisor: 5000,
    girth: 1200,
    min_longest: 140,
    min_middle: 90,
  }

  var rng = random.new(1)
  for _ in 0..2000 {
    chars = if rng.chance(0.5) {
      white_space.char_list()
    } else {
      (white_space + invisible).char_list()
    }

    var padded = List<Column>()
    for (name, first, second) in columns {
      (before, after) = (random_padding(edit rng, chars), random_padding(edit rng, chars))
      padded.push(("\"{before}{name}{after}\"", first, second))
    }

    rng.shuffle(edit padded)
    text = table_of(padded)
    tariff = parse(text) catch _ {
      expect invisible.char_list().any(mark => text.contains("{mark}"))
      continue
    }

    expect tariff == Tariff { classes: [full, Class { name: "B", price: 2 }], is_by_weight: true }
  }
}
