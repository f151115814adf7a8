import random
import ./price_file { parse }
import ./size { any_weight }

const heading = "class,price,longest,middle,shortest,total\n"

// The rows aren't in order of price.
fn sample() -> List<Class> {
  parse("{heading}Large,9.50,,,,1000\nFlat,2,340,250,30,\nSmall, 4.20,,,,600\n").classes
}

fn between(low: [Size; 3], high: [Size; 3]) -> Measurement {
  Measurement {
    length: Bounds { low: low[0], high: high[0] },
    width: Bounds { low: low[1], high: high[1] },
    height: Bounds { low: low[2], high: high[2] },
  }
}

test "both bounds in one class give the cheapest that fits" {
  expect classify(sample(), between([290, 190, 20], [300, 200, 30]), any_weight) == :class(1)
  expect classify(sample(), between([290, 190, 90], [300, 200, 100]), any_weight) == :class(2)
  expect classify(sample(), between([301, 200, 100], [310, 210, 110]), any_weight) == :class(0)
}

test "a parcel may stand on any side" {
  expect classify(sample(), between([240, 20, 330], [250, 30, 340]), any_weight) == :class(1)
  expect classify(sample(), between([251, 20, 330], [260, 30, 340]), any_weight) == :class(0)
}

test "each column limits its own side, up to and including its number" {
  class = parse("{heading}A,1,400,300,200,850\n").classes[0]
  for (length, width, height) in [(400, 300, 150), (200, 400, 250), (300, 200, 350)] {
    expect class.takes_size(Dimensions { length, width, height })
  }

  for (length, width, height) in [(401, 9, 9), (9, 301, 301), (201, 201, 201), (400, 300, 151)] {
    expect not class.takes_size(Dimensions { length, width, height })
  }
}

test "girth is the longest side and twice each of the others, whichever way it stands" {
  class = parse("girth,{heading}1400,A,1,,,,\n").classes[0]
  for (length, width, height) in [(400, 300, 200), (300, 200, 400), (1000, 100, 100)] {
    expect class.takes_size(Dimensions { length, width, height })
    expect not class.takes_size(Dimensions { length, width, height: height + 1 })
  }
}

test "bounds on both sides of a limit give no class" {
  expect classify(sample(), between([300, 200, 100], [301, 200, 100]), any_weight) == :between(2, 0)
  expect classify(sample(), between([500, 300, 200], [501, 300, 200]), any_weight)
    == :may_be_too_large(0)
  expect classify(sample(), between([501, 300, 200], [510, 310, 210]), any_weight) == :too_large
}

test "a missing upper bound gives no class" {
  tiny = between([50, 50, 10], [55, 55, 15])
  open = Measurement { ..tiny, height: Bounds { low: 10, high: none } }
  expect classify(sample(), open, any_weight) == :may_be_too_large(1)
}

test "of two classes at one price, the first is given" {
  classes = parse("{heading}A,5,,,,600\nB,5,,,,900\n").classes
  expect classify(classes, between([50, 50, 10], [55, 55, 15]), any_weight) == :class(0)
}

fn by_weight(rows: Str) -> List<Class> {
  parse("class,price,longest,middle,shortest,total,weight,divisor\n{rows}").classes
}

fn weighing(low: Size, high: Size?) -> Bounds { Bounds { low, high } }

test "a class needs both bounds on the weight inside it" {
  classes = by_weight("Small,4,600,,,,2000,\nLarge,9,,,,,25000,\n")
  box = between([290, 190, 90], [300, 200, 100])
  expect classify(classes, box, weighing(1990, 2000)) == :class(0)
  expect classify(classes, box, weighing(2000, 2010)) == :between(0, 1)
  expect classify(classes, box, weighing(2010, 2020)) == :class(1)
  expect classify(classes, box, weighing(25_000, 25_010)) == :may_be_too_heavy(1)
  expect classify(classes, box, weighing(25_010, 25_020)) == :too_heavy
  expect classify(classes, box, any_weight) == :may_be_too_heavy(0)
}

test "a weight with no upper bound fits just the rows with no weight limit" {
  classes = by_weight("Small,4,600,,,,1000000,\nFreight,40,,,,,,\n")
  weight = each(any_weight, weighing(30_000, none))
  expect classify(classes, between([590, 90, 90], [600, 99, 99]), weight) == :between(0, 1)
  expect classify(classes, between([601, 90, 90], [610, 99, 99]), weight) == :class(1)
}

test "the weight is blamed only if the size would do at 0 g" {
  classes = by_weight("Small,4,600,,,,2000,\n")
  edge = between([595, 90, 90], [605, 99, 99])
  expect classify(classes, edge, weighing(2000, 2010)) == :may_be_too_large(0)
  expect classify(classes, edge, weighing(2010, 2020)) == :too_heavy
  expect classify(classes, between([601, 90, 90], [610, 99, 99]), weighing(2010, 2020))
    == :too_large

  open = Measurement { ..edge, length: Bounds { low: 100, high: none } }
  expect classify(classes, open, any_weight) == :may_be_too_large(0)
}

test "the volumetric weight isn't rounded, and makes a parcel too large" {
  classes = by_weight("A,4,,,,,200,5000\n")
  expect classify(classes, between([99, 99, 99], [100, 100, 100]), weighing(10, 20)) == :class(0)

  // 101 x 9,901 is 1,000,001.
  expect classify(classes, between([9901, 101, 1], [9901, 101, 1]), weighing(10, 20)) == :too_large
}

test "the largest limits don't overflow" {
  most = 1 << 56
  classes = by_weight("A,4,,,,,{most},{most}\n")
  expect classes[0].takes_size(Dimensions { length: 10_000_000_000, width: 768, height: 768 })
}

fn with_minimums(rows: Str) -> List<Class> {
  parse("class,price,longest,middle,shortest,total,weight,min_longest,min_middle\n{rows}").classes
}

test "each minimum holds for its own side, from its number up, whichever way it stands" {
  class = with_minimums("A,1,,,,,,140,90\n")[0]
  for (length, width, height) in [(140, 90, 1), (90, 1, 140), (140, 1, 90)] {
    expect class.takes_size(Dimensions { length, width, height })
  }

  for (length, width, height) in [(139, 139, 139), (900, 89, 89), (89, 89, 900)] {
    expect not class.takes_size(Dimensions { length, width, height })
  }
}

test "a parcel is too small only if all its upper bounds are there, and under a minimum" {
  classes = with_minimums("Dear,9,,,,,,150,110\nA,2,,,,,,140,90\nSame price,2,,,,,,140,90\n")
  short = between([130, 80, 10], [139, 95, 15])
  expect classify(classes, short, any_weight) == :too_small(1)
  expect classify(classes, between([130, 80, 10], [145, 89, 15]), any_weight) == :too_small(1)
  expect classify(classes, between([130, 80, 10], [140, 90, 15]), any_weight)
    == :may_be_too_small(1)

  open = Measurement { ..short, height: Bounds { low: 10, high: none } }
  expect classify(classes, open, any_weight) == :may_be_too_small(1)
}

test "minimums play no part in the choice between too large and too heavy" {
  classes = with_minimums("A,2,600,,,,2000,140,90\n")
  ring_box = between([58, 37, 11], [67, 47, 17])
  expect classify(classes, ring_box, weighing(2000, 2010)) == :too_small(0)
  expect classify(classes, ring_box, weighing(2010, 2020)) == :too_heavy
  expect classify(classes, between([601, 37, 11], [610, 47, 17]), weighing(10, 20)) == :too_large
}

test "a class is withheld only if a cheaper one takes something between the bounds" {
  classes = with_minimums("Small,4,600,,,,,,\nLetter,2,340,250,30,280,500,140,90\n")
  light = weighing(10, 20)
  expect classify(classes, between([137, 109, 27], [147, 121, 33]), light) == :between(0, 1)
  expect classify(classes, between([109, 27, 137], [121, 33, 147]), light) == :between(0, 1)

  // Once it's long enough for a Letter, its total is 280, and then 281.
  expect classify(classes, between([137, 113, 27], [147, 121, 33]), light) == :between(0, 1)
  expect classify(classes, between([137, 114, 27], [147, 121, 33]), light) == :class(0)

  flat = between([137, 109, 11], [147, 115, 17])
  expect classify(classes, flat, weighing(500, 510)) == :between(0, 1)
  expect classify(classes, flat, any_weight) == :between(0, 1)
  expect classify(classes, flat, weighing(510, 520)) == :class(0)
}

test "the largest minimums don't overflow" {
  most = 1 << 56
  classes = parse(
    "weight,divisor,min_longest,min_middle,{heading}{most},{most},{most},{most},A,1,,,,\n,,,,B,2,,,,\n"
  ).classes
  expect classify(classes, between([700, 700, 700], [768, 768, 768]), weighing(10, 20)) == :class(1)
}

// A plain model of the rules for a class, which tries every size and weight within the bounds. It
// shares no helper with the code.
fn plainly_takes(class: Class, sides: [Int], grams: Int, has_minimums: Bool) -> Bool {
  [c, b, a] = sides.sorted() else panic("a parcel has three sides")
  limits = [
    (a, class.longest),
    (b, class.middle),
    (c, class.shortest),
    (a + b + c, class.total),
    (a + 2 * b + 2 * c, class.girth),
    (grams, class.weight),
    (if class.divisor is some(divisor) { (a * b * c).ceil_div(divisor) } else { 0 }, class.weight),
  ]
  limits.all(((value, limit)) => value <= (limit else value))
    and not (has_minimums and is_plainly_too_small(class, sides))
}

fn is_plainly_too_small(class: Class, sides: [Int]) -> Bool {
  sides.count(side => side >= (class.min_longest else 0)) < 1
    or sides.count(side => side >= (class.min_middle else 0)) < 2
}

fn plain_row(classes: [Class], sides: [Int], grams: Int, has_minimums: Bool = true) -> Size? {
  var rows = List<Size>()
  for row, class in classes {
    if plainly_takes(class, sides, grams, has_minimums) { rows.push(row) }
  }

  rows.sorted_by(row => classes[row].price).first()
}

fn plain_verdict(classes: [Class], sides: [Bounds], weight: Bounds) -> Verdict {
  lows: List<Int> = sides.map(side => Int(side.low))
  highs: List<Int> = sides.filter_map(side => side.high).map(high => Int(high))
  low = plain_row(classes, lows, weight.low) else {
    row = plain_row(classes, lows, weight.low, has_minimums: false) else {
      is_too_large = plain_row(classes, lows, 0, has_minimums: false) is none
      return if is_too_large { :too_large } else { :too_heavy }
    }

    is_sure = highs.size == 3 and is_plainly_too_small(classes[row], highs)
    return if is_sure { :too_small(row) } else { :may_be_too_small(row) }
  }

  if highs.size < 3 { return :may_be_too_large(low) }
  heaviest = weight.high else 9  // That's over every limit that random_class gives.
  high = plain_row(classes, highs, heaviest) else {
    is_size_fine = plainly_takes(classes[low], highs, 0, true)
    return if is_size_fine { :may_be_too_heavy(low) } else { :may_be_too_large(low) }
  }

  if high != low { return :between(low, high) }

  var rows = List<Size>()
  for length in lows[0]..=highs[0] {
    for width in lows[1]..=highs[1] {
      for height in lows[2]..=highs[2] {
        for grams in weight.low..=heaviest {
          rows.push(plain_row(classes, [length, width, height], grams) else panic("it fits `low`"))
        }
      }
    }
  }

  other = rows.filter(row => row != low).sorted_by(row => (classes[row].price, row)).first()
  if other is some(row) { :between(low, row) } else { :class(low) }
}

fn random_class(edit rng: random.Rng) -> Class {
  prices: [Price; 3] = [1, 2, 3]
  weight = maybe_below(edit rng, 9)
  divisor = if weight is none { none } else { maybe_below(edit rng, 40) }
  Class {
    name: "A",
    price: rng.choice(prices) else panic("there are three"),
    longest: maybe_below(edit rng, 10),
    middle: maybe_below(edit rng, 8),
    shortest: maybe_below(edit rng, 6),
    total: maybe_below(edit rng, 24),
    weight,
    divisor: divisor.map(number => Divisor(number + 1)),
    girth: maybe_below(edit rng, 36),
    min_longest: maybe_below(edit rng, 10),
    min_middle: maybe_below(edit rng, 8),
  }
}

fn maybe_below(edit rng: random.Rng, end: Size) -> Size? {
  if rng.below(3) == 0 { rng.below(end) } else { none }
}

fn random_bounds(edit rng: random.Rng) -> Bounds {
  low = rng.below(6)
  Bounds { low, high: if rng.below(12) == 0 { none } else { low + rng.below(4) } }
}

test "each verdict on a random table is the plain model's" {
  var rng = random.new(1), withheld = 0
  for _ in 0..40_000 {
    classes = List.filled_by(1 + rng.below(5), _ => random_class(edit rng))
    sides = List.filled_by(3, _ => random_bounds(edit rng))
    weight = random_bounds(edit rng)
    measured = Measurement { length: sides[0], width: sides[1], height: sides[2] }
    verdict = classify(classes, measured, weight)
    expect verdict == plain_verdict(classes, sides, weight)
    if verdict is :between(low, _)
        and measured.largest() is some(largest)
        and cheapest(classes, largest, weight.high) == low {
      withheld += 1
    }
  }

  // Enough of them have both bounds in one class, and a cheaper one between.
  expect withheld >= 100
}
