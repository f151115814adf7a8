// These tests run the real main on a simulated machine. A table that only one of them uses is
// written in that test.
import server/scenarios { CommandResult, run_command, write_file }

const heading = "class,price,longest,middle,shortest,total\n"

const two_sizes = "{heading}Small,4.20,,,,300\nLarge,9,,,,500\n"

const market = "{heading}Flat,2.10,340,250,30,\nSize 60,7.50,,,,600\nSize 80,8.50,,,,800\n"
  + "Size 100,10.50,,,,1000\nSize 120,12.00,,,,1200\nSize 160,17.00,1000,,,1600\n"

const carrier = "class,price,longest,middle,shortest,total,weight,divisor,girth\n"
  + "Letter,2.10,340,250,30,,500,,\nSmall,4.50,600,,,,2000,,\n"
  + "Medium,7.00,1200,,,,10000,5000,\nLarge,15.00,,,,,25000,6000,2400\n"

const minimums = "class,price,longest,middle,shortest,total,min_longest,min_middle\n"
  + "Letter,2.10,340,250,30,,140,90\nSmall,4.50,600,,,,100,70\nLarge,9.00,1200,,,,150,110\n"

const carrier_minimums =
  "class,price,longest,middle,shortest,total,weight,divisor,girth,min_longest,min_middle\n"
    + "Letter,2.10,340,250,30,,500,,,140,90\nSmall,4.50,600,,,,2000,,,100,70\n"
    + "Medium,7.00,1200,,,,10000,5000,,150,110\nLarge,15.00,,,,,25000,6000,2400,150,110\n"

// Runs the command, with `prices` in prices.csv and any `scene_file` in belt.scene.
fn run(
  prices: Str,
  input: Str = "",
  arguments: Str = "--prices prices.csv",
  scene_file: Str? = none,
) -> CommandResult {
  var ran: CommandResult? = none
  scenarios.run(main, autostart: false, files: [("prices.csv", prices)], () => {
    if scene_file is some(text) { write_file("belt.scene", text) }
    ran = run_command(arguments, input: input)
  })

  ran else panic("the command was run")
}

fn printed(exit_code: u8, output: Str) -> CommandResult {
  CommandResult { exit_code, stdout: "{output}\n" }
}

fn refused_parcel(reason: Str) -> CommandResult { printed(1, "parcel 1\n  class   none: {reason}") }

fn bad_input(message: Str) -> CommandResult {
  CommandResult { exit_code: 2, stderr: "parcel-sizer: {message}\n" }
}

// ---- Sizes and classes ----

test "a parcel's bounds and class are printed" with scenarios {
  ran = run(two_sizes, arguments: "-p prices.csv belt.scene", scene_file: "box 100x80x50 turn=30\n")
  output = """
    parcel 1
      length  99 to 109 mm
      width   79 to 90 mm
      height  49 to 55 mm
      class   Small, price 4.20
    """
  expect ran == printed(0, output)
}

table without_a_class(row: Int) -> (Str, Str) {
  0    => ("box 120x100x80", "  class   none: the bounds run from Small to Large\n")
  1    => ("box 200x200x100", "  class   none: it may be too large for Large\n")
  2    => ("box 200x200x200", "  class   none: too large for every class\n")
  else => ("dead side 20-383\nbox 50x50x50", "at least 39 mm\n  without side beams 20-383\n  class   none: it may be too large for Small\n")
}

test "a parcel with no class has no price, and the exit code is 1" with scenarios {
  (text, ending) = without_a_class(each(0..4))
  ran = run(two_sizes, text)
  expect ran.exit_code == 1 and ran.stdout.ends_with(ending) and not ran.stdout.contains("price")
}

test "each parcel gets its own price, and an earlier one with no class still makes it 1"
    with scenarios {
  ran = run(two_sizes, "box 200x200x200\nbox 150x150x100\nbox 50x50x50")
  expect ran.exit_code == 1
  expect ran.stdout.lines().filter(line => line.starts_with("  class")) == [
    "  class   none: too large for every class",
    "  class   Large, price 9.00",
    "  class   Small, price 4.20",
  ]
}

test "drums are sized, and one that's taller than the side frame gets no class" with scenarios {
  scene = """
    # A hat box, and a tube that is taller than the side frame.
    drum 200x300

    drum 90x800 shift=-120  # upright
    """
  output = """
    parcel 1
      length  197 to 206 mm
      width   197 to 206 mm
      height  299 to 305 mm
      class   Size 80, price 8.50
    parcel 2
      length  88 to 96 mm
      width   85 to 95 mm
      height  at least 767 mm
      class   none: it may be too large for Size 100
    """
  expect run(market, arguments: "--prices prices.csv belt.scene", scene_file: scene)
    == printed(1, output)
}

test "of two classes at one price the earlier is given, whatever the order of the columns"
    with scenarios {
  prices = "total,price,,class,shortest,middle,longest\n900,9.00,,Large,,,\n600,5.00,,First,,,\n700,5.00,,Second,,,\n"
  scene = """
    box 200x150x100
    box 300x200x150
    """
  output = """
    parcel 1
      length  198 to 208 mm
      width   149 to 159 mm
      height  99 to 105 mm
      class   First, price 5.00
    parcel 2
      length  298 to 308 mm
      width   197 to 208 mm
      height  149 to 155 mm
      class   Second, price 5.00
    """
  expect run(prices, scene) == printed(0, output)
}

test "a girth column limits a class, and has nothing weighed" with scenarios {
  prices = "{heading.trim()},girth\nSmall,5.00,600,,,,500\nLarge,9.00,1000,,,,2000\n"
  output = """
    parcel 1
      length  398 to 409 mm
      width   297 to 310 mm
      height  199 to 205 mm
      class   Large, price 9.00
    """
  expect run(prices, "box 400x300x200\n") == printed(0, output)
}

test "volumetric weight and girth limit a class" with scenarios {
  scene = """
    gap 700
    box 650x400x300 weight=900
    box 620x320x250 weight=900
    box 700x600x500 weight=900
    box 900x700x100 weight=900
    """
  output = """
    parcel 1
      length  648 to 658 mm
      width   397 to 409 mm
      height  299 to 305 mm
      weight  900 to 910 g
      class   Large, price 15.00
    parcel 2
      length  618 to 628 mm
      width   317 to 330 mm
      height  249 to 255 mm
      weight  900 to 910 g
      class   none: the bounds run from Medium to Large
    parcel 3
      length  698 to 709 mm
      width   597 to 609 mm
      height  499 to 505 mm
      weight  900 to 910 g
      class   none: too large for every class
    parcel 4
      length  898 to 910 mm
      width   697 to 711 mm
      height  99 to 105 mm
      weight  900 to 910 g
      class   none: too large for every class
    """
  expect run(carrier, scene) == printed(1, output)
}

// ---- Minimums ----

test "a parcel that's too small for a cheap class gets a dearer one" with scenarios {
  scene = """
    box 280x210x12 turn=-8
    box 120x80x12 turn=20
    box 330x210x120 turn=27
    box 90x40x200
    """
  output = """
    parcel 1
      length  279 to 288 mm
      width   209 to 218 mm
      height  11 to 17 mm
      class   Letter, price 2.10
    parcel 2
      length  119 to 128 mm
      width   79 to 89 mm
      height  11 to 17 mm
      class   Small, price 4.50
    parcel 3
      length  329 to 338 mm
      width   209 to 219 mm
      height  119 to 125 mm
      class   Small, price 4.50
    parcel 4
      length  88 to 96 mm
      width   37 to 47 mm
      height  199 to 205 mm
      class   Small, price 4.50
    """
  expect run(minimums, scene) == printed(0, output)
}

test "a parcel that's too small for every class is told the cheapest that has room" with scenarios {
  scene = """
    box 60x40x12
    box 60x50x45 turn=15
    box 400x40x40
    box 800x80x60
    """
  output = """
    parcel 1
      length  58 to 67 mm
      width   37 to 47 mm
      height  11 to 17 mm
      class   none: too small for Letter
    parcel 2
      length  59 to 68 mm
      width   49 to 59 mm
      height  45 to 51 mm
      class   none: too small for Small
    parcel 3
      length  398 to 405 mm
      width   37 to 46 mm
      height  39 to 45 mm
      class   none: too small for Small
    parcel 4
      length  799 to 805 mm
      width   77 to 86 mm
      height  59 to 65 mm
      class   none: too small for Large
    """
  expect run(minimums, scene) == printed(1, output)
}

test "bounds on both sides of a minimum give no class" with scenarios {
  scene = """
    box 99x80x60
    box 139x110x12
    box 1400x50x50
    """
  output = """
    parcel 1
      length  97 to 108 mm
      width   77 to 90 mm
      height  59 to 65 mm
      class   none: it may be too small for Small
    parcel 2
      length  137 to 147 mm
      width   109 to 121 mm
      height  11 to 17 mm
      class   none: the bounds run from Small to Letter
    parcel 3
      length  1397 to 1404 mm
      width   49 to 60 mm
      height  49 to 55 mm
      class   none: too large for every class
    """
  expect run(minimums, scene) == printed(1, output)
}

test "a lower bound that's just at a minimum meets it" with scenarios {
  prices = "min_middle,{heading}197,Box,5.00,,,,\n"
  scene = "box 300x200x150"
  output = """
    parcel 1
      length  298 to 309 mm
      width   197 to 210 mm
      height  149 to 155 mm
      class   Box, price 5.00
    """
  expect run(prices, scene) == printed(0, output)
}

test "a lower bound that's 1 mm under a minimum doesn't meet it" with scenarios {
  prices = "min_longest,{heading}299,Box,5.00,,,,\n"
  scene = "box 300x200x150"
  output = """
    parcel 1
      length  298 to 309 mm
      width   197 to 210 mm
      height  149 to 155 mm
      class   none: it may be too small for Box
    """
  expect run(prices, scene) == printed(1, output)
}

test "a parcel is called too small for a class that would bear its weight" with scenarios {
  scene = """
    gap 700
    box 200x120x12 weight=80
    box 60x50x45 weight=300
    box 120x80x60 weight=3000
    box 120x80x60 weight=28000
    """
  output = """
    parcel 1
      length  198 to 208 mm
      width   117 to 129 mm
      height  11 to 17 mm
      weight  80 to 90 g
      class   Letter, price 2.10
    parcel 2
      length  58 to 68 mm
      width   49 to 60 mm
      height  45 to 51 mm
      weight  300 to 310 g
      class   none: too small for Small
    parcel 3
      length  118 to 129 mm
      width   77 to 91 mm
      height  59 to 65 mm
      weight  3000 to 3010 g
      class   none: too small for Medium
    parcel 4
      length  118 to 128 mm
      width   77 to 91 mm
      height  59 to 65 mm
      weight  28000 to 28010 g
      class   none: too heavy for every class
    """
  expect run(carrier_minimums, scene) == printed(1, output)
}

test "a parcel with no upper bounds is never surely too small" with scenarios {
  scene = "box 60x40x12 shift=-364"
  output = """
    parcel 1
      length  at least 58 mm
      width   at least 37 mm
      height  at least 11 mm
      class   none: it may be too small for Letter
    """
  expect run(minimums, scene) == printed(1, output)
}

test "a Letter isn't sold a dearer class that both its bounds fall in" with scenarios {
  output = """
    parcel 1
      length  138 to 149 mm
      width   109 to 123 mm
      height  29 to 35 mm
      class   none: the bounds run from Small to Letter
    """
  expect run(minimums, "box 140x110x29") == printed(1, output)
}

test "minimums change no size or weight" with scenarios {
  scene = "gap 700\nbox 60x40x12 weight=30\nbox 139x110x29 turn=20\ndead top 200\ndrum 90x300\n"
  [plain, with_minimums] = [carrier, carrier_minimums].map(prices => {
    ran = run(prices, scene)
    ran.stdout.lines().filter(line => not line.starts_with("  class")).join("\n")
  }) else panic("there are two tables")

  expect plain == with_minimums and plain.count(" g") == 3
}

// ---- Blind beams ----

test "dead beams cost a parcel its class if they leave it in doubt" with scenarios {
  expect run(two_sizes, "box 100x100x72").stdout.ends_with("Small, price 4.20\n")
  expect run(two_sizes, "dead top 217-222\ndead side 36\nbox 100x100x72").stdout.ends_with(
    "  without top beams 217-222\n  without side beam 36\n"
      + "  class   none: the bounds run from Small to Large\n"
  )
}

test "dead and dim beams are named for each frame, through a stop and in flickering light"
    with scenarios {
  scene = """
    light 2200 flicker=300
    dim side 49-50
    dead top 154-156
    box 200x150x100
    stop 5 at=100
    """
  output = """
    parcel 1
      length  198 to 215 mm
      width   143 to 163 mm
      height  97 to 107 mm
      without top beams 154-156
      without side beams 49-50
      class   Size 60, price 7.50
    """
  expect run(market, scene) == printed(0, output)
}

test "a belt that couldn't be watched isn't reported as empty" with scenarios {
  expect run(two_sizes, "") == printed(0, "no parcel was measured")

  output = """
    no parcel was measured
    warning: a parcel could have passed unseen at top beams 170-215
    """
  expect run(two_sizes, "dead top 170-215\nbox 50x50x50") == printed(1, output)
}

// ---- Loose contacts ----

test "a loose contact on an empty belt is a warning, and no parcel" with scenarios {
  output = """
    warning: top beam 192 may have a loose contact
    no parcel was measured
    """
  expect run(market, "dead top 192 at=100\nrevived top 192 at=250\n") == printed(1, output)
}

test "a parcel isn't measured with the shadow of a loose contact" with scenarios {
  (beam, end) = each(("side beam 300", 200), ("top beam 192", 350))
  name = beam.replace("beam ", "")
  expect run(market, "box 200x150x100\ndead {name} at=100\nrevived {name} at={end}\n")
    == refused_parcel("{beam} may have a loose contact")
}

test "a warning takes no number, a refused parcel takes one, and the run goes on" with scenarios {
  ran = run(
    two_sizes,
    "box 50x50x50\ndead top 9 at=150\nrevived top 9 at=200\n"
      + "box 50x50x50\ndead side 99 at=70\nrevived side 99 at=90\nbox 50x50x50",
  )
  expect ran.exit_code == 1
  expect ran.stdout.lines().filter(line => not line.ends_with(" mm")) == [
    "parcel 1",
    "  class   Small, price 4.20",
    "warning: top beam 9 may have a loose contact",
    "parcel 2",
    "  class   none: side beam 99 may have a loose contact",
    "parcel 3",
    "  class   Small, price 4.20",
  ]
}

test "each parcel is told its own lowest loose beam, and the next is priced" with scenarios {
  scene = """
    box 280x210x12
    dead top 60 at=182
    light 1500 at=188
    revived top 60 at=190
    box 280x210x12
    dead side 90 at=100
    revived side 90 at=130
    dead side 70 at=200
    revived side 70 at=230
    box 280x210x12
    """
  output = """
    parcel 1
      class   none: top beam 60 may have a loose contact
    parcel 2
      class   none: side beam 70 may have a loose contact
    parcel 3
      length  278 to 289 mm
      width   209 to 222 mm
      height  11 to 17 mm
      class   Flat, price 2.10
    """
  expect run(market, scene) == printed(1, output)
}

test "switching on a light doesn't let a loose contact through" with scenarios {
  expect run(
    market,
    "box 280x210x12\ndead side 100 at=73\nlight 1500 at=80\nrevived side 100 at=81\n",
  ) == refused_parcel("side beam 100 may have a loose contact")
  expect run(
    market,
    "box 280x210x12\ndead top 60 at=182\nlight 1500 at=188\nrevived top 60 at=190\n",
  ) == refused_parcel("top beam 60 may have a loose contact")
}

test "switching on a light doesn't make a parcel of a loose contact" with scenarios {
  scene = "dead top 40 at=102\nlight 2200 at=108\nrevived top 40 at=110"
  output = "warning: top beam 40 may have a loose contact\nno parcel was measured"
  expect run(market, scene) == printed(1, output)
}

test "a side beam that's loose just ahead of a parcel on a fast belt isn't its height"
    with scenarios {
  scene = """
    speed 1900
    box 200x150x12
    gap 105
    dead side 100 at=330
    revived side 100 at=354
    box 280x210x12 turn=90
    """
  output = """
    parcel 1
      length  193 to 221 mm
      width   149 to 179 mm
      height  11 to 22 mm
      class   Flat, price 2.10
    parcel 2
      class   none: side beam 100 may have a loose contact
    """
  expect run(market, scene) == printed(1, output)
}

test "a side beam that's loose just ahead of a glint and a parcel isn't its height" with scenarios {
  scene = """
    box 200x150x12
    gap 161
    dazzled top 192 at=344
    shaded top 192 at=361
    dead side 100 at=372
    revived side 100 at=402
    box 90x80x12
    """
  output = """
    parcel 1
      length  198 to 209 mm
      width   149 to 160 mm
      height  11 to 17 mm
      class   Letter, price 2.10
    parcel 2
      class   none: side beam 100 may have a loose contact
    """
  expect run(minimums, scene) == printed(1, output)
}

// ---- Parcels that are close together ----

const too_close = "it may be more than one parcel, so leave 60 mm between them"

test "two close parcels share a number and get no price, and the next one does" with scenarios {
  ran = run(market, "gap 50\nbox 200x150x100\nbox 200x150x100\ngap 300\nbox 330x210x120 turn=27\n")
  output = """
    parcel 1
      class   none: {too_close}
    parcel 2
      length  329 to 339 mm
      width   209 to 219 mm
      height  119 to 125 mm
      class   Size 80, price 8.50
    """
  expect ran == printed(1, output)
}

test "20 mm between two close parcels is noticed, with beams dead" with scenarios {
  expect run(market, "dead top 150-151\ngap 20\nbox 200x150x100 turn=30\nbox 200x150x100 turn=30\n")
    == refused_parcel(too_close)
}

test "one dazzled beam doesn't join two close parcels, after a flash or beside dead beams"
    with scenarios {
  trouble = each(
    "dazzled top 0-383 at=50\nshaded top 0-383 at=55\ndazzled top 160 at=197\nshaded top 160 at=215",
    "dead top 161-166 at=0\ndazzled top 160 at=199\nshaded top 160 at=217",
  )
  expect run(market, "gap 20\nbox 200x150x100\n{trouble}\nbox 200x150x100\n")
    == refused_parcel(too_close)
}

test "a neck whose beams are all dead or dazzled isn't taken for a gap" with scenarios {
  scene = """
    dead top 185-190
    dead top 194-199
    box 60x100x40
    and box 80x30x40 along=40 across=1
    and box 60x100x40 along=80
    dazzled top 191-193 at=67
    shaded top 191-193 at=73
    """
  output = """
    parcel 1
      length  138 to 158 mm
      width   97 to 117 mm
      height  39 to 45 mm
      without top beams 185-190, 194-199
      class   Size 60, price 7.50
    """
  expect run(market, scene) == printed(0, output)
}

test "a suspect beam's reason comes before that of close parcels" with scenarios {
  (frame, beam) = each(("top", 20), ("side", 300))
  expect run(
    market,
    "gap 40\nbox 200x150x100\ndead {frame} {beam} at=100\nrevived {frame} {beam} at=105\nbox 200x150x100\n",
  ) == refused_parcel("{frame} beam {beam} may have a loose contact")
}

test "close parcels that are 60 mm apart are priced, even one that darkens a single side beam"
    with scenarios {
  output = """
    parcel 1
      length  198 to 208 mm
      width   149 to 159 mm
      height  99 to 105 mm
      class   Size 60, price 7.50
    parcel 2
      length  229 to 243 mm
      width   159 to 174 mm
      height  1 to 7 mm
      class   Flat, price 2.10
    """
  expect run(market, "gap 60\nbox 200x150x100\nbox 230x160x2 turn=45\n") == printed(0, output)
}

// ---- Weighing ----

test "parcels 650 mm apart are weighed, through stops and past dead beams" with scenarios {
  scene = """
    dead top 150-151
    gap 650
    box 330x210x120 turn=27 weight=1257
    stop 5 at=900
    box 280x210x12 turn=-8 weight=499
    stop 2 at=300
    box 480x360x110 turn=12 weight=4200
    and box 520x80x70 along=460
    """
  output = """
    parcel 1
      length  329 to 341 mm
      width   209 to 224 mm
      height  119 to 125 mm
      weight  1250 to 1260 g
      without top beams 150-151
      class   Small, price 4.50
    parcel 2
      length  279 to 290 mm
      width   209 to 220 mm
      height  11 to 17 mm
      weight  490 to 500 g
      without top beams 150-151
      class   Letter, price 2.10
    parcel 3
      length  959 to 968 mm
      width   359 to 368 mm
      height  109 to 115 mm
      weight  4200 to 4210 g
      without top beams 150-151
      class   Medium, price 7.00
    """
  expect run(carrier, scene) == printed(0, output)
}

test "both bounds on the weight have to be inside a class" with scenarios {
  scene = """
    gap 700
    box 280x210x12
    box 300x200x150 weight=1999
    box 300x200x150 weight=2000
    box 300x200x150 weight=25000
    box 300x200x150 weight=45000
    """
  output = """
    parcel 1
      length  278 to 288 mm
      width   209 to 221 mm
      height  11 to 17 mm
      weight  500 to 510 g
      class   none: the bounds run from Letter to Small
    parcel 2
      length  298 to 307 mm
      width   197 to 208 mm
      height  149 to 155 mm
      weight  1990 to 2000 g
      class   Small, price 4.50
    parcel 3
      length  298 to 308 mm
      width   197 to 209 mm
      height  149 to 155 mm
      weight  2000 to 2010 g
      class   none: the bounds run from Small to Medium
    parcel 4
      length  298 to 308 mm
      width   197 to 209 mm
      height  149 to 155 mm
      weight  25000 to 25010 g
      class   none: it may be too heavy for Large
    parcel 5
      length  298 to 309 mm
      width   197 to 210 mm
      height  149 to 155 mm
      weight  at least 30000 g
      class   none: too heavy for every class
    """
  expect run(carrier, scene) == printed(1, output)
}

test "a parcel with a close neighbor on each side isn't weighed" with scenarios {
  scene = """
    gap 300
    box 200x150x100 weight=700
    box 200x150x100 weight=1500
    box 200x150x100 weight=3000
    """
  output = """
    parcel 1
      length  198 to 208 mm
      width   149 to 159 mm
      height  99 to 105 mm
      weight  700 to 710 g
      class   Small, price 4.50
    parcel 2
      length  198 to 207 mm
      width   149 to 160 mm
      height  99 to 105 mm
      weight  none: it may not have been alone on the scale, so leave 650 mm around it
      class   none: it may be too heavy for Small
    parcel 3
      length  198 to 207 mm
      width   149 to 161 mm
      height  99 to 105 mm
      weight  3000 to 3010 g
      class   Medium, price 7.00
    """
  expect run(carrier, scene) == printed(1, output)
}

test "a parcel that isn't weighed can still get a class with no weight limit" with scenarios {
  prices = "weight,{heading}2000,Small,4.50,600,,,\n,Freight,40.00,,,,\n"
  scene = """
    dead scale
    gap 1000
    box 200x150x100 weight=700
    revived scale at=1700
    box 200x150x100 weight=700
    box 1300x200x150 weight=6000
    box 200x150x100 weight=31000
    """
  output = """
    parcel 1
      length  198 to 208 mm
      width   149 to 159 mm
      height  99 to 105 mm
      weight  none: the scale read nothing
      class   none: the bounds run from Small to Freight
    parcel 2
      length  198 to 208 mm
      width   149 to 159 mm
      height  99 to 105 mm
      weight  700 to 710 g
      class   Small, price 4.50
    parcel 3
      length  1298 to 1306 mm
      width   197 to 206 mm
      height  149 to 155 mm
      weight  none: it may not fit on the scale
      class   Freight, price 40.00
    parcel 4
      length  198 to 208 mm
      width   149 to 160 mm
      height  99 to 105 mm
      weight  at least 30000 g
      class   Freight, price 40.00
    """
  expect run(prices, scene) == printed(1, output)
}

test "refused parcels and suspect shadows are neighbors, and keep their place in the output"
    with scenarios {
  scene = """
    gap 40
    box 200x150x100
    box 200x150x100
    gap 300
    box 200x150x100 weight=700
    dead top 192 at=500
    revived top 192 at=600
    gap 2000
    box 200x150x100 weight=700
    """
  output = """
    parcel 1
      class   none: it may be more than one parcel, so leave 60 mm between them
    parcel 2
      length  197 to 207 mm
      width   149 to 161 mm
      height  99 to 105 mm
      weight  none: it may not have been alone on the scale, so leave 650 mm around it
      class   none: it may be too heavy for Small
    warning: top beam 192 may have a loose contact
    parcel 3
      length  198 to 208 mm
      width   149 to 160 mm
      height  99 to 105 mm
      weight  700 to 710 g
      class   Small, price 4.50
    """
  expect run(carrier, scene) == printed(1, output)
}

test "a parcel isn't weighed with belt that passed seven blind beams" with scenarios {
  scene = """
    dead top 20-60
    box 60x40x30 shift=-303 weight=900
    box 200x150x100 weight=1500
    box 60x40x30 shift=-303 weight=900
    """
  output = """
    parcel 1
      length  198 to 208 mm
      width   149 to 161 mm
      height  99 to 105 mm
      weight  none: blind beams may have hidden something on the scale
      without top beams 20-60
      class   none: it may be too heavy for Small
    warning: a parcel could have passed unseen at top beams 20-60
    """
  expect run(carrier, scene) == printed(1, output)
}

test "a parcel whose length has no upper bound isn't weighed" with scenarios {
  ran = run(carrier, "box 100x30x30 shift=369\n")
  expect ran.stdout.contains("mm\n  weight  none: it may not fit on the scale\n")
}

test "an envelope doesn't pay for a neighbor that hangs over the belt's edge" with scenarios {
  scene = """
    gap 650
    box 1000x80x80 turn=60 weight=5000
    box 280x210x12 weight=450
    box 330x210x120 turn=27 weight=1257
    dead scale at=700
    revived scale at=900
    """
  output = """
    parcel 1
      length  at least 677 mm
      width   at least 79 mm
      height  at least 79 mm
      weight  none: it may not fit on the scale
      class   none: it may be too large for Medium
    parcel 2
      length  278 to 288 mm
      width   209 to 221 mm
      height  11 to 17 mm
      weight  none: the scale's readings disagree, so something else may be on it
      class   none: it may be too heavy for Letter
    parcel 3
      length  329 to 340 mm
      width   209 to 221 mm
      height  119 to 125 mm
      weight  1250 to 1260 g
      class   Small, price 4.50
    """
  expect run(carrier, scene) == printed(1, output)
}

// ---- Reading the files ----

test "a line break in a heading doesn't switch its column off" with scenarios {
  prices = "{heading.trim()},\"weight\n\",\"\r\nmin_longest\"\nLetter,2.10,340,250,30,,500,140\n"
  scene = """
    gap 700
    box 280x210x12 weight=3000
    box 60x40x12 weight=50
    box 280x210x12 weight=100
    """
  output = """
    parcel 1
      length  278 to 288 mm
      width   209 to 221 mm
      height  11 to 17 mm
      weight  3000 to 3010 g
      class   none: too heavy for every class
    parcel 2
      length  57 to 67 mm
      width   37 to 49 mm
      height  11 to 17 mm
      weight  50 to 60 g
      class   none: too small for Letter
    parcel 3
      length  278 to 288 mm
      width   209 to 220 mm
      height  11 to 17 mm
      weight  100 to 110 g
      class   Letter, price 2.10
    """
  expect run(prices, scene) == printed(1, output)
}

test "bad input ends with 2, before anything is measured" with scenarios {
  belt = "box 100x80x50 turn=30\n"
  expect run(two_sizes, "box 50x50x50\nstop")
    == bad_input("standard input: line 2: expected the seconds")
  expect run(market, "box 200x150x100\nbox 200x150\n")
    == bad_input("standard input: line 2: expected LENGTHxWIDTHxHEIGHT")
  expect run(heading, arguments: "-p prices.csv belt.scene", scene_file: belt)
    == bad_input("prices.csv: there are no classes")
  expect run(two_sizes, arguments: "-p missing belt.scene", scene_file: belt)
    == bad_input("missing: no such file or folder")
  expect run(two_sizes, arguments: "-p prices.csv missing")
    == bad_input("missing: no such file or folder")
  expect run(two_sizes, arguments: "belt.scene", scene_file: belt).exit_code == 2
}

test "a table with an extra column is refused, and the column is named" with scenarios {
  prices = "{heading.trim()},volume\nSmall,5.00,600,,,,500\nLarge,9.00,1000,,,,2000\n"
  ran = run(prices, "box 400x300x200\n")
  expect ran.exit_code == 2 and ran.stdout == "" and ran.stderr.contains("\"volume\"")
}

test "a divisor with no weight is bad input" with scenarios {
  prices = "{heading.trim()},weight,divisor\nSmall,4.50,600,,,,2000,5000\nLarge,15.00,,,,,,5000\n"
  expect run(prices, "box 200x150x100\n")
    == bad_input("prices.csv: class Large: a divisor needs a weight in its row")
}

test "a minimum above its limit is bad input" with scenarios {
  prices = "{heading.trim()},min_middle\nLetter,2.10,340,250,30,,251\n"
  expect run(prices, "box 280x210x12\n")
    == bad_input("prices.csv: class Letter: min_middle can't be above middle")
}
