#!/bin/sh
# Runs the built program, $PROGRAM, on the examples, and on a day's worth of parcels.
set -eu
examples=$(dirname "$0")/../examples

# The example's last parcel is too close to a limit to get a class.
code=0
"$PROGRAM" --prices "$examples/prices.csv" "$examples/market.scene" > out || code=$?
test "$code" = 1
grep '  class' out > classes
diff - classes <<'END'
  class   Size 80, price 8.50
  class   Flat, price 2.10
  class   Size 160, price 17.00
  class   none: the bounds run from Size 80 to Size 100
END

# 1,000 crooked boxes, with stops and dead beams. Each true side has to be within its bounds, and
# those have to be at most 25 mm apart.
awk 'BEGIN {
  print "gap 100\ndead top 170-171\ndead top 250\ndead side 40"
  for (n = 0; n < 1000; n++) {
    width = 40 + n * 37 % 300; long = width + n * 53 % 200; height = 1 + n * 71 % 500
    printf "box %dx%dx%d turn=%d shift=%d\n", long, width, height, n * 29 % 360, n * 13 % 80 - 40
    if (n % 10 == 0) print "stop 1 at=30"
    printf "%d\n%d\n%d\n", long, width, height > "truth"
  }
}' > day.scene
printf 'class,price,longest,middle,shortest,total\nAny,1,,,,\n' > any.csv
"$PROGRAM" --prices any.csv < day.scene > out
grep ' mm$' out | paste - truth | awk '
  !($2 <= $6 && $6 <= $4 && $4 - $2 <= 25) { print "side " NR ": " $0; failed = 1 }
  END { exit failed || NR != 3000 }'

# 1,000 tall boxes under side beams that come loose in turn, so that there's always one dark. Each
# has to be printed, and the side frame's record mustn't grow with the belt.
awk 'BEGIN {
  print "gap 60\nspeed 2000"
  for (n = 0; n < 1000; n++) {
    printf "box 100x100x700\ndead side %d at=10\n", 360 + n % 10 * 2
    printf "revived side %d at=10\n", 360 + (n + 1) % 10 * 2
  }
}' > loose.scene
code=0
timeout 50 "$PROGRAM" --prices any.csv loose.scene > out || code=$?
test "$code" = 1
test "$(grep -c '^parcel' out)" = 1000

# The first example in README.md.
echo 'box 330x210x120 turn=27' | "$PROGRAM" --prices "$examples/prices.csv" > out
diff - out <<'END'
parcel 1
  length  329 to 338 mm
  width   209 to 219 mm
  height  119 to 125 mm
  class   Size 80, price 8.50
END

# The example of weighing in README.md.
echo 'box 330x210x120 turn=27 weight=1257' | "$PROGRAM" --prices "$examples/carrier.csv" > out
tail -n 2 out > priced
diff - priced <<'END'
  weight  1250 to 1260 g
  class   Small, price 4.50
END

# 500 crooked boxes, 650 mm apart on a fast belt, with stops and with beams dying. Each has to be
# weighed, with its true weight within bounds that are 10 g apart.
awk 'BEGIN {
  print "gap 650\nspeed 2000\ndead top 170-175"
  for (n = 0; n < 500; n++) {
    grams = 10 + n * 7919 % 29990
    printf "box %dx%dx90 turn=%d weight=%d\n", 30 + n * 53 % 500, 30 + n * 37 % 300, n * 29 % 360, grams
    if (n % 50 == 0) printf "stop 1 at=700\ndead top %d\n", 200 + n / 10
    print grams > "weights"
  }
}' > weighed.scene
printf 'class,price,longest,middle,shortest,total,weight\nAny,1,,,,,30000\n' > by_weight.csv
"$PROGRAM" --prices by_weight.csv < weighed.scene > out
grep ' g$' out | paste - weights | awk '
  !($2 <= $6 && $6 <= $4 && $4 - $2 == 10) { print "weight " NR ": " $0; failed = 1 }
  END { exit failed || NR != 500 }'

# The example of minimums in README.md.
code=0
printf 'box 280x210x12\nbox 120x80x12\nbox 60x40x12\nbox 99x80x60\nbox 140x110x29\n' \
  | "$PROGRAM" --prices "$examples/minimums.csv" > out || code=$?
test "$code" = 1
grep '  class' out > classes
diff - classes <<'END'
  class   Letter, price 2.10
  class   Small, price 4.50
  class   none: too small for Letter
  class   none: it may be too small for Small
  class   none: the bounds run from Small to Letter
END

# 1,000 crooked boxes near those minimums. Any class that's sold has to be the one for the true
# size, and over 400 have to be sold.
awk 'BEGIN {
  print "gap 100\nspeed 800"
  for (n = 0; n < 1000; n++) {
    long = 90 + n * 37 % 81; width = 60 + n * 53 % 61; height = 20 + n * 7 % 13
    printf "box %dx%dx%d turn=%d\n", long, width, height, n * 29 % 360
    if (width > long) { side = long; long = width; width = side }
    if (long >= 140 && width >= 90 && height <= 30) print "Letter," > "classes"
    else print (long >= 100 && width >= 70 ? "Small," : "none:") > "classes"
  }
}' > small.scene
code=0
"$PROGRAM" --prices "$examples/minimums.csv" small.scene > out || code=$?
test "$code" = 1
grep '  class' out | paste classes - | awk '
  $3 != "none:" { sold++; if ($3 != $1) { print "parcel " NR ": " $0; failed = 1 } }
  END { exit failed || NR != 1000 || sold <= 400 }'
