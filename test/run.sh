#!/bin/sh
# Runs the built program, $PROGRAM, on the examples, and on a day's worth of parcels.
set -eu
examples=$(dirname "$0")/../examples

# The example's last parcel is too close to a limit to get a class.
code=0
"$PROGRAM" --prices "$examples/prices.csv" "$examples/market.scene" > out || code=$?
test "$code" = 1
grep '  class' out > classes
diff - classes <<'END'
  class   Size 80, price 8.50
  class   Flat, price 2.10
  class   Size 160, price 17.00
  class   none: the bounds run from Size 80 to Size 100
END

# 1,000 crooked boxes, with stops and dead beams. Each true side has to be within its bounds, and
# those have to be at most 25 mm apart.
awk 'BEGIN {
  print "gap 100\ndead top 170-171\ndead top 250\ndead side 40"
  for (n = 0; n < 1000; n++) {
    width = 40 + n * 37 % 300; long = width + n * 53 % 200; height = 1 + n * 71 % 500
    printf "box %dx%dx%d turn=%d shift=%d\n", long, width, height, n * 29 % 360, n * 13 % 80 - 40
    if (n % 10 == 0) print "stop 1 at=30"
    printf "%d\n%d\n%d\n", long, width, height > "truth"
  }
}' > day.scene
printf 'class,price,longest,middle,shortest,total\nAny,1,,,,\n' > any.csv
"$PROGRAM" --prices any.csv < day.scene > out
grep ' mm$' out | paste - truth | awk '
  !($2 <= $6 && $6 <= $4 && $4 - $2 <= 25) { print "side " NR ": " $0; failed = 1 }
  END { exit failed || NR != 3000 }'

# The example in README.md.
echo 'box 330x210x120 turn=27 weight=1257' | "$PROGRAM" --prices "$examples/carrier.csv" > out
tail -n 2 out > priced
diff - priced <<'END'
  weight  1250 to 1260 g
  class   Small, price 4.50
END

# 500 crooked boxes, 650 mm apart on a fast belt, with stops and with beams dying. Each has to be
# weighed, with its true weight within bounds that are 10 g apart.
awk 'BEGIN {
  print "gap 650\nspeed 2000\ndead top 170-175"
  for (n = 0; n < 500; n++) {
    grams = 10 + n * 7919 % 29990
    printf "box %dx%dx90 turn=%d weight=%d\n", 30 + n * 53 % 500, 30 + n * 37 % 300, n * 29 % 360, grams
    if (n % 50 == 0) printf "stop 1 at=700\ndead top %d\n", 200 + n / 10
    print grams > "weights"
  }
}' > weighed.scene
printf 'class,price,longest,middle,shortest,total,weight\nAny,1,,,,,30000\n' > by_weight.csv
"$PROGRAM" --prices by_weight.csv < weighed.scene > out
grep ' g$' out | paste - weights | awk '
  !($2 <= $6 && $6 <= $4 && $4 - $2 == 10) { print "weight " NR ": " $0; failed = 1 }
  END { exit failed || NR != 500 }'
