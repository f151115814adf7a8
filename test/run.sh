#!/bin/sh
# Runs the built program, $PROGRAM, on the example, and on a day's worth of parcels.
set -eu
examples=$(dirname "$0")/../examples

# The example's last parcel is too close to a limit to get a class.
code=0
"$PROGRAM" --prices "$examples/prices.csv" "$examples/market.scene" > out || code=$?
test "$code" = 1
grep '  class' out > classes
diff - classes <<'END'
  class   Size 80, price 8.50
  class   Flat, price 2.10
  class   Size 160, price 17.00
  class   none: the bounds run from Size 80 to Size 100
END

# 1,000 crooked boxes, with stops and dead beams. Each true side has to be within its bounds, and
# those have to be at most 25 mm apart.
awk 'BEGIN {
  print "gap 100\ndead top 170-171\ndead top 250\ndead side 40"
  for (n = 0; n < 1000; n++) {
    width = 40 + n * 37 % 300; long = width + n * 53 % 200; height = 1 + n * 71 % 500
    printf "box %dx%dx%d turn=%d shift=%d\n", long, width, height, n * 29 % 360, n * 13 % 80 - 40
    if (n % 10 == 0) print "stop 1 at=30"
    printf "%d\n%d\n%d\n", long, width, height > "truth"
  }
}' > day.scene
printf 'class,price,longest,middle,shortest,total\nAny,1,,,,\n' > any.csv
"$PROGRAM" --prices any.csv < day.scene > out
grep ' mm$' out | paste - truth | awk '
  !($2 <= $6 && $6 <= $4 && $4 - $2 <= 25) { print "side " NR ": " $0; failed = 1 }
  END { exit failed || NR != 3000 }'
