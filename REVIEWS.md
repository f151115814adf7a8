# Reviews

## 2027-01-09, of 0b39f5d
Two bugs. Each sells a wrong class with no warning and exit code 0.

### 1. A line break at either end of a heading switches that column off
A spreadsheet writes such a heading if its cell was pasted with a line break, or ends in Alt+Enter.

    printf 'class,price,longest,middle,shortest,total,"min_longest\n"\nLetter,2.10,340,250,30,,140\n' > t.csv
    echo 'box 60x40x12' | tmp/main --prices t.csv

- **Right:** `none: too small for Letter`, as with a plain heading or one with spaces around it, or else exit code 2 for the heading. README.md says that any other column is refused, and rule 12 of NOTES.md that no class is sold to a parcel that's too small for it.
- **Got:** `Letter, price 2.10`. The column is ignored for every parcel.

The same goes for a break before the name, for CRLF, and for the other four optional columns. With the heading `"weight\n"` and a limit of 500, `box 280x210x12 weight=3000` prints `weight  3000 to 3010 g` and then `Letter, price 2.10`.

### 2. A side beam that comes loose just ahead of a parcel can become its height
With examples/prices.csv:

    speed 1900
    box 200x150x12
    gap 105
    dead side 100 at=330
    revived side 100 at=354
    box 280x210x12 turn=90

- **Right:** parcel 2 is refused with `side beam 100 may have a loose contact`, as it is with `at=360` for `at=354`. Or it's measured without that shadow, as `11 to 22 mm` high and `Flat, price 2.10`. The beam is dark for 24 mm, 189 mm above the parcel and between two sound beams, so it's none of the cases that README.md says aren't caught. Rules 1 and 7 forbid a size from it.
- **Got:** `height  201 to 212 mm` and `Size 80, price 8.50`, for an envelope that's 12 mm thick.

It happens at the usual 400 mm/s too, if one top beam is briefly dazzled. With examples/minimums.csv, this sells the 90x80x12 box as `Small, price 4.50`, with `height  201 to 207 mm`. It's too small for every class, so that breaks rule 12 as well.

    box 200x150x12
    gap 161
    dazzled top 192 at=344
    shaded top 192 at=361
    dead side 100 at=372
    revived side 100 at=402
    box 90x80x12

The timing is narrow. Of scenes where the beam came back 8 to 28 mm before the parcel reached it, the height was wrong in 24 of 30,000 at 1,800 to 2,000 mm/s, and in 171 of 3,000 at 400 mm/s with the dazzled beam. In others only the upper bound grew, which can cost the parcel its class.

### For the owner to decide
README.md or NOTES.md names each of these gaps. The first six give a wrong price with exit code 0. Lines are separated by `;`, and the table is examples/prices.csv unless another is named.

| Gap | Scene | Printed |
|-|-|-|
| Two neighboring beams come loose | `box 280x210x12; dead side 100-101 at=100; revived side 100-101 at=200` | 203 to 209 mm high, and 8.50 in place of 2.10 |
| A beam comes loose beside a dead one | `dead top 191; dead top 192 at=100; revived top 192 at=300` | An empty belt is sold a Flat, though one side is `0 to 9 mm` and another `0 to 4 mm`. |
| Parcels touch, or nearly | `box 200x150x100; gap 0; box 200x150x100` | One parcel, 398 to 407 mm long, and one price |
| A part is under 30 mm across | `box 280x210x12; and box 400x1x1 along=300` | Flat, though it's 640 mm long |
| A thing beside the belt loads the scale (carrier.csv) | `box 100x100x100 shift=500 weight=3000; gap 60; box 280x210x12 weight=100` | 3100 to 3110 g, and 7.00 in place of 2.10 |
| Parts are 60 mm or more apart (carrier.csv) | `box 280x210x12 weight=3000; and box 200x100x12 along=500` | Two parcels, each with part of the weight |
| A loose beam is right beside a parcel | `box 280x210x12; dead top 245 at=0; revived top 245 at=280` | A width of 211 to 223 mm, which misses the true one by 1 mm |
| `too small for X` is about X alone (minimums.csv) | `box 101x80x12` | `none: too small for Letter`. That's as the ticket asks, but it sounds final, and the box is really a Small. |

### What else was tried, with nothing found
- 10,500 random belts of one to four parcels, against their true sizes and weights. They had boxes, drums and joined parts, gaps from 60 mm, parcels at the belt's edge, dead, dim and dazzled beams, combs of dead beams, light near saturation, stops, a dead scale and speeds up to 5,000 mm/s.
- 10,000 boxes on 1,000 random tables with all eleven columns, against a separate model of the class and the reasons.
- About 70 odd tables: a byte order mark, CRLF, blank rows and columns, short rows, decimal commas, huge numbers, quotes and a table twice over. Scenes that are empty, or have CRLF, tabs or a repeated line.
- Large inputs: 10,000 weighed parcels took 67 s, a stop of an hour 29 s, and one box at 1 mm/s 11 s.

## 2027-01-09, a second review, of ceb958a
Three more bugs, in which two kinds of trouble meet. Each is rare, and each sells a wrong class with no warning and exit code 0. The two above are still there.

### 3. A change in the room light lets a loose contact through
With examples/prices.csv:

    box 280x210x12
    dead side 100 at=73
    light 1500 at=80
    revived side 100 at=81

- **Right:** `none: side beam 100 may have a loose contact`, as without the `light` line, or else `Flat, price 2.10`. The beam is 189 mm above the parcel. Its neighbors aren't dead, dim or dazzled, since 1,500 is far from saturation, so it's none of the cases that README.md says aren't caught. Rules 1 and 7 forbid a size from it.
- **Got:** `height  201 to 207 mm` and `Size 80, price 8.50`, for an envelope that's 12 mm thick.

The top frame does it too. Lines are separated by `;`.
- `box 280x210x12; dead top 60 at=182; light 1500 at=188; revived top 60 at=190` is printed as 367 to 382 by 278 to 291 mm, and charged 8.50.
- `dead top 40 at=102; light 2200 at=108; revived top 40 at=110` is an empty belt, and is sold a Flat. That breaks rule 7's "never makes up a parcel".

Where the light came on during a loose contact of 8 mm, the size was wrong in 37 of 4,200 scenes for a side beam, and in 11 of 2,880 for a top one.

### 4. One dazzled beam can join two parcels that are 20 mm apart
With examples/prices.csv, at the usual 400 mm/s:

    gap 20
    box 200x150x100
    dead top 161-166 at=0
    dazzled top 160 at=199
    shaded top 160 at=217
    box 200x150x100

- **Right:** `none: it may be more than one parcel, so leave 60 mm between them`, as without the dead beams, or with five of them. Some 68 working beams under the parcels saw empty belt, so rule 8 applies. README.md says that a gap of 20 mm is noticed, even with a few beams dazzled across it, and that it takes sun on seven in a row to hide one.
- **Got:** one parcel, `418 to 436 mm` long, and one price, `Size 80, price 8.50`. They're two parcels of Size 60, at 7.50 each.

It needs no dead beam if the sun flashed over the frame earlier, nowhere near the gap:

    gap 20
    box 200x150x100
    dazzled top 0-383 at=50
    shaded top 0-383 at=55
    dazzled top 160 at=197
    shaded top 160 at=215
    box 200x150x100

With one beam dazzled for 18 or 19 mm at the gap, the parcels were joined in 21 of 180 scenes beside six dead beams, in 4 of 240 after the flash, and in none of 240 with neither.

### 5. A glint between a loose beam and a parcel makes that beam part of the parcel
With examples/carrier.csv:

    speed 500
    box 280x210x12 weight=100
    dazzled top 102-150 at=22
    dead top 100 at=23
    revived top 100 at=27
    shaded top 102-150 at=28

- **Right:** `none: top beam 100 may have a loose contact`, as without the glint, or else `Letter, price 2.10`. Beams 99 and 101 are sound throughout, and beam 100 is 39 beams from the parcel. README.md and NOTES.md excuse only a few beams, on a fast belt. Rules 1 and 7 are broken.
- **Got:** 287 to 304 by 278 to 295 mm, and `Small, price 4.50`.

This is the rarest. The size was wrong with no warning in 3 of 23,000 such scenes at 400 to 1,000 mm/s. At 1,800 mm/s, a 47 mm box was priced as 375 to 397 mm long, with only the closing warning about unseen parcels.

### For the owner to decide
README.md names these gaps too, and each gives a wrong price.

| Gap | Scene | Printed |
|-|-|-|
| A neighbor hangs over the belt's edge (carrier.csv) | `box 1000x100x100 turn=45 shift=350 weight=20000; gap 60; box 280x210x12 weight=100` | The envelope weighs 7230 to 7240 g, and costs 7.00 in place of 2.10. The neighbor was just printed as `at least 456 mm` long, so the program knew that it hadn't seen its end. |
| A beam comes loose beside one that's dazzled, if only for 2 mm | `box 280x210x12; dead top 40 at=100; dazzled top 41 at=102; shaded top 41 at=104; revived top 40 at=108` | 407 to 421 mm long, and 8.50 in place of 2.10, with exit code 0 |

### What else was tried, with nothing found
- 120,000 parcels of one to four parts, under repeated short glints at their corners, combs of dead beams, flashes of light and sudden changes of speed. No printed bound missed the true size. About 900 were refused or printed as several parcels, but each of those runs had the warning about unseen parcels.
- 49,000 belts of three parcels with one loose beam and no other trouble: far to the side of a parcel, above it, or above the belt just behind it.
- 12,000 weighed belts with glints at the parcels' ends, bursts of speed and a scale that dies and comes back. On 3,000 of them, the program from before minimums (9146954) printed just the same.
- About 40 more odd tables, with numbers such as `1.200`, `1e4` and `null`, and Unicode spaces. A form feed after a heading does what the line break does in bug 1.
- Parcels at the limits of the frames and the scale, a folder or a pipe in place of a file, and a full output device.
- Large inputs: 3,000 parcels with no gap took 24 s, and 1,000 weighed ones past ten dead beams 21 s.
