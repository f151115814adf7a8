# Notes

## Open questions about the spec
None.

## Rules that must always hold
1. Within README.md's limits, my parcel's true size and weight are between the bounds that are printed. No neighbor, stop, dead beam or dead scale makes them wrong.
2. I'm given a class only when both bounds fall inside it, of weight as well as size, and it's the right one for every size and weight within them. So I'm never sold a class that my parcel is too small for.
3. A dead beam is never taken as proof of a parcel or of empty space. It widens the bounds.
4. Stopping the belt adds nothing to my parcel's length.
5. Room light is never taken for a beam, or for a shadow.
6. A suspect shadow never makes up a parcel, and never leads to a printed size or class. Within README.md's limits, nor does any loose contact.
7. I'm never given one size or price for things with empty belt seen between them.
8. If everything is within README.md's limits and no beam comes loose, my parcel doesn't lose its weight or class to rules 6 and 7, or to readings that disagree.
9. My price table decides whether parcels are weighed, but changes no size or weight that's measured.
10. Every column of my table is applied, or the table is refused.

## Other rules
**The price table and classes**
- A table is refused if it has no classes, a heading twice, or a row whose limits don't go down from longest to shortest. But `min_middle` may be above `min_longest`, and a row that no parcel could fit is accepted.
- White space in a heading is Unicode's, so it includes a no-break space. A message about a row counts no line break that's in a heading.
- A `weight` column has parcels weighed even if all its cells are blank.
- Each row is a class of its own, even if it shares a name and a price, so bounds that hold sizes of both get neither.
- If both bounds fall in one class but cheaper rows take something between them, the cheapest of those is named second.

**Sizes**
- If the length has no upper bound, neither has the height, since the highest part may have been missed. A parcel with no upper bound on a side gets no class, even from a row that has no limits.
- If rectangles that lie different ways are nearly equal in area, as around a triangle, the bounds cover them all.
- A parcel is printed about 110 mm after it leaves the top frame, or if parcels are weighed, once its front has left the scale and all that has passed the top frame by then is measured or known to be dead. It can take 3 m of belt to know that of a top beam that has just died. Whatever comes behind the parcel waits its turn.

**Blind beams**
- A beam that's dark at power-on, or for more than 3 m of belt, is dead and not suspect, even if it comes back. So is a side beam that's still dark when the parcel is measured. The parcel is measured without it, and a blind beam is used again once it reads clear.
- The warning that a parcel could have passed unseen is for seven or more top beams in a row that were each blind at some time, even on the belt that runs on to weigh the last parcel. To cost a parcel its weight, they have to be blind at the same place. The first 20 mm after power-on don't count for the scale, since no part fits in them.

**Refusals**
- Of several suspect beams, the lowest numbered is named, top before side. A beam is suspect only for the shadow that made it so.
- A shadow's 10 mm are added up over all of it, and leave out belt on which its own beam or a neighbor gave no usable reading. A pulse that's spoiled by a jump in the room light doesn't count against its beam there, and is like no pulse at all. If that leaves over 20 mm of the lower neighbor unread, the beam below it has to read clear too.
- Empty belt of any length counts, if every working beam was clear at the same place. So a parcel whose middle passes along a wide run of blind beams is refused as more than one, and so may be one whose parts meet only at their corners.
- A briefly dim beam counts as a dazzled one in README.md's limit on sun in a gap, and a run of seven or more dead beams doesn't add to the 15 there. If every beam is blind for a parcel, belt is empty only where no 15 in a row failed to read clear.

**Weighing**
- Whether a parcel fits on the scale goes by the belt that it takes up, so a long one may fit if it's turned. Where a shadow or blind belt ends is uncertain by about 8 mm, plus the belt that went unread there, which is 20 mm at most.
- A reason for no weight applies if it leaves no reading that the reasons before it had left. So a parcel that was alone for a moment, on a dead scale, gets `the scale read nothing`.
- The scale is read once in each round of the scan, which can be 17 mm of belt at 2,000 mm/s. If it works for less than that, it may read nothing.

**Scenes**
- A scene isn't checked for sense, so one that's outside README.md's limits is played all the same.
