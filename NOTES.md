# Notes

## Open questions about the spec
None.

## Rules that must always hold
1. My parcel's true size is between the bounds that are printed.
2. I'm given a class only when both bounds fall inside it, of weight as well as size, and it's the right one for every size and weight within them.
3. A dead beam is never taken as proof of a parcel.
4. A dead beam is never taken as proof of empty space. It widens the bounds.
5. Stopping the belt adds nothing to my parcel's length.
6. Room light is never taken for a beam, or for a shadow.
7. A suspect beam's shadow never makes up a parcel, and never leads to a printed size or class. Within README.md's limits, nor does any loose contact.
8. I'm never given one size or price for things with empty belt seen between them.
9. If everything is within README.md's limits and no beam comes loose, my parcel doesn't lose its weight or class to rules 7 and 8, or to readings that disagree.
10. Within README.md's limits, my parcel's true weight is between the bounds that are printed. No neighbor, stop, dead beam or dead scale makes them wrong.
11. Weighing changes no size, and a table with no `weight` column has nothing weighed.
12. I'm never sold a class that my parcel is too small for.
13. Minimums change no size or weight, and a table with no minimums is priced by its limits alone.
14. Every column of my table is applied, or the table is refused.

## Other rules
- Of two classes at one price, the one in the earlier row is given. Each row is a class of its own, even if it shares a name and a price, so bounds that hold sizes of both get neither.
- A price table is refused if it has no classes, a heading twice, cells under a blank heading, or a row whose limits don't go down from longest to shortest.
- White space in a heading is Unicode's, so it includes a no-break space. A message about a row counts no line break that's in a heading.
- If both bounds fall in one class but cheaper rows take something between them, the cheapest of those is named second.
- A minimum is checked only against its row's limit for the same side. So `min_middle` may be above `min_longest`, and a row that no parcel could fit is accepted.
- `too small for X` is about X alone. Another row may take the parcel's upper bounds.
- A parcel with a missing upper bound on a side gets no class, even from a row that has no limits.
- If the length has no upper bound, neither has the height, since the highest part may have been missed.
- If rectangles that lie different ways are nearly equal in area, as around a triangle, the bounds cover them all.
- A parcel is printed about 110 mm after it leaves the top frame. If a top beam has just died, that waits for up to 3 m of belt, until the beam is known to be dead.
- If parcels are weighed, each is printed once its front has left the scale and all that has passed the top frame by then is measured or known to be dead. Whatever comes behind it waits its turn.
- A beam is blind for a parcel if more than 20 mm of it passed with no usable reading. It's used again once it reads clear.
- A beam that's dark at power-on, or for more than 3 m of belt, is dead and not suspect, even if it comes back. So is a side beam that's still dark when the parcel is measured. The parcel is measured without it.
- A frame's first and last beams are never suspect, since they have one neighbor.
- Of several suspect beams, the lowest numbered is named, top before side. A beam is suspect only for the shadow that made it so.
- A shadow's 10 mm are added up over all of it, and leave out belt on which its own beam or a neighbor gave no usable reading.
- A pulse that's spoiled by a jump in the room light doesn't count against its beam there, and is like no pulse at all. If that leaves over 20 mm of the lower neighbor unread, the beam below it has to read clear too.
- A top shadow isn't suspect if it could be the tip of a parcel's corner, whose other shadows fell between readings. That takes a neighbor that went unread as it passed, and no beam between it and the parcel that surely read clear there.
- Empty belt of any length counts, if every working beam was clear at the same place. So a parcel whose middle passes along a wide run of blind beams is refused as more than one.
- A neck under 30 mm doesn't make one piece, so parts that meet only at their corners may be refused as more than one parcel.
- Up to six beams in a row that are briefly dazzled or dim don't count as working there, unless they make 15 in a row with the beams that are blind at that place. A run of seven or more dead ones doesn't add to that. If every beam is blind for a parcel, belt is empty only where no 15 in a row failed to read clear.
- The run ends with a warning if seven or more top beams in a row were each blind at some time. That includes the belt that runs on to weigh the last parcel.
- A `weight` column has parcels weighed even if all its cells are blank.
- Whether a parcel fits on the scale goes by the belt that it takes up, so a long one may fit if it's turned.
- A reason for no weight applies if it leaves no reading that the reasons before it had left. So a parcel that was alone for a moment, on a dead scale, gets `the scale read nothing`.
- The doubt about where a shadow or blind belt ends is about 8 mm, plus the belt that went unread there, which is 20 mm at most.
- Belt is unknown to the scale only where seven beams in a row were blind at the same place. The first 20 mm after power-on don't count, since no part fits in them.
- The scale is read once in each round of the scan, which can be 17 mm of belt at 2,000 mm/s. If it works for less than that, it may read nothing.
- A scene isn't checked for sense. A parcel that's beside the belt goes unseen but still loads the scale, and a part that's 60 mm or more behind the rest is measured as a parcel of its own.
