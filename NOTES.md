# Notes

## Open questions about the spec
- **Can a frame's first or last beam be suspect?** The rule asks for both beams next to it, and these have one, so they never are. Side beam 0 mustn't be, since it's all that an envelope darkens. But a loose top beam 0 or 383 still makes up a parcel, and a loose side beam 383 a height, with no upper bounds and no class.
- **Is a parcel with a neck under 30 mm in one piece?** It's taken not to be. Two parts that meet only at their corners look just like two parcels if the joint passes between working beams, so they're refused, even where they'd have had the right class. A neck of 30 mm is seen, unless it runs along seven or more blind beams.

## Rules that must always hold
1. My parcel's true size is between the bounds that are printed.
2. I'm given a class only when both bounds fall inside it, so I never pay for the wrong one.
3. A dead beam is never taken as proof of a parcel.
4. A dead beam is never taken as proof of empty space. It widens the bounds.
5. Stopping the belt adds nothing to my parcel's length.
6. Room light is never taken for a beam, or for a shadow.
7. A suspect beam's shadow never makes up a parcel, and never leads to a printed size or class.
8. I'm never given one size or price for things with empty belt seen between them.
9. A parcel within README.md's limits doesn't lose its class to rules 7 and 8, unless a beam comes loose.

## Other rules
- Of two classes at one price, the one in the earlier row is given. Each row is a class of its own, even if it shares a name and a price, so bounds that run from one to the other get neither.
- A price table is refused if it has no classes, a heading twice, cells under a blank heading, or a row whose limits don't go down from longest to shortest.
- A parcel with a missing upper bound gets no class, even from a row that has no limits.
- If the length has no upper bound, neither has the height, since the highest part may have been missed.
- If rectangles that lie different ways are nearly equal in area, as around a triangle, the bounds cover them all.
- A parcel is printed about 110 mm after it leaves the top frame. If a top beam has just died, that waits for up to 3 m of belt, until the beam is known to be dead.
- A beam is blind for a parcel if more than 20 mm of it passed with no usable reading. It's used again once it reads clear.
- A beam that's dark at power-on, or for more than 3 m of belt, is dead and not suspect, even if it comes back. So is a side beam that's still dark when the parcel is printed. The parcel is measured without it.
- Of several suspect beams, the lowest numbered is named, top before side. A beam is suspect only for the shadow that made it so.
- A shadow's 10 mm are added up over all of it, and leave out belt on which its own beam or a neighbor gave no usable reading.
- A top shadow isn't suspect if it could be the tip of a parcel's corner, whose other shadows fell between readings. That takes a fast belt, and a parcel within a few beams of it.
- Empty belt of any length counts, if every working beam was clear at the same place. So a parcel whose middle passes along a wide run of blind beams is refused as more than one.
- Up to six beams in a row that are briefly dazzled or dim don't count as working there. If every beam is blind for a parcel, belt is empty only where no seven in a row failed to read clear.
- The run ends with a warning if seven or more top beams in a row were each blind at some time.
- A scene isn't checked for sense. A parcel that's beside the belt goes unseen, and a part that's 60 mm or more behind the rest is measured as a parcel of its own.
