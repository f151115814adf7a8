# Notes

## Open questions about the spec
- **How fine a part has to be measured?** No set of beams can see a needle that passes between two of them. The bounds are for parcels whose parts are at least 30 mm long and wide, with no corner sharper than a right angle. They may be as flat as an envelope.
- **When is a dark beam dead?** It looks just like a thin parcel until it comes back. One that's dark at power-on, or for more than 3 m of belt, is dead. One that goes dark and comes back sooner is taken to have seen a parcel, so a loose contact isn't covered.
- **What does a price table hold?** Limits on the longest, middle and shortest side and on their total. A parcel belongs to the cheapest class that it fits.

## Rules that must always hold
1. My parcel's true size is between the bounds that are printed.
2. I'm given a class only when both bounds fall inside it, so I never pay for the wrong one.
3. A dead beam is never taken as proof of a parcel.
4. A dead beam is never taken as proof of empty space. It widens the bounds.
5. Stopping the belt adds nothing to my parcel's length.
6. Room light is never taken for a beam, or for a shadow.
