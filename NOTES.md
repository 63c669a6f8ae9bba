# Notes

## Open questions
- **Items have no sizes in the spec, but a change of box has to be workable.** An item may give its
  `sides`. A suggestion that depends on an unmeasured item going into a tighter box is made only
  if there's no other, and it says that the fit has to be tried.
- **When is a change suggested?** The spec says both "when none will" and for "every service". Each
  service that refuses gets one, even if another service accepts the parcel.

## Rules that must always hold
1. Listing a box's sides in another order never changes a verdict.
2. A service never accepts a parcel that breaks one of its limits, and never refuses one that
   meets them all.
3. A suggested split contains every original item exactly once.
4. Each suggested parcel passes the same checks as any other.
5. A destination ban can't be overcome by repacking.
6. I'm never told that my items fit a box when they don't.
