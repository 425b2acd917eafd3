# Notes

## Open questions about the spec
- **Should a gap move a crop, or only warn?** The spec says that each crop starts in its first
  available window, and that gaps are *checked*. So a crop that comes too soon keeps its dates and
  is marked, and the farmer decides whether to add a rest or reorder the lane.
- **What does a flood kill?** The spec doesn't say. Here it takes the whole harvest of whatever is in
  the ground that month, and later crops keep their dates. No crop survives, and no field stays wet.
- **Does a rest cover the ground?** Here it's bare. A green fallow is a crop that gives no feed.

## Rules that must always hold
1. A field never carries two crops at once, counting past plantings.
2. Each crop starts in the first month of a sowing window in which its field is free.
3. A crop that follows a related one too soon is marked, even if that was a past planting, and no
   other crop is.
4. Every month without a crop is shown as bare, and those in winter stand out.
5. Each harvest counts once, in the year that it's taken.
6. A trial flood takes only the crops that stand, in its month, on fields below its height.
7. A trial flood never changes the saved plan, and no failure leaves that half written.
