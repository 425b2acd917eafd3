# Notes

## Rules that must always hold
1. A field never carries two crops at once, counting past plantings.
2. Each crop starts in the first month of a sowing window in which its field is free.
3. A crop that follows a related one too soon is marked, even if that was a past planting, and no
   other crop is.
4. Every month without a crop is shown as bare, and those in winter stand out.
5. No bare month lies between a cover in a lane and a crop that's its next step.
6. A crop is reported as held back exactly when the step just before it is a cover, and it would be
   sown earlier with that one step taken out of the lane as it now stands.
7. Each harvest counts once, in the year that it's taken.
8. A trial flood takes only the crops that stand, in its month, on fields below its height, and
   only if the water there is deeper than the crop survives. It never changes the saved plan.
9. No trial flood in a flood month, at or below the flood height, takes more from a year than the
   Risk page says. The one that the page names takes exactly that.
10. A crop is marked at risk exactly when some such trial takes it.
11. Survives, Need, Floods in and Flood height never change a crop's dates or planned feed.
12. Moving the start later never changes a crop's dates, and never loses or repeats a crop. Every
    crop still in a lane has just the "too soon" warning it had.
13. No failure leaves the saved plan half written, and saving never overwrites a file that isn't a
    valid plan.
14. A printout never takes the place of a plan.
15. Undo and then redo gives exactly the plan that the farmer had. Straight after a change, it also
    leaves selected just what the change did.
16. Canceling a form leaves the plan, its file and what can be undone or redone as they were before
    the edit began.

## Other rules that a user would notice
These are the ones that neither SPEC.md nor README.md gives.

### Dates
- Time goes in whole months. A crop has its field from its sowing month through its harvest month,
  and the next can be sown in the month after.
- A rest is bare. A green fallow is a crop that gives no feed, and it needn't be a cover.
- A cover gives way to another cover as to any crop. Its last month counts as its harvest month.
- A past planting has to be sown before the plan starts, but may still be standing then, and the lane
  waits for it. It keeps its dates, cover or not.
- A plan ends with a December. Crops that are harvested after that keep their dates, but checks for
  bare months and trial floods stop there. So a field with no bare winter is only "Covered in winter
  up to" then. The printout, whose first line has the plan's dates, says "Bare in winter: never".

### Warnings
- A gap is the whole months between one crop's harvest and the next's sowing, on the same field. A
  short gap only warns, and the crop keeps its dates.
- A crop is related to itself. A ley of several years is entered as several steps, so its family's
  gap applies to each, and the Crops page says so.
- A field's details have one "Held back" line, the selected crop's or else the first. The printout
  has every such line, below any "Too soon".
- Past plantings, crops that give no feed and crops due after the plan's end can all be at risk.
- The crop list shows no marks when it's for a past planting, whose dates are still to be typed.

### Feed and floods
- A crop is harvested once, in its last month. Nothing is rounded.
- A field that's exactly as high as a flood stays dry. The crops after a drowned one keep their dates.
- A year's worst flood may come in an earlier year, and "Later" has none. The Risk page's list of a
  year's loss leaves out crops that give no feed.
- Each year is held against the whole need, even if the plan starts partway through it. Spare feed
  isn't carried over. Exactly enough is "0 t spare", and with a need of 0 there's no margin.

### Moving the start
- The start doesn't follow the clock. When it's moved later, even a crop that's still standing
  becomes a past planting, and a message says how many did. A rest that's over goes, and one that's
  under way keeps its remaining months. "Held back" can change or clear. One `u` takes it all back.
- Such a move is refused if one of those crops is due after 9999, which a past planting can't record.
- Moving the start earlier refits every lane from the new month. It's refused unless every past
  planting was sown before that.

### Entering a farm
- A new plan starts this month (in UTC), and runs for four calendar years with a winter of Nov-Feb.
- A new plan, or a file that doesn't give them, has a need of 0, floods in Oct-Mar and no flood
  height. A crop survives no water unless it's given a depth, and isn't a cover unless it's made one.
- The sample farm is offered only to a plan with no fields or families, and replaces its settings.
  It has no covers.
- Names that differ only in case are the same.
- Numbers have two places at most, and go up to 100,000 ha, 1,000 t/ha, 10,000 m either side of the
  mark, 10,000 m of depth, a need of 10,000,000 t, 1,200 months and 100 years.
- Cover is yes or no, in capitals or not, and anything else is refused, even a blank. So is a cover
  with a Feed above 0, in the form or in a file.
- If a crop's form names a new family, the family's form follows. The two are one change, made only
  when that's accepted, and Escape there drops both. The name can be corrected there, but not to that
  of a family that exists.
- `x` removes without asking first, even a field with all its past plantings. A crop or a family
  that's in use can't be removed.

### Undo
- Undo goes back as far as the start of the session, and redo as far as the undos went. Each saves
  the plan, and neither turns the page.
- Every undo and redo goes back to the field and row that were selected at the change, whatever its
  page. A crop, a family or a year on another page than the change's stays selected, unless the
  change itself moved that selection.
- A new change to the plan drops what could be redone. A trial flood doesn't, and nor does an edit
  that's refused, taken back or changes nothing.

### Saving and printing
- A change that can't be saved is taken back, with the reason. If the file isn't a valid plan, or is
  missing and can't be made anew, the message says that the screen has the only good copy. Only a
  change looks at the file, so quitting or pressing `p` notices nothing.
- When another copy's plan is shown, any dialog closes, nothing is left to undo or redo, and the
  trial flood stays. The selected field, crop, family and year are kept by name, and the lane's row
  by position. In place of one that's gone, the first is selected. "Check what's selected." is only
  about the page in view, so a change to the field's steps or past plantings counts only on Lanes.
- `p` replaces floodplain.txt, unless a valid plan is kept there, or this one is going to be. It
  prints the plan on the screen.

### When room is short
- In the chart, the years and their totals' digits get room first, then the fields' names, and then
  wider months. A total that's too wide for its year drops its " t", and is then cut off with "…".
- Two names in one row share the room that's left, on the Flood and Risk pages and in a "Held back"
  line, which keeps to one row. Beside that line, a "Too soon" that would take more than four rows
  has its names cut too. The printout cuts no name and no total.
- The top row drops the program's name if the pages' names and the plan's dates need the room.
- The list of bare winters under the chart gets two rows, and ends with "…" if there are more.
- If the Flood page's table hasn't room for every year, it keeps the years with a loss, earliest
  first, and then the nearest from the flood's year on. The headline always has the whole loss.
- If the Risk page's figures are too wide for one row, each year takes two.
