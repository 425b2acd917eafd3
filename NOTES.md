# Notes

## Open questions about the spec
- Should undoing a change to a crop, a family or the settings leave the selected field alone? The
  ticket speaks only of the change's own page. For now, every undo and redo goes back to the field
  and row that were selected at the change, even if the farmer has since chosen another.

## Rules that must always hold
1. A field never carries two crops at once, counting past plantings.
2. Each crop starts in the first month of a sowing window in which its field is free.
3. A crop that follows a related one too soon is marked, even if that was a past planting, and no
   other crop is.
4. Every month without a crop is shown as bare, and those in winter stand out.
5. Each harvest counts once, in the year that it's taken.
6. A trial flood takes only the crops that stand, in its month, on fields below its height, and
   only if the water there is deeper than the crop survives.
7. A trial flood never changes the saved plan, and no failure leaves that half written.
8. A printout never takes the place of a plan.
9. Moving the start later never changes a crop's dates, and never loses or repeats a crop. Every crop
   still in a lane has just the "too soon" warning it had.
10. Saving never overwrites a file that isn't a valid plan.
11. Undo and then redo gives exactly the plan that the farmer had.
12. No trial flood in a flood month, at or below the flood height, takes more from a year than the
    Risk page says. The one that the page names takes exactly that.
13. A crop is marked at risk exactly when some such trial takes it.
14. Survives, Need, Floods in and Flood height never change a crop's dates or planned feed.
15. No bare month lies between a cover in a lane and a crop that's its next step.
16. A plan with no covers has exactly the dates and the printout that it had before there were covers.
17. Undo and then redo, straight after a change, leaves selected just what the change did.
18. A crop is reported as held back exactly when the step just before it is a cover, and it would be
    sown earlier with that one step taken out of the lane as it now stands. That changes no date.
19. Canceling a form leaves the plan, its file and what can be undone or redone as they were before
    the edit began.

## Other rules that a user would notice
- Time goes in whole months. A crop has its field from its sowing month through its harvest month,
  and the next can be sown in the month after.
- A gap is the whole months between one crop's harvest and the next's sowing, on the same field. A
  crop is related to itself. A past planting is never marked for its own gap.
- A short gap only warns. The crop keeps its dates.
- A rest is bare. A green fallow is a crop that gives no feed.
- A cover is sown as any crop is. If its next step is a crop, even another cover, that's sown when
  it would have been without the cover, and the cover stays through the month before. If the cover
  isn't sown before then, the crop is held back to its first sowing month after the cover's. Before a
  rest, or at the end of its lane, a cover stays for its Months.
- A past planting neither gives nor gets "Held back", and moving the start can change or clear it.
- A field's details have one "Held back" line, the selected crop's or else the first. It keeps to one
  row, whose two names share what the dates leave. Beside it, a "Too soon" that would take more than
  four rows has its names cut too. The printout has every such line whole, below any "Too soon".
- A cover's last month counts as its harvest month. A past planting keeps its dates, cover or not.
- Cover is yes or no, in capitals or not, and anything else is refused, even a blank. So is a cover
  with a Feed above 0, in the form or in a file. A crop that gives no feed needn't be a cover.
- The Crops page says "cover" in place of a cover's feed.
- A crop is harvested once, in its last month, for its field's area times its yield. Nothing is
  rounded.
- A ley of several years is entered as several steps. Each is a new sowing, so its family's gap
  applies, and the Crops page says so.
- A flood that takes a crop takes its whole harvest. Later crops keep their dates.
- A year's worst flood is the one, in a flood month within the plan, that takes most from that year's
  feed. It may come in an earlier year, and the earliest wins a tie. "Later" has none.
- Each year is held against the whole need, even if the plan starts partway through it. Spare feed
  isn't carried over. Exactly enough is "0 t spare", and with a need of 0 there's no margin.
- Past plantings, crops that give no feed and crops due after the plan's end can all be at risk. The
  Risk page's list of a year's loss leaves out those that give no feed.
- The crop list shows no marks when it's for a past planting, whose dates are still to be typed.
- In a field's details and the crop list, names are cut before either warning is.
- The top row drops the program's name if the pages' names and the plan's dates need the room.
- If the Risk page's figures are too wide for one row, each year takes two.
- A total that's too wide for its year in the chart drops its " t". If it's still too wide, it's cut
  off with "…". The printout has it in full.
- In the chart, the years and their totals' digits get room first, then the fields' names, and then
  wider months. On the Flood page, the names of fields and of crops share the spare room.
- If the Flood page's table hasn't room for every year, it keeps the years with a loss, earliest
  first, and then the nearest from the flood's year on. The headline always has the whole loss.
- The list of bare winters under the chart gets two rows, and ends with "…" if there are more.
- A plan ends with a December. Crops that are harvested after that keep their dates, and their feed
  is totaled under "Later". Checks for bare months and trial floods stop at that December. So
  a field with no bare winter is only "Covered in winter up to" then. The printout, whose first line
  has the plan's dates, says "Bare in winter: never".
- A past planting has to be sown before the plan starts, but may still be standing then, and the lane
  waits for it. Its feed counts if it's harvested in the plan's first year or after.
- A new plan starts this month (in UTC), and runs for four calendar years with a winter of Nov-Feb.
- A new plan, or a file that doesn't give them, has a need of 0, floods in Oct-Mar and no flood
  height. A crop survives no water unless it's given a depth, and isn't a cover unless it's made
  one. The sample farm has no covers.
- The start doesn't follow the clock. When it's moved later, each crop sown before it becomes a past
  planting, even if it's still standing, and a message says how many did. A rest that's over goes,
  and one that's under way keeps its remaining months. One `u` takes all of that back.
- Such a move is refused if one of those crops is due after 9999, which a past planting can't record.
- Moving the start earlier refits every lane from the new month. It's refused unless every past
  planting was sown before that.
- A field that's exactly as high as a flood stays dry, and a crop survives exactly its own depth.
- Names that differ only in case are the same. A crop or a family that's in use can't be removed.
- If a crop's form names a new family, the family's form follows. The two are one change, made only
  when that's accepted, and Escape there drops both. The name can be corrected there, but not to that
  of a family that exists.
- The sample farm is offered only to a plan with no fields or families, and replaces its settings.
- Numbers have two places at most, and go up to 100,000 ha, 1,000 t/ha, 10,000 m either side of the
  mark, 10,000 m of depth, a need of 10,000,000 t, 1,200 months and 100 years.
- A change that can't be saved is taken back. If something else has changed the file, its plan is
  shown instead, any dialog closes, and the undo history is dropped. The page and the trial flood stay.
  So do the selected field, crop, family and year, by name, and the lane's row, by position. In place
  of one that's gone, the first is selected.
- That message adds "Check what's selected." if what was selected on the page in view is gone, or on
  the Lanes page if the selected field's steps or past plantings have changed.
- If the file is missing, the next change is saved in a new file of the same name. If that fails, the
  message says that the screen has the only good copy.
- If what's there isn't a valid plan, the change is taken back, and the message says that the screen
  has the only good copy, and to move the file away.
- Quitting doesn't look at the file, so one that's missing or damaged is noticed only at a change.
- `x` removes without asking first, even a field with all its past plantings.
- Undo goes back as far as the start of the session. `U` redoes as far as the undos went, on any
  page, and saves each time. Neither turns the page.
- On the page where a change was made, `u` selects what was selected just before it, and `U` what was
  just after it. The field and its row go back like that whatever the change's page. A crop, a family
  or a year on another page stays selected, unless the change itself moved that selection.
- A new change to the plan drops what could be redone, and so does whatever drops the undo history.
  A trial flood doesn't, and nor does an edit that's refused, taken back or changes nothing.
- `p` replaces floodplain.txt in the working folder, unless a valid plan is kept there, or this one
  is going to be. It prints the plan on the screen, without looking at the file, and leaves out the
  trial flood.
- The printout ends with "Flood risk" only if there's a need or a flood height.
