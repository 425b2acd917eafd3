# Floodplain

A crop rotation planner for a farm whose low fields flood. You put crops and rests in order in a lane
for each field. It fits the dates to your sowing windows, marks related crops that come too soon,
shows the bare months, totals each year's feed, and tells you how much of it a flood would take.
Give it your stock's need and a flood height, and it shows whether they're fed after each year's
worst flood.

```
                  ▏2027       ▏2028       ▏2029       ▏2030       ▏Later
 Field     Height JFMAMJJASONDJFMAMJJASONDJFMAMJJASONDJFMAMJJASONDJFMAMJJASOND
▸Top Field   14.5 ▏Wheat─···****··▏Kale───**·▏Fodder▏CoveBarley!Wheat─────
 Church Piece   9 **Barley▏Grass ley──·!Beans──···▏Wheat─────▏Grass ley──
 Long Meadow  3.2 **·▏Maize▏Wheat─────zz****·▏Fodder▏Cove▏Maize·**
 River Ham    1.8 ▏Gr▏Grass ley──▏Maize▏Cove··▏Kale───**Barley··**
 Feed             ▏284.75 t   ▏403 t      ▏332 t      ▏236 t      ▏93 t
                  · bare   z rest   * bare in winter   ! too soon
```

## Running it

    stet build
    tmp/main farm.json            # plan, in a terminal of 80 by 24 or more
    tmp/main farm.json --print    # print the plan field by field

A new plan is empty. Press `t` to try a sample farm, or enter your own on pages 2 and 3. Every change
is saved at once. As the years go by, move the start on with `s`: the crops sown before it become
past plantings, and every crop keeps its dates. Moving the start later can't be undone after you
quit, so check the year that you type.

On the page where a change was made, `u` selects what was selected just before it, and `U` what was
selected just after it. If another copy has changed the file, your change is refused and that copy's
plan is shown, with your page and selection kept. If what you had selected is gone, or its lane has
changed, the message says "Check what's selected."

If the file goes missing while you work, your next change makes it anew. If it's damaged, changes
are taken back, and the screen has the only good copy: move the file away and make a change before
you quit.

| Page | Keys |
|-|-|
| Any | `1` to `6` choose a page, `s` sets the start, years, winter, need, flood months and flood height, `u` undoes, `U` redoes, `p` prints to floodplain.txt, `q` quits |
| 1 Lanes | `↑` `↓` choose a field and `←` `→` a step. `a` adds a crop, `r` a rest and `h` a past planting. `e` edits, `x` removes, `<` `>` reorder, and `[` `]` show other years |
| 2 Fields, 3 Crops, 4 Families | `a` adds, `e` edits and `x` removes. A family holds the gap that you want between its crops, and a crop the depth of water that it survives and whether it's a cover |
| 5 Flood | `←` `→` change the month, `↑` `↓` the height by 10 cm and `+` `-` by a metre. `e` lets you type them |
| 6 Risk | `↑` `↓` choose a year, and `PgUp` `PgDn` scroll the crops that it loses. Enter tries its worst flood on the Flood page |

Set a crop's Cover to yes to leave it in until you need the field. A cover gives no feed, and the
Crops page says "cover" in that column. If its next step is a crop, that's sown when it would have
been without the cover, and the cover stays through the month before, whatever its Months. Before a
rest, or at the end of its lane, it stays for its Months. If the cover wouldn't be sown before the
next crop is due, it's sown all the same, and that crop waits for its next sowing month, which may
be a year on. Its field's details and the printout then say so, as in "Held back: Barley from Mar
2027 to Mar 2028, by Cover rye".

A year's worst flood is the one flood, of your flood height and in one of your flood months, that
takes most from its feed. So a year's margin allows for one flood, though floods in two winters can
both take from it. A crop that any such flood within the plan would take is marked
"≈ at risk" in its field's details, the crop list and the printout. If there's a need or a flood
height, the printout ends with the Risk page's table:

```
Year   Planned  Worst flood   Lost      Left         Margin
2027  284.75 t            -      -  284.75 t  34.75 t spare
2028     403 t     Oct 2027   64 t     339 t     89 t spare
2029     332 t     Oct 2029  218 t     114 t    136 t short
2030     236 t     Mar 2030   55 t     181 t     69 t short
```

In the chart, a field's details, the crop list and the Flood page, a column of names is as wide as
its longest name, as far as there's room beside the years, dates, figures and warnings. A name that
still doesn't fit ends in "…", so two that differ only after that look alike until you widen the
terminal. A crop's block in the chart is only as wide as its months, and holds as many letters of
the name as fit.

## What's proved

Dates:
- A field never carries two crops at once, counting past plantings.
- Each crop in a lane is sown in its first sowing month once the plan has begun and the step before
  it is over. It stays for its Months, unless it's a cover whose next step is a crop.
- Such a cover stays until that crop is sown, so no bare month lies between them.
- That crop keeps the date it would have had without the cover, provided the cover is sown before
  that date. Otherwise it waits for its first sowing month after the cover is sown, which can be a
  year later.
- When the start moves later, each field has the same crops as before, in the same order and with
  the same dates. Which crops become past, what's left of the rests, and that the lanes' "too soon"
  warnings stay the same, are only tested.

Warnings and feed:
- A crop in a lane is marked "too soon" exactly when it's sown less than its family's gap after a
  harvest of that family on that field, past or planned. The warning gives the latest such crop, its
  month of harvest, the whole months between them and the gap. A rest or a past planting is never
  marked.
- A crop is "held back" exactly when the step before it is a cover, and it would be sown earlier with
  that step taken out. The warning has both names and both dates. A past planting neither gives nor
  gets it. Which of a field's warnings the details show is only tested.
 are exactly the plan's months with no crop, and its bare winters are exactly
  those of them in winter. Both are in order, with no month twice and no run split in two.
- A harvest is its field's area times its crop's yield. A year's feed, for a field or the farm, is
  the sum of the harvests taken in that year, and "Later" has those after the plan's end. Together,
  the totals count every harvest from January of the plan's first year on, once.

Floods:
- A flood drowns a crop exactly when it's in the ground that month and the water on its field is
  deeper than it survives. What a field or the farm loses from a year is the whole harvest of the
  drowned crops that were due in it. That's never more than the year's feed, and higher water in the
  same month never takes less. The Flood page picks out the standing crops before it adds them up,
  and that step is only tested.
- A crop is "at risk" exactly when a flood that you plan for would take it. That's a flood in one of
  your flood months, at or below your flood height, between the plan's start and its end. A crop
  that only a later flood would take isn't marked.
- No one flood that you plan for takes more from a year than the Risk page's loss. The worst flood
  that it names takes exactly that, and every earlier one takes less. If nothing can be lost, it
  names none. The list of the crops that make up the loss is only tested.
- A year's margin is its feed less that loss and the need, and is "short" only below zero.
- The need, the flood months, the flood height and the depths that crops survive change no crop's
  dates or harvest.

Changes to the plan:
- The Flood page, its form and the Risk page never change the plan themselves. (`u`, `U` and `s` do,
  there as on any page.) A key that doesn't change the plan doesn't save it.
- An edit or a form that's refused leaves the plan as it was, and what can be undone or redone.
- So does a form that leads on to another, as a crop's does for a new family. That Escape then just
  closes the form is only tested.
- An undo and then a redo give exactly the plan that you had, and the same history. That an undo by
  itself brings back the plan from before the change is only tested.
- Straight after a change, they leave selected what the change selected, provided that the crop,
  family and year selected before it existed. That no edit moves the selection afterwards, and what
  an undo or a redo selects at other times, are only tested.
- Taking on another copy's plan keeps the page, and leaves nothing to undo or redo. What's then
  selected, and the message, are only tested.

The proofs start from the plan, and stop at the dates, warnings and amounts that are worked out from
it. What lies on either side is only tested: that each key and box does the right thing, that a good
edit is accepted and saved, the crop list's previews, and putting the answers on the screen or on
paper. Nor do the proofs rule out a crash, such as on looking up a crop or a family that doesn't
exist, which the check below is there to prevent.

The compiler checks that files are written only by two library calls that replace a whole file.
That a printout never takes a plan's place is only tested.

## What's only tested or checked

That names are distinct, that every crop and family that's named exists, that no cover gives feed,
and that past plantings were sown before the plan starts, is checked at each edit and whenever a
file is read.

The chart's marks and totals, the warnings and bare winters under it, the counts on the Fields page,
the crop list's previews, the Flood and Risk pages and the printout are tested against a slow model
(src/diary.tests). Those tests use generated farms of two fields and up to three years, with any
starting month, winter and run of flood months, and with covers or without. The chart is tried at
one to four columns a month, and a year at a time. The Flood page's table is also tried with up to
36 years, and both pages' tables with any area and yield.

That a file from before the Risk page opens and prints as it did is tested with the sample as that
program saved and printed it (test/sample_before_risk.json and .txt). The same goes for a file
from before covers (test/sample_before_covers.json and .txt).

Moving the start is tested against the same model, up to three times in a row. Undo and redo are
tested against a list of the plans and selections that there have been, and the columns of names with
names of up to 90 columns, on screens of 80 to 200.

These are only tested too: reading dates and windows, the wording of dates and amounts, the other
screens, what each edit does, and saving. The tests of saving include crashes, a failing disk, two
copies at once, and a whole session in which a trial flood writes nothing. They also delete, cut and
replace the file between edits, and check that one that isn't a valid plan is never overwritten.
