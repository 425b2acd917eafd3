# Floodplain

Floodplain plans crop rotations for a farm whose low fields flood. You put crops and rests in order
in a lane for each field. It fits the dates to your sowing windows, marks related crops that come too
soon, shows the bare months, totals each year's feed, and tells you how much of it a flood would take.
Give it your stock's need and a flood height, and it shows whether they're fed after each year's
worst flood.

## Try it

You need a terminal of 80 by 24 or more. In this folder, build the program, and open a file that
doesn't exist yet:

    stet build
    tmp/main farm.json

The plan is empty, so press `t` to try a sample farm. The sample's dates follow the current year.
Those below are for 2027, and in another year you'll see the same months and amounts.

```
                  ▏2027       ▏2028       ▏2029       ▏2030       ▏Later
 Field     Height JFMAMJJASONDJFMAMJJASONDJFMAMJJASONDJFMAMJJASONDJFMAMJJASOND
▸Top Field   14.5 ▏Wheat─···****··▏Kale───**·▏Fodder▏CoveBarley!Wheat─────
 Church Piece   9 **Barley▏Grass ley──·!Beans──···▏Wheat─────▏Grass ley──
 Long Meadow  3.2 **·▏Maize▏Wheat─────zz****·▏Fodder▏Cove▏Maize·**
 River Ham    1.8 ▏Gr▏Grass ley──▏Maize▏Cove··▏Kale───**Barley··**
 Feed             ▏284.75 t   ▏403 t      ▏332 t      ▏236 t      ▏93 t
                  · bare   z rest   * bare in winter   ! too soon
```

Press `6` for the Risk page, which holds each year's feed against a need of 250 t:

```
 Year     Planned    Worst flood     Lost        Left           Margin
 2027    284.75 t              -        -    284.75 t    34.75 t spare
 2028       403 t       Oct 2027     64 t       339 t       89 t spare
 2029       332 t       Oct 2029    218 t       114 t      136 t short
 2030       236 t       Mar 2030     55 t       181 t       69 t short
```

Press `↓` twice and then Enter, to try the third year's worst flood:

```
 A flood to 4 m in Oct 2029 would take 218 t of feed.

 Top Field             14.5 m  Fodder beet, due Oct 2029         96 t safe
 Church Piece             9 m  Wheat, due Jul 2030               36 t safe
 ≈≈≈≈≈≈≈≈≈≈≈≈≈≈≈≈≈≈≈      4 m ≈≈≈≈≈≈≈≈≈≈≈≈≈≈≈≈≈≈≈≈≈≈≈≈≈≈≈≈≈≈≈≈≈≈≈≈≈≈≈≈≈≈≈≈
 Long Meadow            3.2 m  Fodder beet, due Oct 2029        128 t lost
 River Ham              1.8 m  Kale, due Dec 2029                90 t lost
```

Press `q` to quit. Every change is saved at once, so the sample is now in farm.json. A trial flood is
never saved or printed. This prints the plan field by field:

    tmp/main farm.json --print

The printout begins like this. If there's a need or a flood height, it ends with the Risk page's table.

```
Crop rotation, Jan 2027 - Dec 2030
Winter is Nov-Feb.

Top Field: 6 ha, 14.5 m high
============================
past  Wheat        Sep 2026 - Jul 2027  48 t
   1  Kale         May 2028 - Dec 2028  54 t
   2  Fodder beet  Apr 2029 - Oct 2029  96 t
   3  Cover rye    Nov 2029 - Mar 2030   0 t
   4  Barley       Apr 2030 - Sep 2030  33 t
   5  Wheat        Oct 2030 - Aug 2031  48 t
      ! Too soon: 0 months after Barley (Sep 2030); the gap for Cereals is 12

Bare:           Aug 2027 - Apr 2028, Jan 2029 - Mar 2029
Bare in winter: Nov 2027 - Feb 2028, Jan 2029 - Feb 2029
Feed:           2027: 48 t, 2028: 54 t, 2029: 96 t, 2030: 33 t, Later: 48 t
```

## Plan your own farm

Open another new file. Enter your fields on page 2 and your crops on page 3, and then put crops and
rests in order on page 1.

| Page | Keys |
|-|-|
| Any | `1` to `6` choose a page, `s` sets the start, years, winter, need, flood months and flood height, `u` undoes, `U` redoes, `p` prints to floodplain.txt in the working folder, and `q` quits |
| 1 Lanes | `↑` `↓` choose a field and `←` `→` a step. `a` adds a crop, `r` a rest and `h` a past planting. `e` edits, `x` removes, `<` `>` reorder, and `[` `]` show other years |
| 2 Fields, 3 Crops, 4 Families | `a` adds, `e` edits and `x` removes. A family holds the gap that you want between its crops, and a crop the depth of water that it survives and whether it's a cover |
| 5 Flood | `←` `→` change the month, `↑` `↓` the height by 10 cm and `+` `-` by a metre. `e` lets you type them |
| 6 Risk | `↑` `↓` choose a year, and `PgUp` `PgDn` scroll the crops that it loses. Enter tries its worst flood on the Flood page |

### Flood risk

A year's worst flood is the one flood, of your flood height and in one of your flood months, that
takes most from its feed. So **a year's margin allows for one flood,** though floods in two winters can
both take from it. A crop that any such flood within the plan would take is marked "≈ at risk" in its
field's details, the crop list and the printout.

### As the years go by

Move the start on with `s`. The crops sown before it become past plantings, and every crop keeps its
dates. **Moving the start later can't be undone after you quit,** so check the year that you type.

### Cover crops

Set a crop's Cover to yes to leave it in until you need the field. A cover gives no feed, and the
Crops page says "cover" in that column. If its next step is a crop, that's sown when it would have
been without the cover, and the cover stays through the month before, whatever its Months. Before a
rest, or at the end of its lane, it stays for its Months. If the cover wouldn't be sown before the
next crop is due, it's sown all the same, and that crop waits for its next sowing month, which may
be a year on. Its field's details and the printout then say so, as in "Held back: Barley from Mar
2027 to Mar 2028, by Cover rye".

### Undo and saving

On the page where a change was made, `u` selects what was selected just before it, and `U` what was
selected just after it.

If another copy of the program has changed the file, your change is refused and that copy's plan is
shown, with your page and selection kept. If what you had selected is gone, or its lane has changed,
the message says "Check what's selected."

If the file goes missing while you work, your next change makes it anew. If it's damaged, changes
are taken back, and the screen has the only good copy. Move the file away and make a change before
you quit.

### Long names

In the chart, a field's details, the crop list and the Flood page, a column of names is as wide as
its longest name, as far as there's room beside the years, dates, figures and warnings. A name that
still doesn't fit ends in "…", so two that differ only after that look alike until you widen the
terminal. A crop's block in the chart is only as wide as its months, and holds as many letters of
the name as fit.

## What's proved

`stet prove` shows that these hold for every plan.

### Dates
- A field never carries two crops at once, counting past plantings.
- Each crop in a lane is sown in its first sowing month once the plan has begun and the step before
  it is over. It stays for its Months, unless it's a cover whose next step is a crop.
- Such a cover stays until that crop is sown, so no bare month lies between them.
- That crop keeps the date it would have had without the cover, provided the cover is sown before
  that date. Otherwise it waits for its first sowing month after the cover is sown, which can be a
  year later.
- When the start moves later, each field has the same crops as before, in the same order and with
  the same dates.

### Warnings and feed
- A crop in a lane is marked "too soon" exactly when it's sown less than its family's gap after a
  harvest of that family on that field, past or planned. The warning gives the latest such crop, its
  month of harvest, the whole months between them and the gap. A rest or a past planting is never
  marked.
- A crop is "held back" exactly when the step before it is a cover, and it would be sown earlier with
  that step taken out. The warning has both names and both dates. A past planting neither gives nor
  gets it.
- A field's bare spells are exactly the plan's months with no crop, and its bare winters are exactly
  those of them in winter. Both are in order, with no month twice and no run split in two.
- A harvest is its field's area times its crop's yield. A year's feed, for a field or the farm, is
  the sum of the harvests taken in that year, and "Later" has those after the plan's end. Together,
  the totals count every harvest from January of the plan's first year on, once, past or planned.

### Floods
- A flood drowns a crop exactly when it's in the ground that month and the water on its field is
  deeper than it survives. What a field or the farm loses from a year is the whole harvest of the
  drowned crops that were due in it. That's never more than the year's feed, and higher water in the
  same month never takes less.
- A crop is "at risk" exactly when a flood that you plan for would take it. That's a flood in one of
  your flood months, at or below your flood height, between the plan's start and its end. A crop
  that only a later flood would take isn't marked.
- No one flood that you plan for takes more from a year than the Risk page's loss. The worst flood
  that it names takes exactly that, and every earlier one takes less. If nothing can be lost, it
  names none.
- A year's margin is its feed less that loss and the need, and is "short" only below zero.
- The need, the flood months, the flood height and the depths that crops survive change no crop's
  dates or harvest.

### Changes to the plan
- The Flood page, its form and the Risk page never change the plan themselves. (`u`, `U` and `s` do,
  there as on any page.) A key that doesn't change the plan doesn't save it.
- An edit or a form that's refused leaves the plan as it was, and what can be undone or redone. So
  does a form that leads on to another, as a crop's does for a new family.
- An undo and then a redo give exactly the plan that you had, with the same changes to undo or redo.
- Straight after a change, they leave selected what the change selected, provided that the crop,
  family and year selected before it existed.
- Taking on another copy's plan keeps the page, and leaves nothing to undo or redo.

## What's checked

Each edit, and each file that's read, is checked for four things: names are distinct, every crop and
family that's named exists, no cover gives feed, and past plantings were sown before the plan starts.
The proofs don't rule out a crash, such as on looking up a crop that doesn't exist, which this check
is there to prevent.

The compiler checks that files are written only by two library calls that replace a whole file.

## What's only tested

The proofs start from the plan, and stop at the dates, warnings and amounts that are worked out from
it. The rest is only tested, by `stet test --scripts`.

- **Keys and forms.** Tests check that each key and box does the right thing, that dates and windows
  are read rightly, that a good edit is accepted and saved, and that Escape just closes a form.
- **Screens and the printout.** Tests check the wording and layout of every answer, with names of up
  to 90 columns on screens of 80 to 200. They also check the crop list's previews, which of a field's
  warnings its details show, how the Flood page picks out the standing crops before it adds them up,
  and the Risk page's list of the crops that make up a loss.
- **Moving the start.** Tests check which crops become past, what's left of the rests, and that the
  lanes' "too soon" warnings stay the same, over as many as three moves in a row.
- **Undo.** Tests check that an undo by itself brings back the plan from before the change, that no
  edit moves the selection after its change, and what an undo or a redo selects at other times. They
  compare with a list of the plans and selections that there have been.
- **Saving.** The tests include crashes, a failing disk, and a whole session in which a trial flood
  writes nothing. They run two copies at once, and check the message and what's then selected. They
  delete, cut and replace the file between edits, and check that one that isn't a valid plan is never
  overwritten, and that a printout never takes a plan's place.
- **Older files.** Tests open and print the sample as it was saved before the Risk page
  (test/sample_before_risk.json) and before covers (test/sample_before_covers.json).

The chart's marks and totals, the warnings and bare winters under it, the counts on the Fields page,
the crop list's previews, the Flood and Risk pages, the printout and moving the start are compared
with a slow model (src/diary.tests). Those tests use generated farms of two fields and up to three
years, with any starting month, winter and run of flood months, and with covers or without. The chart
is tried at one to four columns a month, and a year at a time. The Flood page's table is also tried
with up to 36 years, and both pages' tables with any area and yield.
