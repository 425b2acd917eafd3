# Floodplain

A crop rotation planner for a farm whose low fields flood. You put crops and rests in order in a lane
for each field. It fits the dates to your sowing windows, marks related crops that come too soon,
shows the bare months, totals each year's feed, and tells you how much of it a flood would take.

```
                  ▏2027       ▏2028       ▏2029       ▏2030       ▏Later
 Field     Height JFMAMJJASONDJFMAMJJASONDJFMAMJJASONDJFMAMJJASONDJFMAMJJASOND
▸Top Field   14.5 ▏Wheat─···****··▏Kale───**·▏Fodder▏CoveBarley!Wheat─────
 Church Piece   9 **Barley▏Grass ley──·!Beans──···▏Wheat─────▏Grass ley──
 Long Meadow  3.2 **·▏Maize▏Wheat─────zz****·▏Fodder▏Cove▏Maize·**
 River Ham    1.8 ▏Gr▏Grass ley──▏Maize▏Cove··▏Kale───**Barley··**
 Feed             ▏284.75 t   ▏403 t      ▏332 t      ▏236 t      ▏93 t
                  · bare   z rest   * bare in winter   ! too soon
```

## Running it

    stet build
    tmp/main farm.json            # plan, in a terminal of 80 by 24 or more
    tmp/main farm.json --print    # print the plan field by field

A new plan is empty. Press `t` to try a sample farm, or enter your own on pages 2 and 3. Every change
is saved at once.

| Page | Keys |
|-|-|
| Any | `1` to `5` choose a page, `s` sets the start, years and winter, `u` undoes, `p` prints to floodplain.txt, `q` quits |
| 1 Lanes | `↑` `↓` choose a field and `←` `→` a step. `a` adds a crop, `r` a rest and `h` a past planting. `e` edits, `x` removes, `<` `>` reorder, and `[` `]` show other years |
| 2 Fields, 3 Crops, 4 Families | `a` adds, `e` edits and `x` removes. A family holds the gap that you want between its crops |
| 5 Flood | `←` `→` change the month, `↑` `↓` the height by 10 cm and `+` `-` by a metre. `e` lets you type them |

## What's proved

- A field never carries two crops at once, counting past plantings.
- Each crop is sown in the first month of one of its windows in which the plan has begun and the
  step before it is over, and stays for its own number of months.
- The gap check objects exactly when an earlier crop of the same family, past or planned, was
  harvested within the family's gap.
- The bare spells that are listed, and those in winter, are exactly the plan's months with no crop.
- A flood drowns a crop exactly when it's in the ground that month on a field below the water. A
  field at or above the water loses no feed, and none loses more than it would have given that year.
- An edit that's refused leaves the plan as it was.

The Flood page is only lent the plan, so the compiler doesn't let it change it.

## What's only tested or checked

That names are distinct, and that every crop and family that's named exists, is checked at each edit
and whenever a file is read.

These are only tested: reading dates and windows, the amounts and yearly totals of feed and losses,
the chart with its marks, the other screens, the printout, undo and saving. The tests of saving
include crashes, a failing disk, two copies at once, and that a trial flood writes nothing.
