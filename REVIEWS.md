# Reviews

## 2027-01-08, at 5a0eb50

One bug, in undo and redo. No wrong date, warning, total or loss was found, and no panic.
"The sample" is a new file and `t`, starting in Jan 2027, at 80 by 24.

### Bug: undo and redo can select something that wasn't changed, so `x` removes the wrong thing

NOTES.md says of `u` and `U`: "Both select the place where the change was made." Each row begins
with the sample.

| Input | Right answer | What the program did |
|-|-|-|
| `2`, `a`, a field New of 1 ha at 1 m. Then `u`, `U`, `x` | New is selected and removed, as it is without `u`, `U` | Removed Top Field, with its lane and past planting, and saved that |
| `a`, Cover rye. Then `u`, `U`, `x` | The new rye is selected and removed, as it is without `u`, `U` | Removed Top Field's past Wheat. 2027's feed fell from 284.75 t to 236.75 t |
| `3`, add Oats, add Peas, `x` to remove Peas. Then `u`, `x` | Peas comes back selected, and is removed again | Removed Oats |
| `3`, set Cover rye's Cover to yes, move up to Wheat. Then `u` | Cover rye is selected | Wheat stayed selected, after `U` too. The same happens with a gap on the Families page |

The message, "Removed. Press u to undo.", doesn't name what went. It can be undone until he quits.

### For the owner to decide

These are as README.md or NOTES.md describes them, or aren't ruled out, but could hurt.

1. **A cover can put a whole lane back a year, with no warning** (the open question in NOTES.md). In
   the sample, make Cover rye a cover, and add it first on Church Piece. Barley moves from Mar 2027
   to Mar 2028, every later crop moves a year too, and 2027 loses 24.75 t. The field is still bare
   in Jan - Feb 2027. The ticket says that the next crop "is sown when it would have been without
   the cover". Should such a cover be marked, or left unsown?
2. **A crop that stands only after the plan's end looks safe.** Set the sample's Years to 3. River
   Ham's Barley is still listed for Mar - Aug 2030, but loses its "≈ at risk". Should it say that
   it wasn't checked?
3. **Quitting doesn't notice a missing file.** Delete the file and press `q`: the program ends with
   status 0 and no message, and the plan is gone. Should quitting check?
4. **`p` can print an outdated plan.** Open a file twice, remove Top Field in one copy, and press `p`
   in the other. It's "ready to print", with Top Field. Should printing check the file?
5. **`p` replaces a damaged plan that's kept in floodplain.txt.** A plan there that lacked only its
   last three bytes was overwritten. Should `p` replace only an earlier printout?
6. **`x` removes a field and its history without asking.** After `2`, `x`, `q`, Top Field is gone
   for good. The bug above makes that likelier. Should the message name what was removed?

### What was tried, with nothing else found

- 3,000 random farms' printouts against a separate model: dates, gaps, bare months, feed, marks and
  the risk table. They had runs of covers, rests, standing past plantings, ties, water exactly at a
  crop's depth, the largest areas and yields, and lanes past 9999. The model took NOTES.md's answer
  to the open question.
- In a terminal: covers in the form, chart and crop list, two covers in a row, moving the start
  through a cover and back, odd numbers and names, and scrolling 60 fields over 30 years.
- A file cut short, moved away, changed by a second copy, reached by a link, or in a missing folder.
- 100 sessions of 1,500 random inputs, on screens from 10 by 3 to 200 by 60. Each left a valid plan.
- 200 fields, 108 crops and 100 years: no run of 20 keys took half a second.

## 2027-01-08, second review, at 4699efb

No new bug. The code is as the first review found it, so its bug and its questions are still open.
"The sample" is the same farm, start and screen.

### For the owner to decide

These too are as README.md or NOTES.md describes them, or aren't ruled out, but could hurt.

7. **A year can be "spare" though floods in two successive winters would leave it short.** In the
   sample, change River Ham's Maize to Kale. The Risk page gives 2028 "13 t spare". But 4 m in Oct
   2027 takes 64 t of wheat from it, and 4 m in Oct 2028 takes 90 t of kale: together, 51 t short.
   Only the worst one counts. Should the margin allow for a flood in each winter?
8. **After another copy has saved, trying `x` again removes something else.** Open the sample twice,
   and set Years to 5 in one. In the other press `2`, `End`, `x`, to remove River Ham. It says "Can't
   save", and jumps to the Lanes page and the first field. A second `x` removes Top Field's past
   Wheat, and saves that. Should the page and the selection stay?
9. **A mistyped start can't be put right after quitting.** Set the sample's Start to Jan 2072. It
   says that 20 crops became past plantings, and every lane is empty. Quit and open it again: Jan
   2027 is refused, so the 20 have to be removed and entered again. Should a move past the plan's end
   ask first, or an earlier start put such plantings back in their lanes?
10. **The Feed box's hint, "or 0 for cover", doesn't make a cover.** Add Vetch (Grasses, Sep-Nov, 5
    months), type 0 for Feed and press Enter. It's saved with Cover at no. First on Top Field, it
    comes off in Jan 2028, and Feb - Apr are bare before the Kale. Should the hint be reworded?
11. **A misspelt family can hide a warning.** Change Wheat's Family to "Cereal", and press Escape at
    the form that asks for its gap. That says "escape cancel", but Wheat stays in the new family, with
    a gap of 0, and Top Field's last Wheat loses its "too soon". Should Escape take both back?

### What was tried, with nothing found

- 300 sessions in a terminal, with the saved file compared after each action to a separate model of
  the edits: steps, past plantings, fields, renaming and removing crops and families, covers, moving
  the start either way, undo and redo. About 10,000 edits were accepted and 4,000 refused. Each edit
  made its own selection, so the first review's bug didn't come into it.
- 24 files edited by hand: unknown and repeated keys, overlapping and unsorted past plantings, a
  byte-order mark, a plan twice, a plan inside other JSON. Each was refused or printed as the sample.
- Pasted text, function keys, page keys in the crop list, a farm typed in one burst, and resizing or
  Ctrl-Z in a form. Names with wide, combining and joined characters, and starts in 0000 and 9999.
- Paging the Fields, Flood and Risk pages and the crop list, with 40 fields and up to 49 crops.
- Four signals, a closed terminal, 40 kills during runs of edits, a limit on the file's size, and a
  file damaged while a form was open. No save left a plan half written.
- floodplain.txt as a pipe, a folder, a link to itself and a hard or symbolic link to the plan, and
  the printout piped into the program.
- Moving the start 99 years on farms from 200 lanes of 100 crops to one of 1,200, in under 0.1 s.
  200 removals, undos and redos took about a second and 57 MB at most.
