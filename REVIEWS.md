# Reviews

## 2027-01-08, of cd2a2b5

I tried the built page in Chromium, with mouse, keyboard and touch, and found one small bug.

### Bug: the first brush after typing a reason does nothing

- **Input.** In "Dirty dishes", exclude sizes under 150. Click that exclusion's reason, and type
  "debris" without pressing Enter. Then drag with the mouse across the histograms, from their right
  end to about 775.
- **Right answer.** A second exclusion, "Sizes over 775 µm²", of 61 cells. README.md says that a drag
  brushes away a range, and this one does if no reason was typed or if Enter was pressed.
- **What it did.** There was no band, no exclusion and no message. The same drag worked the second
  time. A finger's drag works the first time.

### For the owner to decide

Each of these was seen. None breaks a rule as README.md gives it, but each could hurt a user.

1. **A range for one day can be very uneven, and get the all-clear.** Take four days, D1 to D4, with
   100 cells of each treatment on each. Control's are 200, and Drug's are 210, 205, 215 and 198 by
   day. Make 90 of D1's Drug cells and 48 of its Control cells 20, and exclude sizes under 150 on D1.
   The difference goes from −14.1 to +7.00, and the page says "no exclusion is lopsided". The record
   gives 22.5% and 12.0%, and not that day's 90% and 48%. README.md names this gap for "a long study",
   but four days are enough. Should such a range be judged within its day too?
2. **A table that's too big to save is lost at a reload, with all the work on it.** One of 24,000
   cells and 6.3 MB is accepted, and a notice says that changes couldn't be saved. Once that's
   dismissed, later exclusions and reasons go unsaved with no notice. A reload doesn't ask first, and
   opens the previous table. Thirty more columns of measurements are enough to reach that size.
   README.md says that 50,000 cells work, and gives no limit in bytes.
3. **Thousands separators can be read as decimal marks, with no warning.** In a table with semicolons,
   the sizes `1.500`, `950`, `980` and `1.020` are read as 1.5, 950, 980 and 1.02. In one with tabs,
   `1,500` is rightly refused, but if another row has the slip `1,20`, it's accepted as 1.5.
4. **A placeholder counts as an experiment.** With days Mon and Tue, and the ditto mark `〃` under Mon
   in both treatments, n is 3. The dialog also counts `“` or `NA` as a day. It gives the number of
   days, but not their names.
5. **The thresholds for "far more" let real imbalances through.** There's no lopsided warning for a cut
   of 29% against 15%, or of 99% against 85%, or for a dish of 9 cells in 600. In my tables each one
   turned a negative difference into a clear positive one. The page did warn of the changed conclusion.

### What else I tried, and found right

- **The proved rules.** On 60 drawn studies, with shuffled rows, missing treatments and 177 exclusions
  of every kind, I compared the page with a separate model. They agreed on each cell's exclusion in the
  record and the saved table, on n, m, the differences, p, Holm's p and the verdicts, and on each
  exclusion's lopsided warning and the carrying days.
- **Tables.** About 30, with semicolons, decimal commas, old Mac line ends, R's and ImageJ's layouts,
  stray quotes, the same table twice, markup in names, and sizes of 0, 1e-30 and 1e15. A saved table of
  cells can be pasted again, though "-/-" keeps its apostrophe.
- **Changes.** Odd limits in English and German, brushes past either end, double clicks, Ctrl+Z in
  fields and in the dialog, two tabs, replacing a table and undoing that, and a 360-pixel screen.
- **Size.** About 50,000 cells, in up to 2,000 dishes, 100 treatments or 100 days, load in 7 to 20 s. A
  click then takes 1 to 2 s, and 3.5 s with 96 treatments and 40 exclusions.
