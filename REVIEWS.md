# Reviews

## 2027-01-08, of cd2a2b5

I tried the built page in Chromium, with mouse, keyboard and touch, and found one small bug.

### Bug: the first brush after typing a reason does nothing

- **Input.** In "Dirty dishes", exclude sizes under 150. Click that exclusion's reason, and type
  "debris" without pressing Enter. Then drag with the mouse across the histograms, from their right
  end to about 775.
- **Right answer.** A second exclusion, "Sizes over 775 µm²", of 61 cells. README.md says that a drag
  brushes away a range, and this one does if no reason was typed or if Enter was pressed.
- **What it did.** There was no band, no exclusion and no message. The same drag worked the second
  time. A finger's drag works the first time.

### For the owner to decide

Each of these was seen. None breaks a rule as README.md gives it, but each could hurt a user.

1. **A range for one day can be very uneven, and get the all-clear.** Take four days, D1 to D4, with
   100 cells of each treatment on each. Control's are 200, and Drug's are 210, 205, 215 and 198 by
   day. Make 90 of D1's Drug cells and 48 of its Control cells 20, and exclude sizes under 150 on D1.
   The difference goes from −14.1 to +7.00, and the page says "no exclusion is lopsided". The record
   gives 22.5% and 12.0%, and not that day's 90% and 48%. README.md names this gap for "a long study",
   but four days are enough. Should such a range be judged within its day too?
2. **A table that's too big to save is lost at a reload, with all the work on it.** One of 24,000
   cells and 6.3 MB is accepted, and a notice says that changes couldn't be saved. Once that's
   dismissed, later exclusions and reasons go unsaved with no notice. A reload doesn't ask first, and
   opens the previous table. Thirty more columns of measurements are enough to reach that size.
   README.md says that 50,000 cells work, and gives no limit in bytes.
3. **Thousands separators can be read as decimal marks, with no warning.** In a table with semicolons,
   the sizes `1.500`, `950`, `980` and `1.020` are read as 1.5, 950, 980 and 1.02. In one with tabs,
   `1,500` is rightly refused, but if another row has the slip `1,20`, it's accepted as 1.5.
4. **A placeholder counts as an experiment.** With days Mon and Tue, and the ditto mark `〃` under Mon
   in both treatments, n is 3. The dialog also counts `“` or `NA` as a day. It gives the number of
   days, but not their names.
5. **The thresholds for "far more" let real imbalances through.** There's no lopsided warning for a cut
   of 29% against 15%, or of 99% against 85%, or for a dish of 9 cells in 600. In my tables each one
   turned a negative difference into a clear positive one. The page did warn of the changed conclusion.

### What else I tried, and found right

- **The proved rules.** On 60 drawn studies, with shuffled rows, missing treatments and 177 exclusions
  of every kind, I compared the page with a separate model. They agreed on each cell's exclusion in the
  record and the saved table, on n, m, the differences, p, Holm's p and the verdicts, and on each
  exclusion's lopsided warning and the carrying days.
- **Tables.** About 30, with semicolons, decimal commas, old Mac line ends, R's and ImageJ's layouts,
  stray quotes, the same table twice, markup in names, and sizes of 0, 1e-30 and 1e15. A saved table of
  cells can be pasted again, though "-/-" keeps its apostrophe.
- **Changes.** Odd limits in English and German, brushes past either end, double clicks, Ctrl+Z in
  fields and in the dialog, two tabs, replacing a table and undoing that, and a 360-pixel screen.
- **Size.** About 50,000 cells, in up to 2,000 dishes, 100 treatments or 100 days, load in 7 to 20 s. A
  click then takes 1 to 2 s, and 3.5 s with 96 treatments and 40 exclusions.

## 2027-01-08, of bbe56aa

A second look at the same code, in Chromium, where the first review didn't go. I found one more small
bug, and no wrong figure from a table that was read as it was meant.

### Bug: "Show more" never gets past a warning that's taller than the panel

- **Input.** Use a window whose page is 1366 by 650. Paste a table with the columns day, treatment and
  size, and one cell of each treatment on each of Mon, Tue and Wed. Control's are all 100. Each of
  "Compound 1" to "Compound 40" has 150, 151 and 152, by day. Exclude Wed, and then sizes over 150.
  Press "6 warnings in all. Show more" again and again.
- **Right answer.** All six warnings come into sight in turn, as they do with 24 compounds. The owner's
  rule 4 in README.md says that pressing the notice scrolls to the next.
- **What it did.** It went back and forth between the first two. The last four never appeared, and
  they include "Mon carries the result" and both lopsided warnings. With Wed and Tue excluded instead,
  it sticks from 35 compounds at that size, and with 60 at 1920 by 950. The mouse wheel does reach the
  hidden warnings.

### For the owner to decide

Each of these was seen. None breaks a rule as README.md gives it, but each could hurt a user.

1. **A day that's spelled two ways raises n, with no warning.** Give Control 100 and Drug 110, 111, 116
   and 117 on "Day 1", "Day1", "Day 2" and "Day 02". The page says n = 4, p = 0.005 and "Clearly
   larger". With the names mended, it's n = 2, p = 0.139 and "No clear difference". The dialog warns of
   1 beside 01, but not of these, or of "2026-11-03" beside "2026-11-3". Nor does it warn of names
   that look the same, such as "Exp-1" with a plain and a no-break hyphen, or a Latin and a Cyrillic A.
2. **The record doesn't say which column was measured.** With CellProfiler's headings,
   `AreaShape_BoundingBoxArea` is guessed over a later `AreaShape_Area`, and so is
   `AreaShape_Center_X`. The dialog shows the guess, but after that the page and the record say only
   "size". In my table that gave +100, where the cells' areas differed by −10.
3. **A row whose values have slipped a column can be accepted, with no warning.** Under
   `day,treatment,dish,size,notes`, the row `Mon,Drug,A,1,250` is a cell of size 1. Under
   `day,treatment,dish,size,circularity`, the short row `Mon,Drug,412,0.8` is a cell of 0.8 in a new
   dish "412", which has a full vote in its day's mean.
4. **Exclusions and reasons can't be carried to another table, or got back from a saved file.**
   README.md says that a mended table starts with none. So does the very same table, pasted again. The
   dialog warns of that, and Undo brings the work back, but only until a reload. The saved table of
   cells is no way back: its "excluded by" column is ignored without a word, and the record then says
   "Excluded: 0 cells".
5. **Of several files dropped on the dialog, only the first is read.** With one for Mon and Tue and one
   for Wed and Thu, it shows a green "2 independent experiments", and doesn't mention the other file.
6. **On a phone, the pinned summary can cover most of the dishes.** Take 100 dated days, each with
   Control and one of 25 drugs, four days to a drug. The summary lists the 96 days that "can't count
   toward n", and fills 497 of the screen's 740 pixels. With 30 days it fills 168.

### What else I tried, and found right

- **The figures that the first review didn't compare.** On 50 drawn studies with 170 exclusions, and
  any treatment as the control, a separate model agreed with the page. That covered the shares of
  variation, the pooled p, the percentage change, the interval without each day, the table of dishes,
  and the saved overview's differences, intervals, n and p. It also covered the warnings of a changed
  conclusion, of deciding and unpaired days, and of the exclusions and the ranges taken together. The
  copied record was the same as the saved one.
- **Random use.** About 2,000 actions on the samples and on tiny, tied, all-zero, huge and
  right-to-left tables, with Undo and Escape during a brush. There was no error, NaN or misplaced
  reason, and each of 36 reloads kept the record.
- **Saved work.** A reason that's still being typed survives a reload, leaving the page and closing the
  tab. Saved work that's cut short, and a saved table that's refused, each draw their notice and can
  be downloaded.
- **Files.** A byte-order mark and mixed line ends are read. UTF-16, Latin-1 and nine kinds of malformed
  size are refused.
- **Layout.** The overview's rows didn't move the dishes at six widths from 360 to 1400. The table of
  dishes sorts by each column.
- **Size.** 50,000 cells sorted by size, in up to 2,000 dishes with accented names, take at most 15 s to
  preview, and as long again to open. With 384 dishes, the 150th exclusion takes 1 s.
