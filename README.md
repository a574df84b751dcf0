# Cells, Dishes and Days

You've measured three thousand cells, but they came from four experiments. This page keeps each cell
in its dish and each dish in its day, so that your sample size is four. As you exclude debris or a
doubtful dish, it shows what that does to your conclusion, and writes a record for your notebook.

There's no server, and your data stays in your browser. The page is written in Stet, whose pages are
experimental, and it has only been tried in Chromium.

    stet run --watch    # serves the page, and needs Node 22.15 or later
    stet release        # writes it to site/dist

## A first analysis

The page opens on one of four made-up studies, each with its own trap. To try a table of your own,
press **Paste data**, paste this, and press **Use this table**. Each row is one cell.

```
day,treatment,dish,area (µm²)
Mon,Control,A,400
Mon,Control,A,420
Mon,Drug,A,450
Mon,Drug,A,470
Tue,Control,A,480
Tue,Control,A,500
Tue,Drug,A,534
Tue,Drug,A,554
Tue,Drug,A,40
Wed,Control,A,440
Wed,Control,A,460
Wed,Drug,A,492
Wed,Drug,A,512
```

Tuesday's "cell" of 40 µm² is a speck of debris. Under "What each exclusion did", type 100 beside
"Exclude sizes under", and press **Exclude**. The effect, which is Drug minus Control, now reads:

| | Difference | 95% CI | n | p | Verdict |
|-|-|-|-|-|-|
| Unfiltered | −4.00 µm² | −241 to +233 | 3 days | 0.949 | No clear difference |
| After exclusions | +52.0 µm² | +47.0 to +57.0 | 3 days | < 0.001 | Clearly larger |

Two warnings appear below it, because one exclusion made the discovery and only Drug lost anything.

> **The exclusions change the conclusion.** “No clear difference” has become “Clearly larger”, so
> report both.
>
> **Exclusion 1 falls harder on Drug.** It removes 1 of 7 Drug cells (14.3%), but 0 of 6 Control
> cells (0.0%).

Type "debris" as the exclusion's reason, and press **Save the record**. The record has both results,
the warnings, your reason and the number of the cell that went. You can copy it too.

You can also click a dish or a day to exclude it, or drag across the cells to brush away a range of
sizes. **Put back** removes an exclusion, and Ctrl+Z undoes a change. Further down the page are the
effect without each day, and the variation divided among treatments, days, dishes and cells.

## What is proved, and what is only tested

The proofs start from a table's rows, once they're read, and end at each treatment's figures and list
of warnings. They don't rule out that a calculation stops with an error. These things are proved:

- **The sample size is the number of days that have both treatments.** That holds before the
  exclusions, after each one, and with any day left out. Each cell is filed under the day and the
  treatment that its row names, and no day counts twice, however its name is capitalized.
- **Every excluded cell is counted exactly once** in the lists that the record is written from, under
  the first exclusion that catches it. Every other cell is kept, and the two add up to the cells
  measured. Excluding a dish leaves none of its cells behind. A range for one day catches only that
  day's cells, and just those that it would catch if it were for all days.
- **A lopsided exclusion always draws a warning,** in each of the ways that are listed under
  [Lopsided exclusions](#lopsided-exclusions). A warning's counts are true, and it names the two
  treatments with the widest gap, to within a millionth. An exclusion's own findings are in order,
  and never repeat their counts. A tenth of one treatment against a hundredth of another is always
  lopsided.
- **A day is said to carry the result just when it does,** which includes an effect that would vanish
  or turn round without it. Each effect is the mean of its days' differences, from the cells that are
  left at that step.
- **A changed verdict always draws a warning,** and the kinds of warning come in their order.
- **Adjusting never lowers a p or makes a difference clear,** and no exclusion lowers m, the number of
  comparisons that it allows for. With three or more treatments every p has an adjusted p, and m, the
  adjusted verdicts and their warnings are as [the rules](#three-or-more-treatments) say.
- **Each treatment but the control is compared with it,** and all of this holds for every such pair.
  Its figures and warnings don't depend on which pair is chosen.
- **Changing one exclusion leaves the others as they were,** with their order and reasons. A new table
  leaves your work on the made-up studies alone, and checking saved exclusions against their study
  never brings back an excluded cell.
- **Treatments get none of the variation when the effect is zero.**

Everything else is only tested. That includes:

- Reading a table, tidying its names, and guessing its columns and its control.
- Passing on the study, control and exclusions that you chose, and all that's shown, written or saved.
  So Undo, the notices, and the opening of work that was saved earlier are only tested.
- Each day's mean, the intervals, the p-values, the verdicts and the other shares of variation, and
  that the allowance for rounding is enough.
- That each p is raised as far as Holm's method says. The proof would accept one that wasn't raised.
- The warnings about a day that can't count or that decides the verdict, and that the size ranges'
  warning doesn't repeat another's counts.

The tests compare the statistics with published answers, the record and the shares of variation with
plain models on generated studies, and the charts with studies that were worked by hand.

## Rules and limits

### Tables

- A table needs columns for the day, the treatment and the size, and may have one for the dish. It can
  have 100 days, 100 treatments and 2,000 dishes. With 50,000 cells the brush lags, and with 2,000
  dishes too a change takes seconds, or twice as long with 100 treatments.
- The size's column is guessed first, and then the treatment's, the dish's and the day's. A heading
  that's just a known word beats one that only contains it, so "Area (µm²)" beats "Pixel size". Case
  and a unit in brackets are ignored. The sizes' heading can't be blank.
- The control is the first treatment that has just a control's name, or else the first that has one as
  a whole word, or else the first of all. A word ends at anything but a letter or a digit, so
  "DMSO 0.1%", "ctrl_1" and "Wild-type" count, but "WT1" and "siCtrl" don't.
- A row that can't be read stops the table, since skipping it would be an unrecorded exclusion. But a
  row whose values have slipped a column may be accepted.
- Two ditto marks stop the table, since they would hide what's between them in one quoted value. That
  check may refuse a real note, if two of its lines look like rows, or if it starts and ends with a
  separator or a line break.
- Sizes can't be negative, and must have no thousands separators, since 1.500 is read as 1.5.
- Names that differ only in case, or in the kind or number of spaces between their words, are the
  same. Two that differ only by an invisible character stop the table. "Day 1" and "Day1" are two
  days, and a placeholder such as NA is a day too.
- The dialog warns that Aa and aa are read as one treatment, and 1, 01 and 1.0 as three days, but still
  lets you use the table. Such a number may have a sign and a decimal point or comma, but no exponent.
- Only the first of several dropped files is read.
- A pasted table starts with no exclusions, even if you've pasted it before.

### The effect

- A day is taken to be one independent experiment. The page can't tell whether yours really were.
- A day's mean is the mean of its dishes' means. The effect is the mean of the days' differences, with
  a paired t-test. It's clear if its 95% interval leaves out zero.
- Rounding is allowed a millionth of a millionth of all the days' means added up. A difference within
  that is zero.
- Variation is divided by nested sums of squares, with the cells weighed as they are for the effect.
  Each treatment on each compared day has equal weight, which its dishes share equally, and a dish's
  cells share its weight equally. The shares describe the cells that were measured, and aren't
  estimates of variance components.

### Size ranges

- The brush always takes all days. A typed range can be for one day, and then takes that day's cells
  in every treatment. It's listed as "Sizes under 150 µm² on Tue", and shaded only across that day.
- The choice of day goes back to "All days" after you make any exclusion, and when another study or
  table is opened. It stays if the range had no cells, or if the exclusion was made in another tab.

### Lopsided exclusions

An exclusion is lopsided if it takes far more of one treatment's cells than of another's. That means a
share that's 15 points higher, or one that's twice as high and comes to 10 cells or 2% of its
treatment. A dish has only one treatment, so excluding one is nearly always lopsided. But 29% against
15% isn't, nor is 99% against 85%, nor is a dish of 9 cells in 600, though that dish has a full vote in
its day's mean.

| What is judged | Among which cells | How the finding begins |
|-|-|-|
| Each exclusion, in its turn | Those that the earlier exclusions left | "It removes" |
| The same by itself, if its turn looked fair | All of them | "By itself it would remove" |
| The same, for the compared pair | Those of its turn that are in the two treatments, on days that counted toward n | "On the days compared" |
| A range for one day, in those three ways again | Just that day's | "On Tue," |
| Two or more exclusions, all together | All of them | "They remove" |
| The size ranges as one filter, whatever their order | The pair's cells that the dish and day exclusions leave, on days where they leave both | "In the dishes left" |

- If several pairs of treatments are far apart, a finding names the widest.
- An exclusion has at most one warning of its own, which gives its findings in the order above, and
  never the same treatments and counts twice. The title goes by the first.
- The last two rows each have a separate warning, so one range may come up in several. The size
  ranges' is left out if any other finding has the same treatments and counts.
- Nothing else is judged day by day, so a range for all days can be uneven on one and draw no warning.

### Warnings

On the page and in the record, warnings come in this order:

1. The exclusions change the conclusion.
2. They change any treatment's adjusted verdict.
3. The pair is clear after the exclusions, but not once it's adjusted.
4. A day carries the result, since half or more of the difference goes without it, allowing for
   rounding. Or it carries the verdict, since the pair's own, unadjusted verdict would stop being clear.
5. Exclusions are lopsided.
6. A day can't count toward n, since it lacks a treatment. This isn't said of a day that you excluded
   itself. A long list of such days may fill much of a phone's screen.

If a warning is out of sight in the pinned panel, a notice gives their number. Pressing it brings the
start of each into sight in turn, however tall they are, and then goes back to the first.

### Three or more treatments

- An overview compares each treatment with the control, in the table's order. A row has the figures
  and warnings that picking it would bring. Rows follow the brush, and never move the dishes.
  Treatments outside the comparison have at least eight colors.
- The p-values are adjusted by Holm's method for m comparisons, where m is the number of rows whose
  unfiltered n is at least 2. The same m serves before and after the exclusions. A clear verdict
  becomes "No clear difference" if its unrounded adjusted p is 0.05 or more.
- The intervals aren't adjusted, and nothing allows for trying several controls.
- A row's flag has the number of its warnings, and as many of their titles as fit. A title that every
  row has goes last there, even if its details differ. Pressing the flag opens the warnings over the
  page, in their usual order.

### The record and the spreadsheets

- The record lists only the exclusions that stand. One that's put back leaves no trace, and nor does a
  comparison that was tried. The shares in that list are of all days, even for a range that's for one.
- It has every row of the overview, and gives a warning that all rows share once.
- Its third line names a pasted table's chosen headings, and the size's is also shown above the dishes.
  A heading is named on one line, with its spaces tidied as a name's are. A blank heading for the day,
  the treatment or the dish is named “”.
- The saved overview has unrounded numbers, both verdicts and m, but no warnings.
- The saved table of cells puts an apostrophe before a name such as "-/-", so that a spreadsheet
  doesn't take it for a formula.

### Saved work

- Your work is saved in the browser as you go. It opens again with the same columns, comparison,
  exclusions and reasons, even if an earlier version of the page saved it.
- The browser saves about 5 MB. A larger table can be used, but it and every change stay unsaved until
  a smaller one replaces it.
- While any change is unsaved, a notice at the foot of the window says that reloading or closing the
  page will lose it, and offers the record. The notice can't be dismissed, but the paste dialog can
  cover it.
- A save that failed is tried again at the next change, and not before. Until then the page doesn't
  take in another tab's work, and the save that succeeds replaces that work.
- A saved table that the page no longer accepts stays saved until another replaces it. The page says
  why, and offers the table and a backup of its exclusions.

## The code

| In site/src | What it has |
|-|-|
| rules/ | The statistics, the judging of exclusions, and their proofs. Start at survey.stet. |
| data/ | The made-up studies, the table reader, and the notebook that's saved. |
| words/ | The record, the spreadsheets, the warnings and the dialog's preview. |
| drawing/ | The axes, the marks and the brush. |
| state/ | Storage, the open study, Undo, the reason that's being typed and the brush that's held. |
| lab.stet | All that's worked out from the open study, and the changes that can be made to it. |
| app.stet, views/ | The markup. |
| testing/ | The studies and the steps that the tests share. |

The first four have no vars or views. To check a change, run `stet prove --thorough` and then
`stet test --thorough --scripts`.

The spec functions in rules/, and the models in words/model.tests, rules/variation.tests and
rules/holm.tests, say again what the code does, on purpose. Don't merge them with it, or one slip
would change both.

The page uses Stet's look, icons, tabs, dialog, toasts, tooltips, menus, shortcuts, uploads,
data_table, code_view and undo. It leaves out these parts, which might have fitted:

- The overview isn't a data_table. It's a forest plot, whose bars share an axis that cards on a phone
  would lose, and its rows mustn't be sorted or paged, or change their height under the brush.
- The notice of unsaved work isn't a toast, since a toast can always be dismissed.
- A range_slider picks one range of whole numbers, but sizes have fractions, and several ranges can go.
- A tree_view draws a list of rows, but the dishes are pictures, beside cells on a shared axis.
- The drag of zoomable would compete with the brush. The log scale spreads out the small sizes instead.
- The panes fill their parent, but this page scrolls, with the conclusion pinned beside it.
