# Cells, Dishes and Days

You've measured three thousand cells, but they came from four experiments. This page keeps each cell
in its dish and each dish in its day, and shows what every exclusion does to the conclusion.

It's written in Stet, whose pages are experimental, and it has only been tried in Chromium. There's
no server, and your data and exclusions stay in your browser.

    stet run --watch    # serves the page, and needs Node 22.15 or later
    stet release        # writes it to site/dist

## Using it

- Pick one of four made-up studies, each with its own trap. Or choose **Paste data**, and give it a
  table with a row for each cell, and columns for the day, the treatment, the dish and the size.
- **Click** a dish or a day to exclude it, or **drag** across the cells to brush away a range of
  sizes. A range can be typed too. The effect is redrawn beside the unfiltered one as you go.
- Further down are the effect after each exclusion, the effect without each day, and the variation
  divided among treatments, days, dishes and cells.
- Give each exclusion a reason, and copy or save the written record. Ctrl+Z undoes a change.

## The rules that it keeps

**The sample size is the number of independent experiments that have both treatments.** That's
proved, both before and after the exclusions, and so is that no day counts twice. Reading a table,
and telling its days apart by their names, are only tested.

**Every excluded cell is counted in the written record exactly once.** It's proved that the ledger
behind the record has each excluded cell once, that every other cell is kept, and that the two add
up to the cells measured. Which cells a filter catches, that the first to catch a cell gets it, and
turning the ledger into text are only tested. One test reads the cells back out of generated records.

**A filter that removes far more from one treatment always draws a warning.** It's proved that the
list of warnings has one for such a filter, between any two treatments. That holds whether it's
judged alone or by what it took of the cells that were left, and for all the exclusions together.
It's also proved that the check finds an imbalance only where there is one. Handing it the cells
that were left or removed, and wording and showing the warning, are only tested.

Everything else is only tested: the means, intervals and p-values, the warning that one day carries
the result, the shares of variation, saving, and all that's drawn. The statistics are compared with
published answers, and page tests read the charts back against a study that was worked by hand.

## What the brief left open

- **A day is one independent experiment.** The page can't tell whether yours really were.
- **The effect** is the mean of the days' differences, with a paired t-test. A day's mean is the mean
  of its dishes' means. A difference is "clear" if its 95% interval leaves out zero. Nothing corrects
  for trying several comparisons.
- **"Far more"** goes by the share of each treatment's cells. It's a share that's 15 points higher,
  or one that's twice as high and comes to 10 cells or 2% of the treatment. A dish has only one
  treatment, so excluding one nearly always draws the warning.
- **A day carries the result** if half or more of the difference goes without it. There's another
  warning if a clear difference would stop being clear.
- **Variation** is divided by nested sums of squares. These describe the cells that were measured,
  and aren't estimates of variance components.
- **A row that can't be read stops the table,** since skipping it would be an unrecorded exclusion.
  Names that differ only in case are the same, and sizes can't be negative. A table may have 100
  days, 100 treatments and 2,000 dishes. It works with 50,000 cells, though the brush then lags.
- **The record has the exclusions that stand.** One that's put back leaves no trace.

## The code

In site/src, rules/ has the statistics and the proofs, data/ the samples and the table reader, words/
the record and the warnings, and drawing/ the axes and the brush. None of those has a var or a view.
The state is in lab.stet, and the markup is in views/.

The page uses Stet's look, icons, tabs, dialog, toasts, tooltips, shortcuts, uploads, data_table,
code_view and undo. It leaves out these parts, which might have fitted:

- range_slider, which picks one range of whole numbers. Sizes have fractions, and several ranges can go.
- tree_view, which draws a list of rows. Here the dishes are pictures, beside cells on a shared axis.
- zoomable, whose drag would compete with the brush. The log scale spreads out the small sizes.
- panes, which fill their parent. This page scrolls, with the conclusion pinned beside it.
