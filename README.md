# Cells, Dishes and Days

You've measured three thousand cells, but they came from four experiments. This page keeps each cell
in its dish and each dish in its day, and shows what every exclusion does to the conclusion.

It's written in Stet, whose pages are experimental, and it has only been tried in Chromium. There's
no server, and your data and exclusions stay in your browser.

    stet run --watch    # serves the page, and needs Node 22.15 or later
    stet release        # writes it to site/dist

## Using it

- Pick one of four made-up studies, each with its own trap. Or choose **Paste data**, and give it a
  table with a row for each cell, and columns for the day, the treatment, the dish and the size.
- **Click** a dish or a day to exclude it, or **drag** across the cells to brush away a range of
  sizes. A range can be typed too. The effect is redrawn beside the unfiltered one as you go.
- Further down are the effect after each exclusion, the effect without each day, and the variation
  divided among treatments, days, dishes and cells.
- Give each exclusion a reason, and copy or save the written record. Ctrl+Z undoes a change.

## The rules that it keeps

The proofs run from a table's rows, once they're read, to the figures and the list of warnings that
`analyze` returns. They cover calls that return, and don't rule out a panic: some indexes, counts and
`require` lines are checked at run time. Reading the table, handing `analyze` the open study and its
exclusions, and all wording and drawing are only tested.

**The sample size is the number of independent experiments that have both treatments.**

- Proved: that's n before the exclusions, after each one, after them all, and with any day left out.
  No day counts twice. Each row is filed under the day and the treatment that it names, and names
  that Stet's `unicode.name_key` takes for the same are never two days.
- Only tested: tidying the spaces in a name, and the n that's shown or written.

**Every excluded cell is counted in the written record exactly once.**

- Proved: the ledger behind the record has an entry for each exclusion that was given, in order. An
  entry has just the cells that its filter is the first to catch, and leaves just those that none
  has caught so far. Each excluded cell is in it once, every other cell is kept, and the two add up
  to the cells measured. Adding an exclusion or putting one back leaves the others as they were, and
  fitting saved work to a study never brings back one of its excluded cells.
- Only tested: turning the ledger into the record and the saved table of cells.

**A filter that removes far more from one treatment always draws a warning.**

- Proved: the list of warnings has one for such a filter, between any two treatments. That holds
  whether it's judged alone or by what it took of the cells that were left, and for all the
  exclusions together. The two treatments that a warning names are themselves that far apart, and
  the counts in it are theirs. Taking a tenth of one treatment and at most a hundredth of another
  always counts as far more.
- Only tested: which pair is named when several are far apart, and the warning's words.

**The page warns when one day carries the result.**

- Proved: the list of warnings names each day without which half or more of the effect after the
  exclusions would go, and names no other as carrying it. That takes in a day without which the
  effect would vanish or turn round, given means that aren't negative or beyond all real sizes. Each
  effect is the mean of its days' differences, and is worked out from the cells left at its step.
- Only tested: each day's mean, the warning's words, and that the allowance for rounding is enough.
  The proof is about the floating-point figures, and a test compares them with exact ones.

Everything else is only tested: the intervals and p-values, the warnings about a verdict or an
unpaired day, telling dishes apart, the shares of variation, reasons, undo and saving. The statistics
are compared with published answers. The record's counts, shares, sample sizes and lopsided warnings
are compared with a plain model on generated studies, and its lists of cells are read back. Page
tests read the charts back against a study that was worked by hand.

## What the brief left open

- **A day is one independent experiment.** The page can't tell whether yours really were.
- **The effect** is the mean of the days' differences, with a paired t-test. A day's mean is the mean
  of its dishes' means. A difference is "clear" if its 95% interval leaves out zero. Nothing corrects
  for trying several comparisons.
- **"Far more"** goes by the share of each treatment's cells. It's a share that's 15 points higher,
  or one that's twice as high and comes to 10 cells or 2% of the treatment. A dish has only one
  treatment, so excluding one nearly always draws the warning. If several pairs of treatments are far
  apart, it names the first in the order of the data, which may not be the widest.
- **A day carries the result** if half or more of the difference goes without it. There's another
  warning if a clear difference would stop being clear.
- **Rounding** is allowed a millionth of a millionth of all the days' means added up. A difference
  within that is zero, and a day that's within that of half carries the result.
- **Variation** is divided by nested sums of squares. These describe the cells that were measured,
  and aren't estimates of variance components.
- **A row that can't be read stops the table,** since skipping it would be an unrecorded exclusion.
  So do two ditto marks, which would hide the rows between them in one quoted value. A quoted note
  of several lines is taken for that if it has a digit and as many separators as a row.
- **Names** that differ only in case, or in the kind or number of spaces between their words, are the
  same. Sizes can't be negative. A table may have 100 days, 100 treatments and 2,000 dishes. It works
  with 50,000 cells, though the brush then lags.
- **The record has the exclusions that stand.** One that's put back leaves no trace.

## The code

In site/src, rules/ has the statistics and the proofs, data/ the samples and the table reader, words/
the record and the warnings, and drawing/ the axes and the brush. None of those has a var or a view.
The state is in lab.stet, and the markup is in views/.

The spec functions in rules/, and the model in words/model.tests, say again what the code does, on
purpose. Don't merge them with it, or one slip would change both.

The page uses Stet's look, icons, tabs, dialog, toasts, tooltips, shortcuts, uploads, data_table,
code_view and undo. It leaves out these parts, which might have fitted:

- range_slider, which picks one range of whole numbers. Sizes have fractions, and several ranges can go.
- tree_view, which draws a list of rows. Here the dishes are pictures, beside cells on a shared axis.
- zoomable, whose drag would compete with the brush. The log scale spreads out the small sizes.
- panes, which fill their parent. This page scrolls, with the conclusion pinned beside it.
