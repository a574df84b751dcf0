# Cells, Dishes and Days

You've measured three thousand cells, but they came from four experiments. This page keeps each cell
in its dish and each dish in its day, and shows what every exclusion does to the conclusion.

It's written in Stet, whose pages are experimental, and it has only been tried in Chromium. There's
no server, and your data and exclusions stay in your browser.

    stet run --watch    # serves the page, and needs Node 22.15 or later
    stet release        # writes it to site/dist

## Open questions for the owner

Each of these can mislead a student, and the brief doesn't settle it.

1. **Should a filter also be judged among just the days that are compared?** One that takes half of
   Drug and none of Control on those days draws no warning, if a day with only Control evens out
   the totals.
2. **Should a run of size filters be judged as one?** A cut of 45% against 30% draws a warning. Made
   in two slices, after a day has been excluded, it may draw none.
3. **Is "far more" strict enough?** Nothing is said of 29% against 15%, of 99% against 85%, or of
   excluding a dish of 9 cells out of 600, which has a full vote in its day's mean.
4. **Which names are the same?** The genotypes Aa and aa are one treatment, while 1, 01 and 1.0 are
   three days. The dialog lists the treatments and counts the days, but asks about neither.
5. **Should days come before treatments when variation is divided?** If each day has far more cells
   of one treatment, treatments can get 64% of the variation when the effect is zero.
6. **Should the record list what was tried and put back,** and each comparison that was looked at?
7. **Should the warnings about days come first?** After four dishes are excluded, a laptop shows them
   only if the pinned panel is scrolled.

## Using it

- Pick one of four made-up studies, each with its own trap. Or choose **Paste data**, and give it a
  table with a row for each cell, and columns for the day, the treatment, the dish and the size.
- **Click** a dish or a day to exclude it, or **drag** across the cells to brush away a range of
  sizes. A range can be typed too. The effect is redrawn beside the unfiltered one as you go.
- Further down are the effect after each exclusion, the effect without each day, and the variation
  divided among treatments, days, dishes and cells.
- Give each exclusion a reason, and copy or save the written record. Ctrl+Z undoes a change.

## The rules that it keeps

The proofs run from a table's rows, once they're read, to the figures and the list of warnings that
`analyze` returns. They cover calls that return, and don't rule out a panic: some indexes, counts and
`require` lines are checked at run time. Reading the table, handing `analyze` the open study and its
exclusions, and all wording and drawing are only tested.

**The sample size is the number of independent experiments that have both treatments.**

- Proved: that's n before the exclusions, after each one, after them all, and with any day left out.
  No day counts twice. Each row is filed under the day and the treatment that it names, and names
  that Stet's `unicode.name_key` takes for the same are never two days.
- Only tested: tidying the spaces in a name, refusing names that differ only invisibly, and the n
  that's shown or written.

**Every excluded cell is counted in the written record exactly once.**

- Proved: the ledger behind the record has an entry for each exclusion that was given, in order. An
  entry has just the cells that its filter is the first to catch, and leaves just those that none
  has caught so far. Each excluded cell is in it once, every other cell is kept, and the two add up
  to the cells measured. No dish is listed twice, so excluding one takes all of its cells. Adding an
  exclusion, giving its reason or putting it back leaves the others as they were. A new table leaves
  the samples' work alone, and fitting saved work to a study never brings back an excluded cell.
- Only tested: turning the ledger into the record and the saved table of cells.

**A filter that removes far more from one treatment always draws a warning.**

- Proved: the list of warnings has one for such a filter, between any two treatments. That holds
  whether it's judged alone or by what it took of the cells that were left, and for all the
  exclusions together. The two treatments that a warning names are themselves that far apart, the
  counts in it are theirs, and no other such pair has a wider gap, with shares taken to a millionth.
  Taking a tenth of one treatment and at most a hundredth of another always counts as far more.
- Only tested: the warning's words.

**The page warns when one day carries the result.**

- Proved: the list of warnings names each day without which half or more of the effect after the
  exclusions would go, and names no other as carrying it. That takes in a day without which the
  effect would vanish or turn round, given means that aren't negative or beyond all real sizes. Each
  effect is the mean of its days' differences, and is worked out from the cells left at its step.
- Only tested: each day's mean, the warning's words, and that the allowance for rounding is enough.
  The proof is about the floating-point figures, and a test compares them with exact ones.

It's also proved that there's a warning whenever the exclusions change the verdict.

Everything else is only tested: the intervals, p-values and verdicts, the warnings about a day that's
unpaired or that decides the verdict, the shares of variation, undo and saving. The statistics
are compared with published answers. The record's counts, shares, sample sizes and lopsided warnings
are compared with a plain model on generated studies, and its lists of cells are read back. Page
tests read the charts back against a study that was worked by hand.

## What the brief left open

- **A day is one independent experiment.** The page can't tell whether yours really were.
- **The effect** is the mean of the days' differences, with a paired t-test. A day's mean is the mean
  of its dishes' means. A difference is "clear" if its 95% interval leaves out zero. Nothing corrects
  for trying several comparisons.
- **"Far more"** goes by the share of each treatment's cells. It's a share that's 15 points higher,
  or one that's twice as high and comes to 10 cells or 2% of the treatment. A dish has only one
  treatment, so excluding one nearly always draws the warning. If several pairs of treatments are far
  apart, it names the widest, even if that isn't the pair being compared.
- **A day carries the result** if half or more of the difference goes without it. There's another
  warning if a clear difference would stop being clear.
- **Rounding** is allowed a millionth of a millionth of all the days' means added up. A difference
  within that is zero, and a day that's within that of half carries the result.
- **Variation** is divided by nested sums of squares. These describe the cells that were measured,
  and aren't estimates of variance components.
- **A row that can't be read stops the table,** since skipping it would be an unrecorded exclusion.
  So do two ditto marks, which would hide the rows or columns between them in one quoted value. A
  quoted note of several lines is taken for that if two of its lines look like rows.
- **Names** that differ only in case, or in the kind or number of spaces between their words, are the
  same. Two that differ only by an invisible character stop the table. Sizes can't be negative. A
  table may have 100 days, 100 treatments and 2,000 dishes. It works with 50,000 cells, though the
  brush then lags, and with 2,000 dishes too a change takes seconds.
- **A saved table that's no longer accepted** stays saved until another replaces it. The page says
  why, and offers the table and a backup of its exclusions. A mended table starts with none.
- **The record has the exclusions that stand.** One that's put back leaves no trace.

## The code

In site/src, rules/ has the statistics and the proofs, data/ the samples and the table reader, words/
the record and the warnings, and drawing/ the axes and the brush. None of those has a var or a view.
The state is in lab.stet, and the markup is in views/.

The spec functions in rules/, and the model in words/model.tests, say again what the code does, on
purpose. Don't merge them with it, or one slip would change both.

The page uses Stet's look, icons, tabs, dialog, toasts, tooltips, shortcuts, uploads, data_table,
code_view and undo. It leaves out these parts, which might have fitted:

- range_slider, which picks one range of whole numbers. Sizes have fractions, and several ranges can go.
- tree_view, which draws a list of rows. Here the dishes are pictures, beside cells on a shared axis.
- zoomable, whose drag would compete with the brush. The log scale spreads out the small sizes.
- panes, which fill their parent. This page scrolls, with the conclusion pinned beside it.
