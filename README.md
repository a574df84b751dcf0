# Cells, Dishes and Days

You've measured three thousand cells, but they came from four experiments. This page keeps each cell
in its dish and each dish in its day, and shows what every exclusion does to the conclusion.

It's written in Stet, whose pages are experimental, and it has only been tried in Chromium. There's
no server, and your data and exclusions stay in your browser.

    stet run --watch    # serves the page, and needs Node 22.15 or later
    stet release        # writes it to site/dist

## What the owner has decided

1. **Each exclusion is also judged on the days compared,** by what it takes of the two compared
   treatments on the days that counted toward n just before it. It still has one warning at most,
   which gives this finding after the one for all days, unless their treatments and counts are the
   same. The warning's title goes by its first finding.
2. **The size ranges are also judged as one filter,** whatever the order of the exclusions. That goes
   by the compared treatments' cells that the dish and day exclusions leave, on the days where they
   leave both. There's no warning if another already gives the same treatments and counts.
3. **Variation weighs cells as the effect does.** Each treatment on each compared day has equal
   weight, shared equally among its dishes, and a dish's weight is shared equally among its cells.
4. **Warnings come in this order,** on the page and in the record: a changed conclusion, changed
   adjusted verdicts, a pair that's clear only until it's adjusted, days that carry the result or
   the verdict, lopsided exclusions, and days that can't count. If one is out of sight in the pinned
   panel, a notice gives their number. Pressing it brings the start of each into sight in turn,
   however tall they are, and then goes back to the first.
5. **The dialog warns of doubtful names,** and still lets the table be used. The genotypes Aa and aa
   are read as one treatment, and 1, 01 and 1.0 as three days, until they're renamed in the table.
   A day's number may have a sign, and a decimal point or comma, but no exponent.
6. **A heading that's just a known word beats one that only contains it,** so "Area (µm²)" beats
   "Pixel size". Case and a unit in brackets are ignored. The size's column is guessed first, and
   then the treatment's, the dish's and the day's from those left. A saved table keeps its columns.
7. **With three or more treatments, an overview compares each with the control.** A row has the
   figures and the warnings that choosing it would bring, and so does the record. Rows follow the
   brush, and never move the dishes. Treatments outside the comparison have at least eight colors.
8. **Their p-values are adjusted by Holm's method,** before and after the exclusions, with the same
   m. That's the number of rows whose unfiltered n is at least 2. A clear verdict becomes "No clear
   difference" if its unrounded adjusted p is 0.05 or more. The intervals aren't adjusted, and
   warnings about days go by the pair's own verdict.
9. **A new table's control** is the first treatment that has just a control's name, or else the first
   that has one as a whole word, such as "DMSO 0.1%", or else the first of all. Work that was saved
   earlier opens on the comparison that it had.
10. **A day that's itself excluded** doesn't draw "can't count toward n". One that loses a treatment
    in any other way does.
11. **A typed range can be for one day.** It then takes only that day's cells, in every treatment,
    with the same edges. It's listed as "Sizes under 150 µm² on Tue", and shaded only across that
    day. The choice goes back to "All days" after each exclusion, and when another study or table is
    opened. The brush always takes all days.
12. **A row's flag gives its own titles first,** and then those that every row shares. The opened
    list and the record keep the order above.
13. **A range for one day is also judged on that day,** as if the table had no other: in its turn, by
    itself, and for the compared pair. These findings come last in its one warning, begin "On Tue,"
    and never repeat the same treatments and counts. The shares in the record's list are still of
    all days, and exclusions that are taken together aren't judged day by day.
14. **Unsaved work has a notice that can't be dismissed,** at the foot of the window, until a save
    succeeds. It says that reloading or closing the page will lose the work, and offers the record.
15. **A pasted table's chosen headings are named** on the record's third line, and the size's above
    the dishes too. That goes for tables that were saved earlier, and not for the made-up studies.

These limits stay:

- **The browser saves about 5 MB.** A larger table can be used, but it and every change stay unsaved
  until a smaller one replaces it.
- **The paste dialog can cover the notice of unsaved work** while it's open.
- **Nothing allows for trying several controls.** The adjustment covers the comparisons with the one
  that's chosen.
- **"Far more" has thresholds.** There's no lopsided warning for 29% against 15%, for 99% against
  85%, or for a dish of 9 cells in 600, though that dish has a full vote in its day's mean.
- **The record lists only the exclusions that stand.** One that's put back leaves no trace, and nor
  does a comparison that was tried.
- **The check for ditto marks may refuse a real note,** if two of its lines look like rows, or if it
  starts and ends with a separator or a line break.
- **"Day 1" beside "Day1" counts as another day,** and so does a placeholder such as NA.
- **Sizes must have no thousands separators,** since 1.500 is read as 1.5.
- **A row whose values have slipped a column may be accepted.**
- **Only the first of several dropped files is read.**
- **Any table that's pasted again starts with no exclusions.**
- **A long list of days that can't count may fill much of a phone's screen.**
- **The saved table of cells writes "-/-" with an apostrophe before it,** so that a spreadsheet
  doesn't take it for a formula.

## Using it

- Pick one of four made-up studies, each with its own trap. Or choose **Paste data**, and give it a
  table with a row for each cell, and columns for the day, the treatment, the dish and the size.
- **Click** a dish or a day to exclude it, or **drag** across the cells to brush away a range of
  sizes. A range can be typed too, for all days or for one. The effect is redrawn beside the
  unfiltered one as you go.
- With three or more treatments, **pick** a row of the overview to compare it, or press its flag to
  read its warnings.
- Further down are the effect after each exclusion, the effect without each day, and the variation
  divided among treatments, days, dishes and cells.
- Give each exclusion a reason, and copy or save the written record. The overview can be saved for a
  spreadsheet too. Ctrl+Z undoes a change.

## The rules that it keeps

The proofs start from a table's rows, once they're read, and end at each treatment's figures and list
of warnings. **What comes before and after that is only tested:** reading the table, passing on the
study, control and exclusions that you chose, and all that's shown, written or saved. The proofs also
don't rule out that a calculation stops with an error.

**The sample size is the number of independent experiments that have both treatments.**

- Proved: n is the number of days that have both. That holds before the exclusions, after each one,
  and with any day left out. Each cell is filed under the day and the treatment that its row names.
  No day counts twice, even if its name is written in both capitals and small letters.
- Only tested: tidying the spaces in a name, and refusing names that differ only invisibly.

**Every excluded cell is counted in the written record exactly once.**

- Proved: in the lists that the record is written from, each excluded cell is counted once, under the
  first exclusion that catches it. Every other cell is kept, and the two add up to the cells measured.
  Excluding a dish leaves none of its cells behind.
- Proved: adding an exclusion, giving its reason or putting it back keeps the other exclusions, with
  their order and their reasons. A new table leaves your work on the made-up studies alone. Checking
  saved exclusions against their study never brings back an excluded cell.

**A range for one day never takes a cell from another day.**

- Proved: it catches only that day's cells, and just those that the same range for all days would.
- Only tested: that work saved before there were such ranges opens with the same exclusions,
  reasons and figures.

**A filter that removes far more from one treatment always draws a warning.**

That goes by the thresholds for "far more" in the next section. A range for all days isn't judged day
by day, so it can be uneven on one of them and draw no such warning.

- Proved: there's a warning if an exclusion takes far more of any treatment than of another, or would
  have if it had come first. There's also one if it takes far more of one compared treatment on the
  days compared.
- Proved: a range for one day also draws a warning if it does any of that among just that day's cells.
  An exclusion's findings share one warning, which has the day's last and never gives the same counts
  twice.
- Proved: there's a warning if all the exclusions together take far more, or if the size ranges
  together do on the days compared. So one range may come up in several warnings.
- Proved: a warning's counts are true, and its two treatments are far apart. No other such pair has a
  wider gap, to within a millionth. A tenth of one treatment against a hundredth of another always
  counts as far more.
- Only tested: that the size ranges' warning doesn't repeat another's counts.

**The page warns when one day carries the result.**

- Proved: a day is named just when half or more of the effect after the exclusions would go without
  it, allowing for rounding. That includes an effect that would vanish or turn round. Each effect is
  the mean of its days' differences, and is worked out from the cells left at that step.
- Only tested: each day's mean, and that the allowance for rounding is enough.

**Adjusting never lowers a p or makes a difference clear, and no exclusion lowers m,** which is the
number of comparisons that it allows for.

- Proved: with three or more treatments, m is the number that share at least two days with the control
  before any exclusion. Every p has an adjusted p, which is never lower. Adjusting changes a verdict
  only when a clear one has an adjusted p of 0.05 or more. That then becomes "No clear difference",
  with a warning if it's the verdict after the exclusions.
- Proved: every row of the overview warns of just the treatments whose adjusted verdicts the exclusions
  change, with the verdicts before and after.
- Only tested: that each p is raised as far as Holm's method says for that m. The proof would accept a
  p that wasn't raised at all.

**Each row of the overview has its own n, and choosing one never hides another's warning.**

- Proved: each treatment but the control has a row, in the table's order. The rules above hold for
  every row, and its figures and warnings don't depend on which row is chosen.

**The page never holds a change that it failed to save without saying so.**

- Only tested: each kind of change, with the storage full, and a table that's too big.

Three more things are proved. There's a warning whenever the exclusions change the verdict. Warnings
come in the order that the owner decided. And when the effect is zero, treatments get none of the
variation.

Everything else is only tested: the intervals, p-values and verdicts, the warnings about a day that's
unpaired or that decides the verdict, the other shares of variation, the notice of hidden warnings,
the dialog's warnings, the guesses at the columns and the control, undo and saving. The statistics are
compared with published answers. The shares of variation, and the record's counts, shares, sample
sizes and lopsided warnings, are compared with plain models on generated studies, and the record's
lists of cells are read back. Page tests read the charts back against studies that were worked by
hand.

## What the brief left open

- **A day is one independent experiment.** The page can't tell whether yours really were.
- **The effect** is the mean of the days' differences, with a paired t-test. A day's mean is the mean
  of its dishes' means. A difference is "clear" if its 95% interval leaves out zero.
- **"Far more"** goes by the share of each treatment's cells. It's a share that's 15 points higher,
  or one that's twice as high and comes to 10 cells or 2% of the treatment. A dish has only one
  treatment, so excluding one nearly always draws the warning. If several pairs of treatments are far
  apart, it names the widest, and then the pair that's being compared, if that's far apart too.
- **A day's finding counts as another warning** under the owner's rule 2. So if Tue is the only day
  left after a range for Tue, the size ranges' warning doesn't repeat that range's counts.
- **The choice of day** also goes back to "All days" after a brush, or a click that excludes a dish or
  a day. It stays if the range had no cells, or if the exclusion was made in another tab.
- **A day carries the result** if half or more of the difference goes without it. There's another
  warning if a clear difference would stop being clear.
- **Rounding** is allowed a millionth of a millionth of all the days' means added up. A difference
  within that is zero, and a day that's within that of half carries the result.
- **A whole word** ends at anything but a letter or a digit. So "ctrl_1" and "Wild-type" have a
  control's name, and "WT1" and "siCtrl" don't. A new table's comparison is saved along with it.
- **A row's warnings** open over the page, so that they never move the dishes. Its flag has their
  number, and as many of their titles as fit. There a title counts as shared if every row has it,
  even with other details. The record gives a warning that all rows share once.
- **The saved overview** has unrounded numbers, both verdicts and m, but no warnings.
- **Variation** is divided by nested, weighted sums of squares. These describe the cells that were
  measured, and aren't estimates of variance components.
- **A row that can't be read stops the table,** since skipping it would be an unrecorded exclusion.
  So do two ditto marks, which would hide the rows or columns between them in one quoted value.
- **Names** that differ only in case, or in the kind or number of spaces between their words, are the
  same. Two that differ only by an invisible character stop the table. Sizes can't be negative. A
  table may have 100 days, 100 treatments and 2,000 dishes. It works with 50,000 cells, though the
  brush then lags, and with 2,000 dishes too a change takes seconds. With 100 treatments that can be
  twice as long, since every row is worked out.
- **A heading is named on one line,** with its spaces tidied as a name's are. A blank heading for the
  day, the treatment or the dish is named “”, but a table whose sizes have no heading is refused.
- **A save that failed is tried again at the next change,** and not before. Until then the page
  doesn't take in another tab's work, and the save that succeeds replaces that.
- **A saved table that's no longer accepted** stays saved until another replaces it. The page says
  why, and offers the table and a backup of its exclusions.

## The code

In site/src, rules/ has the statistics and the proofs, data/ the samples and the table reader, words/
the record, the warnings and the dialog's preview, and drawing/ the axes and the brush. None of those
has a var or a view. The state is in lab.stet, and the markup is in views/.

The spec functions in rules/, and the models in words/model.tests, rules/variation.tests and
rules/holm.tests, say again what the code does, on purpose. Don't merge them with it, or one slip
would change both.

The page uses Stet's look, icons, tabs, dialog, toasts, tooltips, menus, shortcuts, uploads,
data_table, code_view and undo. It leaves out these parts, which might have fitted:

- data_table, for the overview. That's a forest plot, whose bars share an axis that cards on a phone
  would lose. Its rows mustn't be sorted or paged, or change their height under the brush.
- toasts, for the notice of unsaved work, since a toast can always be dismissed.
- range_slider, which picks one range of whole numbers. Sizes have fractions, and several ranges can go.
- tree_view, which draws a list of rows. Here the dishes are pictures, beside cells on a shared axis.
- zoomable, whose drag would compete with the brush. The log scale spreads out the small sizes.
- panes, which fill their parent. This page scrolls, with the conclusion pinned beside it.
