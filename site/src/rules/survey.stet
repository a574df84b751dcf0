// Every treatment against the control. Which of them is chosen isn't known here, so choosing one
// can't change or hide what's said of another.
import ./analysis {
  Adjustment, Analysis, Shift, analyze, names_shift, says_it_carries, times_warned_of,
}
import ./audit { Audit }
import ./comparison { Comparison, Contrast, compare, days_with_both }
import ./exclusion { Exclusion, excluded_by, spared_by }
import ./holm
import ./influence { carries }
import ./ledger { Ledger }
import ./study { Cell, Study }
import ./tilt { is_lopsided_on_own_day, needs_warning }

pub type Survey { pub readonly ledger: Ledger, results: Results }

// Two treatments make one pair, which isn't adjusted. Three or more have an overview.
type Results = pair(Analysis) | overview(Overview)

// `m` is the number of comparisons that the rows are adjusted for.
pub data Overview { m: Int, rows: List<Row> }

pub data Row { analysis: Analysis, adjustment: Adjustment }

spec fn Survey.analyses(self) -> [Analysis] {
  match @results {
    :pair(only) => [only]
    :overview(all) => all.rows.map(row => row.analysis)
  }
}

spec fn is_analysis_of(
  found: Analysis,
  study: Study,
  exclusions: [Exclusion],
  ledger: Ledger,
  adjustment: read Adjustment?,
) -> Bool {
  require ledger.follows(study.cells, exclusions)

  audit = Audit(study, exclusions, ledger)
  identical(found, analyze(study, exclusions, found.contrast, ledger, audit, adjustment))
}

spec fn is_fair(found: Adjustment, unfiltered: Comparison, filtered: Comparison) -> Bool {
  found.unfiltered.is_no_bolder_than(unfiltered)
    and found.unfiltered.judges(unfiltered)
    and found.filtered.is_no_bolder_than(filtered)
    and found.filtered.judges(filtered)
}

spec fn has_shifted(found: Adjustment, contrast: Contrast, shift: Shift) -> Bool {
  shift.treatment == contrast.treated
    and shift.before == found.unfiltered.verdict
    and shift.after == found.filtered.verdict
    and shift.before != shift.after
}

pub fn Survey.new(study: Study, exclusions: [Exclusion], control: Size) -> Survey {
  require control < study.treatments.size

  // The ledger is that of the exclusions that were given.
  claim result.ledger.follows(study.cells, exclusions)
  claim result.ledger.has_each_once(study.cells, exclusions)
  claim result.ledger.removed_count() == excluded_by(study.cells, exclusions).size

  // A range for one day never takes a cell from another day.
  claim every entry in result.ledger.entries {
    if entry.exclusion.filter is :sizes(_, some(day)) {
      every cell in entry.removed { cell.day == day }
    }
  }

  // Each treatment but the control is analyzed, in the table's order, with all that's claimed of
  // `analyze`.
  claim result.analyses().size == study.treatments.size - 1
  claim every at, found in result.analyses() {
    found.contrast.control == control and found.contrast.treated == at + Int(at >= control)
  }

  claim match result.results {
    :pair(only) => is_analysis_of(only, study, exclusions, result.ledger, none)
    :overview(all) => every row in all.rows {
      is_analysis_of(row.analysis, study, exclusions, result.ledger, row.adjustment)
    }
  }

  // A pair's n is the number of days that have both its treatment and the control.
  claim every found in result.analyses() {
    found.unfiltered.sample_size() == days_with_both(study.cells, study.days.size, found.contrast)
      and found.filtered.sample_size()
        == days_with_both(spared_by(study.cells, exclusions), study.days.size, found.contrast)
  }

  // No pair goes without its warning of a lopsided filter.
  claim every found in result.analyses() {
    every step in 0..exclusions.size {
      if needs_warning(study, exclusions, found.contrast, step) {
        times_warned_of(found.warnings, step) == 1
      }
    }
  }

  // However many other days there are, they can't hide a range that's uneven on its own.
  claim every found in result.analyses() {
    every step in 0..exclusions.size {
      if is_lopsided_on_own_day(study, exclusions, step) {
        times_warned_of(found.warnings, step) == 1
      }
    }
  }

  // No pair goes without its warning of a carrying day.
  claim every found in result.analyses() {
    every day: Size {
      says_it_carries(found.warnings, day) == carries(found.filtered, day)
    }
  }

  // No exclusion can lower m, since it goes by the unfiltered cells alone.
  claim (result.results is :pair(_)) == (study.treatments.size == 2)
  claim if result.results is :overview(all) {
    all.m == all.rows.count(row => {
      days_with_both(study.cells, study.days.size, row.analysis.contrast) >= 2
    })
  }

  claim if result.results is :overview(all) {
    every row in all.rows {
      is_fair(row.adjustment, row.analysis.unfiltered, row.analysis.filtered)
    }
  }

  // Whichever pair is chosen, it names just the treatments whose adjusted verdicts have changed.
  claim every chosen in result.analyses() {
    every shift: Shift {
      names_shift(chosen.warnings, shift)
        == (result.results is :overview(all)
          and any row in all.rows { has_shifted(row.adjustment, row.analysis.contrast, shift) })
    }
  }

  ledger = Ledger(study, exclusions)
  prove excluded_by(study.cells, exclusions).size + spared_by(study.cells, exclusions).size
    == study.cells.size
  audit = Audit(study, exclusions, ledger)
  pairs = contrasts(study, control)
  if pairs is [only] {
    found = analyze(study, exclusions, only, ledger, audit, none)
    return Survey { ledger, results: :pair(found) }
  }

  (m, adjustments) = adjust_all(study, ledger.kept, pairs)
  rows = List.filled_by(pairs.size, at => Row {
    analysis: analyze(study, exclusions, pairs[at], ledger, audit, adjustments[at]),
    adjustment: adjustments[at],
  })

  Survey { ledger, results: :overview(Overview { m, rows }) }
}

// Returns m, and an adjustment for each contrast.
fn adjust_all(study: Study, kept: [Cell], all: [Contrast]) -> (Int, List<Adjustment>) {
  claim result.0
    == all.count(contrast => days_with_both(study.cells, study.days.size, contrast) >= 2)
  claim result.1.size == all.size
  claim every at, it in result.1 {
    is_fair(
      it,
      compare(study.cells, study.days.size, all[at]),
      compare(kept, study.days.size, all[at]),
    )
  }

  claim every it in result.1 {
    every shift: Shift {
      it.shifts.has(shift) == any at in 0..all.size { has_shifted(result.1[at], all[at], shift) }
    }
  }

  unfiltered = all.map(contrast => compare(study.cells, study.days.size, contrast))
  filtered = all.map(contrast => compare(kept, study.days.size, contrast))
  m = unfiltered.count(found => found.sample_size() >= 2)
  (before, after) = (holm.adjust(unfiltered, m), holm.adjust(filtered, m))
  verdicts = List.filled_by(all.size, at => Shift {
    treatment: all[at].treated,
    before: before[at].verdict,
    after: after[at].verdict,
  })

  shifts = verdicts.filter(it => it.before != it.after)
  (
    m,
    List.filled_by(all.size, at => Adjustment {
      unfiltered: before[at],
      filtered: after[at],
      shifts,
    }),
  )
}

fn contrasts(study: Study, control: Size) -> List<Contrast> {
  List.filled_by(study.treatments.size - 1, at => Contrast {
    control,
    treated: if at < control { at } else { at + 1 },
  })
}

pub fn Survey.overview(self) -> read Overview? {
  if @results is :overview(all) { all } else { none }
}

pub fn Survey.analysis_of(self, treated: Size) -> read Analysis {
  claim result.contrast.treated == treated and any found in @analyses() { identical(found, result) }

  match @results {
    :pair(only) if only.contrast.treated == treated => only
    :pair(_) => panic("the control isn't compared with itself")
    :overview(all) => all.row_of(treated).analysis
  }
}

pub fn Overview.row_of(self, treated: Size) -> read Row {
  claim result.analysis.contrast.treated == treated and any row in @rows { identical(row, result) }

  @rows.first_where(row => row.analysis.contrast.treated == treated)
    else panic("the control has no row")
}
