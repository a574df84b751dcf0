// Every treatment against the control. Which of them is chosen isn't known here, so choosing one
// can't change or hide what's said of another.
import ./analysis {
  Adjustment, Analysis, Shift, analyze, names_shift, says_it_carries, times_warned_of,
}
import ./audit { Audit }
import ./comparison { Comparison, Contrast, compare, days_with_both }
import ./exclusion { Exclusion, excluded_by, spared_by }
import ./holm
import ./influence { carries }
import ./ledger { Ledger }
import ./study { Cell, Study }
import ./tilt { is_lopsided_on_own_day, needs_warning }

// `m` is the number of comparisons that the rows are adjusted for. With only two treatments there's
// one row, which isn't adjusted, and `m` is none.
pub type Overview {
  pub readonly ledger: Ledger,
  pub readonly m: Int?,
  pub readonly rows: List<Analysis>,
}

spec fn is_fair(found: Adjustment, unfiltered: Comparison, filtered: Comparison) -> Bool {
  found.unfiltered.is_no_bolder_than(unfiltered)
    and found.unfiltered.judges(unfiltered)
    and found.filtered.is_no_bolder_than(filtered)
    and found.filtered.judges(filtered)
}

spec fn has_shifted(found: Adjustment, contrast: Contrast, shift: Shift) -> Bool {
  shift.treatment == contrast.treated
    and shift.before == found.unfiltered.verdict
    and shift.after == found.filtered.verdict
    and shift.before != shift.after
}

pub fn survey(study: Study, exclusions: [Exclusion], control: Size) -> Overview {
  require control < study.treatments.size

  // The ledger is that of the exclusions that were given.
  claim result.ledger.follows(study.cells, exclusions)
  claim result.ledger.has_each_once(study.cells, exclusions)
  claim result.ledger.removed_count() == excluded_by(study.cells, exclusions).size

  // A range for one day never takes a cell from another day.
  claim every entry in result.ledger.entries {
    if entry.exclusion.filter is :on_day(day, _) {
      every cell in entry.removed { cell.day == day }
    }
  }

  // Each treatment but the control has a row, in the table's order, with all that's claimed of
  // `analyze`.
  claim result.rows.size == study.treatments.size - 1
  claim every at, row in result.rows {
    row.contrast.control == control and row.contrast.treated == at + Int(at >= control)
  }

  claim every row in result.rows {
    own_audit = Audit(study, exclusions, result.ledger)
    identical(
      row,
      analyze(study, exclusions, row.contrast, result.ledger, own_audit, row.adjustment),
    )
  }

  // A row's n is the number of days that have both its treatment and the control.
  claim every row in result.rows {
    row.unfiltered.sample_size() == days_with_both(study.cells, study.days.size, row.contrast)
      and row.filtered.sample_size()
        == days_with_both(spared_by(study.cells, exclusions), study.days.size, row.contrast)
  }

  // No row goes without its warning of a lopsided filter.
  claim every row in result.rows {
    every step in 0..exclusions.size {
      if needs_warning(study, exclusions, row.contrast, step) {
        times_warned_of(row.warnings, step) == 1
      }
    }
  }

  // However many other days there are, they can't hide a range that's uneven on its own.
  claim every row in result.rows {
    every step in 0..exclusions.size {
      if is_lopsided_on_own_day(study, exclusions, step) {
        times_warned_of(row.warnings, step) == 1
      }
    }
  }

  // No row goes without its warning of a carrying day.
  claim every row in result.rows {
    every day: Size {
      says_it_carries(row.warnings, day) == carries(row.filtered, day)
    }
  }

  // No exclusion can lower m, since it goes by the unfiltered cells alone.
  claim (result.m is none) == (study.treatments.size == 2)
  claim if result.m is some(m) {
    m == result.rows.count(row => days_with_both(study.cells, study.days.size, row.contrast) >= 2)
  }

  claim every row in result.rows { (row.adjustment is none) == (result.m is none) }
  claim every row in result.rows {
    if row.adjustment is some(it) { is_fair(it, row.unfiltered, row.filtered) }
  }

  // Whichever row is chosen, it names just the treatments whose adjusted verdicts have changed.
  claim every chosen in result.rows {
    every shift: Shift {
      names_shift(chosen.warnings, shift) == any row in result.rows {
        row.adjustment is some(it) and has_shifted(it, row.contrast, shift)
      }
    }
  }

  ledger = Ledger(study, exclusions)
  prove excluded_by(study.cells, exclusions).size + spared_by(study.cells, exclusions).size
    == study.cells.size
  audit = Audit(study, exclusions, ledger)
  all = contrasts(study, control)
  if all is [only] {
    rows: List<Analysis> = [analyze(study, exclusions, only, ledger, audit, none)]
    return Overview { ledger, m: none, rows }
  }

  (m, adjustments) = adjust_all(study, ledger.kept, all)
  rows = List.filled_by(
    all.size,
    at => analyze(study, exclusions, all[at], ledger, audit, adjustments[at]),
  )
  Overview { ledger, m, rows }
}

// Returns m, and an adjustment for each contrast.
fn adjust_all(study: Study, kept: [Cell], all: [Contrast]) -> (Int, List<Adjustment>) {
  claim result.0
    == all.count(contrast => days_with_both(study.cells, study.days.size, contrast) >= 2)
  claim result.1.size == all.size
  claim every at, it in result.1 {
    is_fair(
      it,
      compare(study.cells, study.days.size, all[at]),
      compare(kept, study.days.size, all[at]),
    )
  }

  claim every it in result.1 {
    every shift: Shift {
      it.shifts.has(shift) == any at in 0..all.size { has_shifted(result.1[at], all[at], shift) }
    }
  }

  unfiltered = all.map(contrast => compare(study.cells, study.days.size, contrast))
  filtered = all.map(contrast => compare(kept, study.days.size, contrast))
  m = unfiltered.count(found => found.sample_size() >= 2)
  (before, after) = (holm.adjust(unfiltered, m), holm.adjust(filtered, m))
  verdicts = List.filled_by(all.size, at => Shift {
    treatment: all[at].treated,
    before: before[at].verdict,
    after: after[at].verdict,
  })

  shifts = verdicts.filter(it => it.before != it.after)
  (
    m,
    List.filled_by(all.size, at => Adjustment {
      unfiltered: before[at],
      filtered: after[at],
      shifts,
    }),
  )
}

fn contrasts(study: Study, control: Size) -> List<Contrast> {
  List.filled_by(study.treatments.size - 1, at => Contrast {
    control,
    treated: if at < control { at } else { at + 1 },
  })
}

pub fn Overview.row_of(self, treated: Size) -> read Analysis {
  claim result.contrast.treated == treated and any row in @rows { identical(row, result) }

  @rows.first_where(row => row.contrast.treated == treated) else panic("the control has no row")
}
