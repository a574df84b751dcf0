// Every treatment against the control. Which of them is chosen isn't known here, so choosing one
// can't change or hide what's said of another.
import ./analysis { Adjustment, Analysis, Shift, analyze }
import ./comparison { Contrast, compare }
import ./exclusion { Exclusion, excluded_by }
import ./holm
import ./ledger { Ledger }
import ./study { Cell, Study }
import ./tilt { Audit }

// `m` is the number of comparisons that the rows are adjusted for. With only two treatments there's
// one row, which isn't adjusted, and `m` is none.
pub type Overview {
  pub readonly ledger: Ledger,
  pub readonly m: Int?,
  pub readonly rows: List<Analysis>,
}

pub fn survey(study: Study, exclusions: [Exclusion], control: Size) -> Overview {
  require control < study.treatments.size

  // The ledger is that of the exclusions that were given.
  claim result.ledger.follows(study.cells, exclusions)
  claim result.ledger.has_each_once(study.cells, exclusions)
  claim result.ledger.removed_count() == excluded_by(study.cells, exclusions).size

  audit = Audit(study, exclusions)
  all = contrasts(study, control)
  if all is [only] {
    rows: List<Analysis> = [analyze(study, exclusions, only, audit, none)]
    return Overview { ledger: take audit.ledger, m: none, rows }
  }

  (m, adjustments) = adjust_all(study, audit.ledger.kept, all)
  rows = List.filled_by(all.size, at => analyze(study, exclusions, all[at], audit, adjustments[at]))
  Overview { ledger: take audit.ledger, m, rows }
}

// Returns m, and an adjustment for each contrast.
fn adjust_all(study: Study, kept: [Cell], all: [Contrast]) -> (Int, List<Adjustment>) {
  unfiltered = all.map(contrast => compare(study.cells, study.days.size, contrast))
  filtered = all.map(contrast => compare(kept, study.days.size, contrast))
  m = unfiltered.count(found => found.sample_size() >= 2)
  (before, after) = (holm.adjust(unfiltered, m), holm.adjust(filtered, m))
  verdicts = List.filled_by(all.size, at => Shift {
    treatment: all[at].treated,
    before: before[at].verdict,
    after: after[at].verdict,
  })

  shifts = verdicts.filter(it => it.before != it.after)
  (
    m,
    List.filled_by(all.size, at => Adjustment {
      unfiltered: before[at],
      filtered: after[at],
      shifts,
    }),
  )
}

fn contrasts(study: Study, control: Size) -> List<Contrast> {
  List.filled_by(study.treatments.size - 1, at => Contrast {
    control,
    treated: if at < control { at } else { at + 1 },
  })
}

pub fn Overview.row_of(self, treated: Size) -> read Analysis {
  @rows.first_where(row => row.contrast.treated == treated) else panic("the control has no row")
}
