// Every treatment against the control. Which of them is chosen isn't known here, so choosing one
// can't change or hide what's said of another.
import ./analysis { Analysis, analyze }
import ./comparison { Contrast }
import ./exclusion { Exclusion, excluded_by }
import ./ledger { Ledger }
import ./study { Study }
import ./tilt { Audit }

pub type Overview { pub readonly ledger: Ledger, pub readonly rows: List<Analysis> }

pub fn survey(study: Study, exclusions: [Exclusion], control: Size) -> Overview {
  require control < study.treatments.size

  // The ledger is that of the exclusions that were given.
  claim result.ledger.follows(study.cells, exclusions)
  claim result.ledger.has_each_once(study.cells, exclusions)
  claim result.ledger.removed_count() == excluded_by(study.cells, exclusions).size

  audit = Audit(study, exclusions)
  rows = contrasts(study, control).map(contrast => analyze(study, exclusions, contrast, audit))
  Overview { ledger: take audit.ledger, rows }
}

fn contrasts(study: Study, control: Size) -> List<Contrast> {
  List.filled_by(study.treatments.size - 1, at => Contrast {
    control,
    treated: if at < control { at } else { at + 1 },
  })
}

pub fn Overview.row_of(self, treated: Size) -> read Analysis {
  @rows.first_where(row => row.contrast.treated == treated) else panic("the control has no row")
}
