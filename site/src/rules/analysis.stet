// All that the page concludes from a study and its exclusions, with the warnings that go with it.
import ./balance { Imbalance, find_imbalance, is_lopsided }
import ./comparison { Comparison, Contrast, compare, days_with_both }
import ./exclusion { Exclusion }
import ./influence
import ./ledger { Ledger }
import ./study { Cell, Study }

// A filter is judged `in_turn`, by what it took of the cells that were left for it, and also
// `alone`, so that it can't hide behind an earlier exclusion that got to the same cells first.
pub type Tilt = in_turn(Imbalance) | alone(Imbalance)

// Where things stand after one exclusion.
pub data Step { comparison: Comparison, tilt: Tilt? }

pub type Warning =
  | lopsided(step: Size, tilt: Tilt)
  | lopsided_together(Imbalance)
  | carried_by(days: List<Size>)
  | decided_by(days: List<Size>)
  | unpaired(days: List<Size>)
  | verdict_changed

pub type Analysis {
  pub readonly contrast: Contrast,
  pub readonly ledger: Ledger,
  pub readonly unfiltered: Comparison,
  pub readonly filtered: Comparison,
  pub readonly steps: List<Step>,
  pub readonly warnings: List<Warning>,
}

spec fn warns_of(warnings: [Warning], step: Int) -> Bool {
  warnings.count(warning => warning is :lopsided(warned, _) and warned == step) > 0
}

pub fn analyze(study: Study, exclusions: [Exclusion], contrast: Contrast) -> Analysis {
  claim result.unfiltered.sample_size() == days_with_both(study.cells, study.days.size, contrast)
  claim result.filtered.sample_size()
    == days_with_both(result.ledger.kept, study.days.size, contrast)
  claim every step in 0..exclusions.size {
    if is_lopsided(
      exclusions[step].filter.caught(study.cells),
      study.cells,
      study.treatments.size,
    ) {
      warns_of(result.warnings, step)
    }
  }

  claim every step, entry in result.ledger.entries {
    if is_lopsided(entry.removed, result.ledger.left_before(step, study), study.treatments.size) {
      warns_of(result.warnings, step)
    }
  }

  // Nor can a lopsided cut be slipped through in slices that each look fair.
  claim if exclusions.size > 1
      and is_lopsided(result.ledger.removed(), study.cells, study.treatments.size) {
    any warning in result.warnings { warning is :lopsided_together(_) }
  }

  accounts = Ledger(study, exclusions)
  unfiltered = compare(study.cells, study.days.size, contrast)
  filtered = compare(accounts.kept, study.days.size, contrast)
  steps = List.filled_by(exclusions.size, step => Step {
    comparison: compare(accounts.entries[step].left, study.days.size, contrast),
    tilt: find_tilt(study, accounts, step),
  })

  var warnings = tilt_warnings(steps)
  if exclusions.size > 1
      and find_imbalance(accounts.removed(), study.cells, study.treatments.size)
        is some(imbalance) {
    warnings.push(:lopsided_together(imbalance))
  }

  warnings += day_warnings(filtered, study.days.size)
  if filtered.verdict() != unfiltered.verdict() { warnings.push(:verdict_changed) }
  Analysis { contrast, ledger: accounts, unfiltered, filtered, steps, warnings }
}

fn find_tilt(study: Study, accounts: Ledger, step: Size) -> Tilt? {
  entry = accounts.entries[step]
  count = study.treatments.size
  if find_imbalance(entry.removed, accounts.left_before(step, study), count) is some(imbalance) {
    return :in_turn(imbalance)
  }

  :alone(try find_imbalance(entry.exclusion.filter.caught(study.cells), study.cells, count))
}

fn tilt_warnings(steps: [Step]) -> List<Warning> {
  claim every position, step in steps {
    if step.tilt is not none { warns_of(result, position) }
  }

  var warnings = List<Warning>()
  for position, step in steps {
    if step.tilt is some(tilt) { warnings.push(:lopsided(position, tilt)) }
  }

  warnings
}

fn day_warnings(filtered: Comparison, day_count: Size) -> List<Warning> {
  carrying = influence.carrying_days(filtered)
  deciding = influence.deciding_days(filtered)
  unpaired = List.filled_by(day_count, day => Size(day)).filter(day => not filtered.has_day(day))

  var warnings = List<Warning>()
  if not carrying.is_empty() { warnings.push(:carried_by(carrying)) }
  if not deciding.is_empty() { warnings.push(:decided_by(deciding)) }
  if not unpaired.is_empty() { warnings.push(:unpaired(unpaired)) }
  warnings
}
