// All that the page concludes about one pair of treatments, with the warnings that go with it.
import ./audit { Audit, compared_uncut, find_range_imbalance }
import ./balance { Imbalance, is_lopsided }
import ./comparison { Comparison, Contrast, compare, days_with_both }
import ./estimate { Verdict }
import ./exclusion { Exclusion, excluded_by, size_ranges_in, spared_by }
import ./holm { Adjusted }
import ./influence { carries }
import ./ledger { Ledger }
import ./study { Cell, Study }
import ./tilt { Tilt, are_findings, find_tilts, needs_warning }

// A pair's figures are given twice: from all the cells, and from those that the exclusions leave.
pub type Stage = unfiltered | filtered

// Where things stand after one exclusion.
pub data Step { comparison: Comparison, tilts: List<Tilt> }

// A treatment whose adjusted verdict the exclusions change.
pub data Shift { treatment: Size, before: Verdict, after: Verdict }

// Where a pair stands among all the comparisons with its control. The shifts are of all of those.
pub data Adjustment { unfiltered: Adjusted, filtered: Adjusted, shifts: List<Shift> }

pub type Warning =
  | lopsided(step: Size, tilts: List<Tilt>)
  | lopsided_together(Imbalance)
  | lopsided_ranges(imbalance: Imbalance, range_count: Int)
  | carried_by(days: List<Size>)
  | decided_by(days: List<Size>)
  | unpaired(days: List<Size>)
  | verdict_changed
  | adjusted_verdicts_changed(List<Shift>)
  | clear_until_adjusted(Adjusted)

pub type Analysis {
  pub readonly contrast: Contrast,
  pub readonly unfiltered: Comparison,
  pub readonly filtered: Comparison,
  pub readonly steps: List<Step>,
  pub readonly warnings: List<Warning>,
}

pub fn Analysis.at(self, stage: Stage) -> read Comparison {
  if stage == :unfiltered { @unfiltered } else { @filtered }
}

pub fn Adjustment.at(self, stage: Stage) -> Adjusted {
  if stage == :unfiltered { @unfiltered } else { @filtered }
}

pub spec fn times_warned_of(warnings: [Warning], step: Int) -> Int {
  warnings.count(warning => warning is :lopsided(warned, _) and warned == step)
}

spec fn Warning.is_true_of(
  self,
  study: Study,
  exclusions: [Exclusion],
  contrast: Contrast,
) -> Bool {
  (count, uncut) = (study.treatments.size, compared_uncut(study, exclusions, contrast))
  match self {
    :lopsided(step, tilts) =>
      step < exclusions.size and are_findings(tilts, study, exclusions, contrast, step)
    :lopsided_together(found) =>
      found.is_true_of(excluded_by(study.cells, exclusions), study.cells, count)
    :lopsided_ranges(found, _) =>
      found.is_true_of(excluded_by(uncut, size_ranges_in(exclusions)), uncut, count)
    else => true
  }
}

spec fn Warning.reports_true_counts(
  self,
  removed: [Cell],
  from: [Cell],
  treatment_count: Int,
) -> Bool {
  match self {
    :lopsided(_, tilts) => any tilt in tilts {
      tilt.imbalance.is_true_of(removed, from, treatment_count)
    }
    :lopsided_together(found) | :lopsided_ranges(found, _) =>
      found.is_true_of(removed, from, treatment_count)
    else => false
  }
}

spec fn rank(warning: Warning) -> Int {
  match warning {
    :verdict_changed => 1
    :adjusted_verdicts_changed(_) => 2
    :clear_until_adjusted(_) => 3
    :carried_by(_) | :decided_by(_) => 4
    :lopsided(_, _) | :lopsided_together(_) | :lopsided_ranges(_, _) => 5
    :unpaired(_) => 6
  }
}

pub spec fn names_shift(warnings: [Warning], shift: Shift) -> Bool {
  any warning in warnings {
    warning is :adjusted_verdicts_changed(shifts) and shifts.has(shift)
  }
}

pub spec fn says_it_carries(warnings: [Warning], day: Size) -> Bool {
  any warning in warnings { warning is :carried_by(days) and days.has(day) }
}

// `adjustment` is none if the pair is the study's only one.
pub fn analyze(
  study: Study,
  exclusions: [Exclusion],
  contrast: Contrast,
  ledger: Ledger,
  audit: Audit,
  adjustment: read Adjustment?,
) -> Analysis {
  proved require ledger.follows(study.cells, exclusions) and audit.is_of(study, exclusions)
  spec excluded = excluded_by(study.cells, exclusions)
  spec uncut = compared_uncut(study, exclusions, contrast)
  spec cut = excluded_by(uncut, size_ranges_in(exclusions))

  claim result.contrast == contrast and result.steps.size == exclusions.size
  claim result.unfiltered.sample_size() == days_with_both(study.cells, study.days.size, contrast)
  claim result.filtered.sample_size()
    == days_with_both(spared_by(study.cells, exclusions), study.days.size, contrast)
  claim every at, step in result.steps {
    step.comparison.sample_size()
      == days_with_both(spared_by(study.cells, exclusions[..at + 1]), study.days.size, contrast)
  }

  // Each effect is worked out from the right cells. The arithmetic in `compare` is only tested.
  claim identical(result.unfiltered, compare(study.cells, study.days.size, contrast))
  claim identical(result.filtered, compare(ledger.kept, study.days.size, contrast))
  claim every at, step in result.steps {
    identical(step.comparison, compare(ledger.entries[at].left, study.days.size, contrast))
  }

  // A lopsided filter can't go without its step's mark, or without a warning, of which it has one.
  // Cells that the effect doesn't rest on can't make it look fair.
  claim every at, step in result.steps { are_findings(step.tilts, study, exclusions, contrast, at) }

  claim every step in 0..exclusions.size {
    times_warned_of(result.warnings, step) == Int(needs_warning(study, exclusions, contrast, step))
  }

  // Exclusions that each look fair draw a warning, if they're lopsided when all are taken together.
  claim if exclusions.size > 1 and is_lopsided(excluded, study.cells, study.treatments.size) {
    any warning in result.warnings { warning is :lopsided_together(_) }
  }

  // However a cut is sliced, and whatever comes between the slices, some warning has its counts.
  claim if is_lopsided(cut, uncut, study.treatments.size) {
    any warning in result.warnings {
      warning.reports_true_counts(cut, uncut, study.treatments.size)
    }
  }

  // Nobody is accused falsely, or with another treatment's counts.
  claim every warning in result.warnings { warning.is_true_of(study, exclusions, contrast) }

  // Every day that carries the result after the exclusions is named, and no other day is.
  claim every day: Size {
    says_it_carries(result.warnings, day) == carries(result.filtered, day)
  }

  // The exclusions can't change the conclusion without a warning.
  claim result.warnings.has(:verdict_changed)
    == (result.filtered.verdict() != result.unfiltered.verdict())

  // Nor can they change an adjusted verdict, and nor can a pair pass for clear once it's adjusted.
  claim every shift: Shift {
    names_shift(result.warnings, shift) == (adjustment is some(it) and it.shifts.has(shift))
  }

  claim every adjusted: Adjusted {
    result.warnings.has(:clear_until_adjusted(adjusted))
      == (result.filtered.verdict().is_clear()
        and adjustment is some(it)
        and adjusted == it.filtered
        and not adjusted.verdict.is_clear())
  }

  // No warning is buried under one that matters less.
  claim every later in 0..result.warnings.size {
    every earlier in 0..later {
      rank(result.warnings[earlier]) <= rank(result.warnings[later])
    }
  }

  unfiltered = compare(study.cells, study.days.size, contrast)
  filtered = compare(ledger.kept, study.days.size, contrast)
  steps = take_steps(study, exclusions, contrast, ledger, audit, unfiltered)

  var warnings = List<Warning>()
  if filtered.verdict() != unfiltered.verdict() { warnings.push(:verdict_changed) }
  if adjustment is some(it) { warnings += adjustment_warnings(filtered, it) }
  warnings += influence_warnings(filtered)
  prove every step in 0..exclusions.size { times_warned_of(warnings, step) == 0 }
  warnings += lopsided_warnings(study, exclusions, contrast, audit, steps)
  warnings += unpaired_warnings(filtered, study.days.size, exclusions)
  Analysis { contrast, unfiltered, filtered, steps, warnings }
}

fn take_steps(
  study: Study,
  exclusions: [Exclusion],
  contrast: Contrast,
  ledger: Ledger,
  audit: Audit,
  unfiltered: Comparison,
) -> List<Step> {
  proved require ledger.follows(study.cells, exclusions) and audit.is_of(study, exclusions)
  proved require unfiltered.has_the_days_of(study.cells, study.days.size, contrast)
  claim result.size == exclusions.size
  claim every at, step in result {
    left = ledger.entries[at].left
    identical(step.comparison, compare(left, study.days.size, contrast))
      and step.comparison.sample_size() == days_with_both(left, study.days.size, contrast)
  }

  claim every at, step in result { are_findings(step.tilts, study, exclusions, contrast, at) }

  comparisons = List.filled_by(
    exclusions.size,
    step => compare(ledger.entries[step].left, study.days.size, contrast),
  )
  List.filled_by(exclusions.size, step => {
    before = if step == 0 { unfiltered } else { comparisons[step - 1] }
    Step {
      comparison: comparisons[step],
      tilts: find_tilts(study, exclusions, contrast, ledger, audit.study_tilts[step], before, step),
    }
  })
}

// Each lopsided exclusion's own warning, then that of them all together, and then the size ranges'.
fn lopsided_warnings(
  study: Study,
  exclusions: [Exclusion],
  contrast: Contrast,
  audit: Audit,
  steps: [Step],
) -> List<Warning> {
  proved require audit.is_of(study, exclusions) and steps.size == exclusions.size
  proved require every at, step in steps {
    are_findings(step.tilts, study, exclusions, contrast, at)
  }

  spec excluded = excluded_by(study.cells, exclusions)
  spec uncut = compared_uncut(study, exclusions, contrast)
  spec cut = excluded_by(uncut, size_ranges_in(exclusions))
  claim every warning in result { rank(warning) == 5 }
  claim every warning in result { warning.is_true_of(study, exclusions, contrast) }
  claim every step in 0..exclusions.size {
    times_warned_of(result, step) == Int(needs_warning(study, exclusions, contrast, step))
  }

  claim if exclusions.size > 1 and is_lopsided(excluded, study.cells, study.treatments.size) {
    any warning in result { warning is :lopsided_together(_) }
  }

  claim if is_lopsided(cut, uncut, study.treatments.size) {
    any warning in result {
      warning.reports_true_counts(cut, uncut, study.treatments.size)
    }
  }

  prove every at, step in steps {
    step.tilts.is_empty() != needs_warning(study, exclusions, contrast, at)
  }

  var warnings = warnings_of_each_exclusion(steps)
  if audit.together is some(imbalance) { warnings.push(:lopsided_together(imbalance)) }

  // The size ranges often come to just what one of those has found, which needn't be said twice.
  if find_range_imbalance(study, exclusions, contrast, audit) is some(imbalance)
      and not warnings.any(warning => warning.reports(imbalance)) {
    warnings.push(:lopsided_ranges(imbalance, exclusions.count(it => it.filter.is_size_range())))
  }

  warnings
}

// Whether it names these two treatments, with these counts.
fn Warning.reports(self, imbalance: Imbalance) -> Bool {
  match self {
    :lopsided(_, tilts) => tilts.any(tilt => tilt.imbalance == imbalance)
    :lopsided_together(found) | :lopsided_ranges(found, _) => found == imbalance
    else => false
  }
}

fn warnings_of_each_exclusion(steps: [Step]) -> List<Warning> {
  claim every position, step in steps {
    times_warned_of(result, position) == Int(not step.tilts.is_empty())
  }

  claim every warning in result {
    warning is :lopsided(position, tilts)
      and position < steps.size
      and steps[position].tilts == tilts
  }

  var warnings = List<Warning>()
  for position, step in steps {
    if not step.tilts.is_empty() { warnings.push(:lopsided(position, step.tilts)) }
  }

  warnings
}

fn adjustment_warnings(filtered: Comparison, adjustment: Adjustment) -> List<Warning> {
  claim every warning in result {
    warning is :adjusted_verdicts_changed(_) | :clear_until_adjusted(_)
  }

  claim every later in 0..result.size {
    every earlier in 0..later { rank(result[earlier]) <= rank(result[later]) }
  }

  claim every shift: Shift { names_shift(result, shift) == adjustment.shifts.has(shift) }
  claim every adjusted: Adjusted {
    result.has(:clear_until_adjusted(adjusted))
      == (filtered.verdict().is_clear()
        and adjusted == adjustment.filtered
        and not adjusted.verdict.is_clear())
  }

  var warnings = List<Warning>()
  if not adjustment.shifts.is_empty() {
    warnings.push(:adjusted_verdicts_changed(adjustment.shifts))
  }

  if filtered.verdict().is_clear() and not adjustment.filtered.verdict.is_clear() {
    warnings.push(:clear_until_adjusted(adjustment.filtered))
  }

  warnings
}

fn influence_warnings(filtered: Comparison) -> List<Warning> {
  claim every warning in result { warning is :carried_by(_) | :decided_by(_) }
  claim every day: Size { says_it_carries(result, day) == carries(filtered, day) }

  carrying = influence.carrying_days(filtered)
  deciding = influence.deciding_days(filtered)

  var warnings = List<Warning>()
  if not carrying.is_empty() { warnings.push(:carried_by(carrying)) }
  if not deciding.is_empty() { warnings.push(:decided_by(deciding)) }
  warnings
}

// Someone who has excluded a whole day needn't be told that it doesn't count.
fn unpaired_warnings(
  filtered: Comparison,
  day_count: Size,
  exclusions: [Exclusion],
) -> List<Warning> {
  claim every warning in result { warning is :unpaired(_) }

  unpaired = List
    .filled_by(day_count, day => Size(day))
    .filter(day => not filtered.has_day(day) and not exclusions.any(it => it.filter == :day(day)))
  if unpaired.is_empty() { [] } else { [:unpaired(unpaired)] }
}
