// Judges whether exclusions are lopsided: each by itself, all together, and the size ranges as one.
import ./balance { Imbalance, count_in, find_imbalance, is_lopsided }
import ./comparison { Comparison, Contrast, compare, compared_among }
import ./exclusion {
  Exclusion, caught_by, charged_to, dishes_and_days_in, excluded_by, size_ranges_in, spared_by,
}
import ./ledger { Ledger }
import ./study { Cell, Study }

// A filter is judged `in_turn`, by what it took of the cells that were left for it, and also
// `alone`, so that it can't hide behind an earlier exclusion that got to the same cells first. And
// it's judged among just the cells that were being `compared`, which no others can then even out.
pub type Tilt = in_turn(Imbalance) | alone(Imbalance) | compared(Imbalance)

pub fn Tilt.imbalance(self) -> Imbalance {
  match self {
    :in_turn(found) | :alone(found) | :compared(found) => found
  }
}

pub spec fn is_tilted(study: Study, exclusions: [Exclusion], step: Int) -> Bool {
  require 0 <= step < exclusions.size

  (cells, count) = (study.cells, study.treatments.size)
  is_lopsided(charged_to(cells, exclusions, step), spared_by(cells, exclusions[..step]), count)
    or is_lopsided(caught_by(cells, exclusions[step].filter), cells, count)
}

// The cells that the comparison rested on just before this step.
spec fn compared_before(
  study: Study,
  exclusions: [Exclusion],
  contrast: Contrast,
  step: Int,
) -> [Cell] {
  require 0 <= step < exclusions.size

  compared_among(spared_by(study.cells, exclusions[..step]), study.days.size, contrast)
}

pub spec fn tilts_comparison(
  study: Study,
  exclusions: [Exclusion],
  contrast: Contrast,
  step: Int,
) -> Bool {
  require 0 <= step < exclusions.size

  compared = compared_before(study, exclusions, contrast, step)
  is_lopsided(caught_by(compared, exclusions[step].filter), compared, study.treatments.size)
}

spec fn Tilt.is_true_of(
  self,
  study: Study,
  exclusions: [Exclusion],
  contrast: Contrast,
  step: Int,
) -> Bool {
  (cells, count) = (study.cells, study.treatments.size)
  0 <= step < exclusions.size and match self {
    :in_turn(found) => found.is_true_of(
      charged_to(cells, exclusions, step),
      spared_by(cells, exclusions[..step]),
      count,
    )
    :alone(found) => found.is_true_of(caught_by(cells, exclusions[step].filter), cells, count)
    :compared(found) => {
      compared = compared_before(study, exclusions, contrast, step)
      found.is_true_of(caught_by(compared, exclusions[step].filter), compared, count)
    }
  }
}

// Each finding is true, neither way of judging goes without its counts, and none is given twice.
pub spec fn are_findings(
  tilts: [Tilt],
  study: Study,
  exclusions: [Exclusion],
  contrast: Contrast,
  step: Int,
) -> Bool {
  opaque

  require 0 <= step < exclusions.size

  are_true = every tilt in tilts { tilt.is_true_of(study, exclusions, contrast, step) }
  has_overall = any tilt in tilts { tilt is :in_turn(_) | :alone(_) }
  has_compared = any tilt in tilts {
    Tilt.compared(tilt.imbalance()).is_true_of(study, exclusions, contrast, step)
  }

  are_true
    and has_overall == is_tilted(study, exclusions, step)
    and has_compared == tilts_comparison(study, exclusions, contrast, step)
    and (tilts.size <= 1 or (tilts.size == 2 and tilts[0].imbalance() != tilts[1].imbalance()))
}

// The cells that the comparison would rest on if there were no size ranges.
pub spec fn compared_uncut(study: Study, exclusions: [Exclusion], contrast: Contrast) -> [Cell] {
  compared_among(spared_by(study.cells, dishes_and_days_in(exclusions)), study.days.size, contrast)
}

// What the exclusions do to the whole study. It's the same for every pair of treatments, so it's
// worked out once. `uncut` has the cells that the dish and day exclusions leave.
pub data Audit { ledger: Ledger, overall: List<Tilt?>, joint: Imbalance?, uncut: List<Cell> }

spec fn is_overall_tilt(found: Tilt?, study: Study, exclusions: [Exclusion], step: Int) -> Bool {
  require 0 <= step < exclusions.size

  (found is not none) == is_tilted(study, exclusions, step)
    and if found is some(tilt) {
      tilt is not :compared(_)
        and every contrast: Contrast { tilt.is_true_of(study, exclusions, contrast, step) }
    }
}

spec fn is_joint_imbalance(found: Imbalance?, study: Study, exclusions: [Exclusion]) -> Bool {
  (excluded, count) = (excluded_by(study.cells, exclusions), study.treatments.size)
  (found is not none) == (exclusions.size > 1 and is_lopsided(excluded, study.cells, count))
    and if found is some(imbalance) { imbalance.is_true_of(excluded, study.cells, count) }
}

pub spec fn Audit.is_of(self, study: Study, exclusions: [Exclusion]) -> Bool {
  @ledger.follows(study.cells, exclusions)
    and is_joint_imbalance(@joint, study, exclusions)
    and identical(@uncut, spared_by(study.cells, dishes_and_days_in(exclusions)))
    and @overall.size == exclusions.size
    and every step, found in @overall { is_overall_tilt(found, study, exclusions, step) }
}

pub fn Audit.new(study: Study, exclusions: [Exclusion]) -> Audit {
  claim result.is_of(study, exclusions)
  claim result.ledger.has_each_once(study.cells, exclusions)
  claim result.ledger.removed_count() == excluded_by(study.cells, exclusions).size

  accounts = Ledger(study, exclusions)
  prove excluded_by(study.cells, exclusions).size + spared_by(study.cells, exclusions).size
    == study.cells.size
  overall =
    List.filled_by(exclusions.size, step => find_overall_tilt(study, exclusions, accounts, step))
  joint = find_joint_imbalance(study, exclusions, accounts)
  others = exclusions.filter(it => not it.filter.is_size_range())
  uncut = study.cells.filter(cell => not others.any(it => it.filter.catches(cell)))
  prove identical(uncut, spared_by(study.cells, others))
  Audit { ledger: accounts, overall, joint, uncut }
}

pub fn find_tilts(
  study: Study,
  exclusions: [Exclusion],
  contrast: Contrast,
  audit: Audit,
  before: Comparison,
  step: Size,
) -> List<Tilt> {
  proved require audit.is_of(study, exclusions) and step < exclusions.size
  proved require before.has_the_days_of(
    spared_by(study.cells, exclusions[..step]),
    study.days.size,
    contrast,
  )
  claim are_findings(result, study, exclusions, contrast, step)

  var tilts = List<Tilt>()
  overall = audit.overall[step]
  if overall is some(tilt) { tilts.push(tilt) }

  compared = before.cells_used(audit.ledger.left_before(step, study), contrast)
  prove identical(compared, compared_before(study, exclusions, contrast, step))
  caught = exclusions[step].filter.caught(compared)
  if find_imbalance(caught, compared, study.treatments.size) is some(found)
      and overall?.imbalance() != found {
    tilts.push(:compared(found))
  }

  tilts
}

fn find_overall_tilt(study: Study, exclusions: [Exclusion], accounts: Ledger, step: Size) -> Tilt? {
  proved require accounts.follows(study.cells, exclusions) and step < exclusions.size
  claim is_overall_tilt(result, study, exclusions, step)

  entry = accounts.entries[step]
  count = study.treatments.size
  if find_imbalance(entry.removed, accounts.left_before(step, study), count) is some(imbalance) {
    return :in_turn(imbalance)
  }

  :alone(try find_imbalance(exclusions[step].filter.caught(study.cells), study.cells, count))
}

fn find_joint_imbalance(study: Study, exclusions: [Exclusion], accounts: Ledger) -> Imbalance? {
  proved require accounts.follows(study.cells, exclusions)
  spec excluded = excluded_by(study.cells, exclusions)
  claim is_joint_imbalance(result, study, exclusions)

  // A lone exclusion already has a warning of its own.
  if exclusions.size <= 1 { return none }
  removed = accounts.removed()
  proof ledger.entries_have_the_excluded(accounts, study.cells, exclusions, exclusions.size)
  prove every treatment in 0..study.treatments.size {
    count_in(removed, treatment) == count_in(excluded, treatment)
  }

  find_imbalance(removed, study.cells, study.treatments.size)
}

// Takes the size ranges as one filter that comes last, so the order of the exclusions can't matter.
pub fn find_range_imbalance(
  study: Study,
  exclusions: [Exclusion],
  contrast: Contrast,
  audit: Audit,
) -> Imbalance? {
  proved require audit.is_of(study, exclusions)
  spec uncut = compared_uncut(study, exclusions, contrast)
  spec cut = excluded_by(uncut, size_ranges_in(exclusions))
  claim (result is not none) == is_lopsided(cut, uncut, study.treatments.size)
  claim if result is some(found) { found.is_true_of(cut, uncut, study.treatments.size) }

  ranges = exclusions.filter(it => it.filter.is_size_range())
  prove identical(ranges, size_ranges_in(exclusions))
  compared = compare(audit.uncut, study.days.size, contrast).cells_used(audit.uncut, contrast)
  prove identical(compared, uncut)
  removed = compared.filter(cell => ranges.any(it => it.filter.catches(cell)))
  prove identical(removed, cut)
  find_imbalance(removed, compared, study.treatments.size)
}
