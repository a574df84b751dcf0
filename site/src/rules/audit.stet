// Exclusions that each look fair can add up to a lopsided cut, so two groups are judged as well:
// - All of them together, among all the cells.
// - The size ranges as one filter, among the compared cells that the dish and day exclusions leave.
import ./balance { Imbalance, count_in, find_imbalance, is_lopsided }
import ./comparison { Contrast, compare, compared_among }
import ./exclusion { Exclusion, dishes_and_days_in, excluded_by, size_ranges_in, spared_by }
import ./ledger { Ledger, entries_have_the_excluded }
import ./study { Cell, Study }
import ./tilt { StudyTilts }

// The part of the judging that's the same for every pair of treatments, and so is done only once.
pub data Audit {
  // One for each exclusion.
  study_tilts: List<StudyTilts>,
  together: Imbalance?,
  // The cells that there would be with no size ranges.
  uncut: List<Cell>,
}

// The cells that the comparison would rest on if there were no size ranges.
pub spec fn compared_uncut(study: Study, exclusions: [Exclusion], contrast: Contrast) -> [Cell] {
  compared_among(spared_by(study.cells, dishes_and_days_in(exclusions)), study.days.size, contrast)
}

spec fn is_imbalance_together(found: Imbalance?, study: Study, exclusions: [Exclusion]) -> Bool {
  (excluded, count) = (excluded_by(study.cells, exclusions), study.treatments.size)
  (found is not none) == (exclusions.size > 1 and is_lopsided(excluded, study.cells, count))
    and if found is some(imbalance) { imbalance.is_true_of(excluded, study.cells, count) }
}

pub spec fn Audit.is_of(self, study: Study, exclusions: [Exclusion]) -> Bool {
  is_imbalance_together(@together, study, exclusions)
    and identical(@uncut, spared_by(study.cells, dishes_and_days_in(exclusions)))
    and @study_tilts.size == exclusions.size
    and every step, tilts in @study_tilts { tilts.are_of(study, exclusions, step) }
}

pub fn Audit.new(study: Study, exclusions: [Exclusion], ledger: Ledger) -> Audit {
  proved require ledger.follows(study.cells, exclusions)
  claim result.is_of(study, exclusions)

  study_tilts = List.filled_by(exclusions.size, step => StudyTilts(study, exclusions, ledger, step))
  others = exclusions.filter(it => not it.filter.is_size_range())
  uncut = study.cells.filter(cell => not others.any(it => it.filter.catches(cell)))
  prove identical(uncut, spared_by(study.cells, others))
  Audit { study_tilts, together: find_imbalance_together(study, exclusions, ledger), uncut }
}

fn find_imbalance_together(study: Study, exclusions: [Exclusion], ledger: Ledger) -> Imbalance? {
  proved require ledger.follows(study.cells, exclusions)
  spec excluded = excluded_by(study.cells, exclusions)
  claim is_imbalance_together(result, study, exclusions)

  // A lone exclusion already has a warning of its own.
  if exclusions.size <= 1 { return none }
  removed = ledger.removed()
  proof entries_have_the_excluded(ledger, study.cells, exclusions, exclusions.size)
  prove every treatment in 0..study.treatments.size {
    count_in(removed, treatment) == count_in(excluded, treatment)
  }

  find_imbalance(removed, study.cells, study.treatments.size)
}

// Takes the size ranges as one filter that comes last, so the order of the exclusions can't matter.
pub fn find_range_imbalance(
  study: Study,
  exclusions: [Exclusion],
  contrast: Contrast,
  audit: Audit,
) -> Imbalance? {
  proved require audit.is_of(study, exclusions)
  spec uncut = compared_uncut(study, exclusions, contrast)
  spec cut = excluded_by(uncut, size_ranges_in(exclusions))
  claim (result is not none) == is_lopsided(cut, uncut, study.treatments.size)
  claim if result is some(found) { found.is_true_of(cut, uncut, study.treatments.size) }

  ranges = exclusions.filter(it => it.filter.is_size_range())
  prove identical(ranges, size_ranges_in(exclusions))
  compared = compare(audit.uncut, study.days.size, contrast).cells_used(audit.uncut, contrast)
  prove identical(compared, uncut)
  removed = compared.filter(cell => ranges.any(it => it.filter.catches(cell)))
  prove identical(removed, cut)
  find_imbalance(removed, compared, study.treatments.size)
}
