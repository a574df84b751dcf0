// Judges whether exclusions are lopsided: each by itself, all together, and the size ranges as one.
import ./balance { Imbalance, count_in, find_imbalance, is_lopsided }
import ./comparison { Comparison, Contrast, compare, compared_among }
import ./exclusion {
  Exclusion, Filter, caught_by, charged_to, dishes_and_days_in, excluded_by, measured_on,
  size_ranges_in, spared_by,
}
import ./ledger { Ledger, entries_have_the_excluded }
import ./study { Cell, Study }

// A filter is judged `in_turn`, by what it took of the cells that were left for it, and also
// `alone`, so that it can't hide behind an earlier exclusion that got to the same cells first. And
// it's judged among just the cells that were being `compared`, which no others can then even out.
pub type Basis = in_turn | alone | compared

// A range for one day is judged in those ways again on its own `day`, as if the table had no other.
pub data Tilt { basis: Basis, day: Size?, imbalance: Imbalance }

spec fn own_day(filter: Filter) -> Size? {
  if filter is :on_day(day, _) { day } else { none }
}

spec fn is_uneven(filter: Filter, cells: [Cell], day: Size?, treatment_count: Int) -> Bool {
  opaque

  judged = measured_on(cells, day)
  is_lopsided(caught_by(judged, filter), judged, treatment_count)
}

spec fn are_counts_of(
  found: Imbalance,
  filter: Filter,
  cells: [Cell],
  day: Size?,
  treatment_count: Int,
) -> Bool {
  opaque

  claim if result { is_uneven(filter, cells, day, treatment_count) }

  judged = measured_on(cells, day)
  found.is_true_of(caught_by(judged, filter), judged, treatment_count)
}

spec fn is_tilted(study: Study, exclusions: [Exclusion], step: Int, day: Size?) -> Bool {
  require 0 <= step < exclusions.size

  (filter, count) = (exclusions[step].filter, study.treatments.size)
  is_uneven(filter, spared_by(study.cells, exclusions[..step]), day, count)
    or is_uneven(filter, study.cells, day, count)
}

// The cells that the comparison rested on just before this step.
spec fn compared_before(
  study: Study,
  exclusions: [Exclusion],
  contrast: Contrast,
  step: Int,
) -> [Cell] {
  require 0 <= step < exclusions.size

  compared_among(spared_by(study.cells, exclusions[..step]), study.days.size, contrast)
}

spec fn tilts_comparison(
  study: Study,
  exclusions: [Exclusion],
  contrast: Contrast,
  step: Int,
  day: Size?,
) -> Bool {
  require 0 <= step < exclusions.size

  compared = compared_before(study, exclusions, contrast, step)
  is_uneven(exclusions[step].filter, compared, day, study.treatments.size)
}

// Whether this step's exclusion is lopsided in any of the ways that it's judged.
pub spec fn needs_warning(
  study: Study,
  exclusions: [Exclusion],
  contrast: Contrast,
  step: Int,
) -> Bool {
  require 0 <= step < exclusions.size

  day = own_day(exclusions[step].filter)
  is_tilted(study, exclusions, step, none)
    or tilts_comparison(study, exclusions, contrast, step, none)
    or is_tilted(study, exclusions, step, day)
    or tilts_comparison(study, exclusions, contrast, step, day)
}

// Whether this is a range for one day that takes far more of one treatment on that day.
pub spec fn skews_its_day(study: Study, exclusions: [Exclusion], step: Int) -> Bool {
  opaque

  require 0 <= step < exclusions.size
  claim every contrast: Contrast {
    if result { needs_warning(study, exclusions, contrast, step) }
  }

  :on_day(day, _) = exclusions[step].filter else return false
  left = spared_by(study.cells, exclusions[..step])
  proof exclusion.other_days_lose_nothing(left, exclusions[step].filter, day)
  is_lopsided(
    charged_to(study.cells, exclusions, step),
    measured_on(left, day),
    study.treatments.size,
  )
}

spec fn Tilt.is_true_of(
  self,
  study: Study,
  exclusions: [Exclusion],
  contrast: Contrast,
  step: Int,
) -> Bool {
  require 0 <= step < exclusions.size

  (filter, count) = (exclusions[step].filter, study.treatments.size)
  cells = match @basis {
    :in_turn => spared_by(study.cells, exclusions[..step])
    :alone => study.cells
    :compared => compared_before(study, exclusions, contrast, step)
  }

  (@day is none or @day == own_day(filter))
    and are_counts_of(@imbalance, filter, cells, @day, count)
}

// Neither way of judging goes without its counts, though a finding of another kind may give them.
spec fn give_counts_on(
  day: Size?,
  tilts: [Tilt],
  study: Study,
  exclusions: [Exclusion],
  contrast: Contrast,
  step: Int,
) -> Bool {
  require 0 <= step < exclusions.size

  (filter, count) = (exclusions[step].filter, study.treatments.size)
  left = spared_by(study.cells, exclusions[..step])
  compared = compared_before(study, exclusions, contrast, step)
  has_overall = any tilt in tilts {
    are_counts_of(tilt.imbalance, filter, left, day, count)
      or are_counts_of(tilt.imbalance, filter, study.cells, day, count)
  }

  has_compared = any tilt in tilts { are_counts_of(tilt.imbalance, filter, compared, day, count) }

  has_overall == is_tilted(study, exclusions, step, day)
    and has_compared == tilts_comparison(study, exclusions, contrast, step, day)
}

// The findings for all days come first, and in each half the one for the compared pair comes last.
spec fn Tilt.place(self) -> Int { 2 * Int(@day is not none) + Int(@basis == :compared) }

// Each finding is true and in its place, none is missing, and no counts are given twice.
pub spec fn are_findings(
  tilts: [Tilt],
  study: Study,
  exclusions: [Exclusion],
  contrast: Contrast,
  step: Int,
) -> Bool {
  opaque

  require 0 <= step < exclusions.size

  are_true = every tilt in tilts { tilt.is_true_of(study, exclusions, contrast, step) }
  has_overall = any tilt in tilts { tilt.place() == 0 }
  are_apart = every later in 0..tilts.size {
    every earlier in 0..later {
      (a, b) = (tilts[earlier], tilts[later])
      a.place() < b.place() and a.imbalance != b.imbalance
    }
  }

  are_true
    and are_apart
    and tilts.is_empty() != needs_warning(study, exclusions, contrast, step)
    and has_overall == is_tilted(study, exclusions, step, none)
    and give_counts_on(none, tilts, study, exclusions, contrast, step)
    and give_counts_on(own_day(exclusions[step].filter), tilts, study, exclusions, contrast, step)
}

// The cells that the comparison would rest on if there were no size ranges.
pub spec fn compared_uncut(study: Study, exclusions: [Exclusion], contrast: Contrast) -> [Cell] {
  compared_among(spared_by(study.cells, dishes_and_days_in(exclusions)), study.days.size, contrast)
}

// What the exclusions do to the whole study. It's the same for every pair of treatments, so it's
// worked out once. `uncut` has the cells that the dish and day exclusions leave.
pub data Audit {
  overall: List<Tilt?>,
  on_own_day: List<Tilt?>,
  joint: Imbalance?,
  uncut: List<Cell>,
}

spec fn is_overall_tilt(
  found: Tilt?,
  study: Study,
  exclusions: [Exclusion],
  step: Int,
  day: Size?,
) -> Bool {
  require 0 <= step < exclusions.size

  (filter, count) = (exclusions[step].filter, study.treatments.size)
  left = spared_by(study.cells, exclusions[..step])
  (found is not none) == is_tilted(study, exclusions, step, day)
    and if found is some(tilt) {
      tilt.day == day
        and if is_uneven(filter, left, day, count) {
          tilt.basis == :in_turn and are_counts_of(tilt.imbalance, filter, left, day, count)
        } else {
          tilt.basis == :alone and are_counts_of(tilt.imbalance, filter, study.cells, day, count)
        }
    }
}

spec fn is_joint_imbalance(found: Imbalance?, study: Study, exclusions: [Exclusion]) -> Bool {
  (excluded, count) = (excluded_by(study.cells, exclusions), study.treatments.size)
  (found is not none) == (exclusions.size > 1 and is_lopsided(excluded, study.cells, count))
    and if found is some(imbalance) { imbalance.is_true_of(excluded, study.cells, count) }
}

pub spec fn Audit.is_of(self, study: Study, exclusions: [Exclusion]) -> Bool {
  is_joint_imbalance(@joint, study, exclusions)
    and identical(@uncut, spared_by(study.cells, dishes_and_days_in(exclusions)))
    and @overall.size == exclusions.size
    and @on_own_day.size == exclusions.size
    and every step, it in exclusions {
      is_overall_tilt(@overall[step], study, exclusions, step, none)
        and if it.filter is :on_day(day, _) {
          is_overall_tilt(@on_own_day[step], study, exclusions, step, day)
        }
    }
}

pub fn Audit.new(study: Study, exclusions: [Exclusion], ledger: Ledger) -> Audit {
  proved require ledger.follows(study.cells, exclusions)
  claim result.is_of(study, exclusions)

  overall = List.filled_by(
    exclusions.size,
    step => find_overall_tilt(study, exclusions, ledger, step, none),
  )
  on_own_day = List.filled_by(exclusions.size, step => match exclusions[step].filter {
    :on_day(day, _) => find_overall_tilt(study, exclusions, ledger, step, day)
    else => none
  })

  joint = find_joint_imbalance(study, exclusions, ledger)
  others = exclusions.filter(it => not it.filter.is_size_range())
  uncut = study.cells.filter(cell => not others.any(it => it.filter.catches(cell)))
  prove identical(uncut, spared_by(study.cells, others))
  Audit { overall, on_own_day, joint, uncut }
}

pub fn find_tilts(
  study: Study,
  exclusions: [Exclusion],
  contrast: Contrast,
  ledger: Ledger,
  audit: Audit,
  before: Comparison,
  step: Size,
) -> List<Tilt> {
  proved require ledger.follows(study.cells, exclusions)
  proved require audit.is_of(study, exclusions) and step < exclusions.size
  proved require before.has_the_days_of(
    spared_by(study.cells, exclusions[..step]),
    study.days.size,
    contrast,
  )
  claim are_findings(result, study, exclusions, contrast, step)

  (filter, count) = (exclusions[step].filter, study.treatments.size)
  compared = before.cells_used(ledger.left_before(step, study), contrast)
  prove identical(compared, compared_before(study, exclusions, contrast, step))

  var tilts = List<Tilt>()
  add_if_new(edit tilts, audit.overall[step])
  add_if_new(edit tilts, find_tilt(:compared, filter, compared, none, count))
  if filter is :on_day(day, _) {
    add_if_new(edit tilts, audit.on_own_day[step])
    add_if_new(edit tilts, find_tilt(:compared, filter, compared, day, count))
  }

  prove every tilt in tilts { tilt.is_true_of(study, exclusions, contrast, step) }
  prove give_counts_on(none, tilts, study, exclusions, contrast, step)
  prove give_counts_on(own_day(filter), tilts, study, exclusions, contrast, step)
  prove tilts.is_empty() != needs_warning(study, exclusions, contrast, step)
  tilts
}

fn add_if_new(edit tilts: List<Tilt>, found: Tilt?) {
  if found is some(tilt) and not tilts.any(it => it.imbalance == tilt.imbalance) {
    tilts.push(tilt)
  }
}

fn find_overall_tilt(
  study: Study,
  exclusions: [Exclusion],
  ledger: Ledger,
  step: Size,
  day: Size?,
) -> Tilt? {
  proved require ledger.follows(study.cells, exclusions) and step < exclusions.size
  claim is_overall_tilt(result, study, exclusions, step, day)

  (filter, count) = (exclusions[step].filter, study.treatments.size)
  left = ledger.left_before(step, study)
  prove identical(left, spared_by(study.cells, exclusions[..step]))
  if find_tilt(:in_turn, filter, left, day, count) is some(tilt) { return tilt }
  find_tilt(:alone, filter, study.cells, day, count)
}

fn find_tilt(basis: Basis, filter: Filter, cells: [Cell], day: Size?, count: Size) -> Tilt? {
  claim (result is not none) == is_uneven(filter, cells, day, count)
  claim if result is some(tilt) {
    tilt.basis == basis
      and tilt.day == day
      and are_counts_of(tilt.imbalance, filter, cells, day, count)
  }

  found = if day is some(only) {
    own = cells.filter(cell => cell.day == only)
    find_imbalance(filter.caught(own), own, count)
  } else {
    find_imbalance(filter.caught(cells), cells, count)
  }

  Tilt { basis, day, imbalance: try found }
}

fn find_joint_imbalance(study: Study, exclusions: [Exclusion], ledger: Ledger) -> Imbalance? {
  proved require ledger.follows(study.cells, exclusions)
  spec excluded = excluded_by(study.cells, exclusions)
  claim is_joint_imbalance(result, study, exclusions)

  // A lone exclusion already has a warning of its own.
  if exclusions.size <= 1 { return none }
  removed = ledger.removed()
  proof entries_have_the_excluded(ledger, study.cells, exclusions, exclusions.size)
  prove every treatment in 0..study.treatments.size {
    count_in(removed, treatment) == count_in(excluded, treatment)
  }

  find_imbalance(removed, study.cells, study.treatments.size)
}

// Takes the size ranges as one filter that comes last, so the order of the exclusions can't matter.
pub fn find_range_imbalance(
  study: Study,
  exclusions: [Exclusion],
  contrast: Contrast,
  audit: Audit,
) -> Imbalance? {
  proved require audit.is_of(study, exclusions)
  spec uncut = compared_uncut(study, exclusions, contrast)
  spec cut = excluded_by(uncut, size_ranges_in(exclusions))
  claim (result is not none) == is_lopsided(cut, uncut, study.treatments.size)
  claim if result is some(found) { found.is_true_of(cut, uncut, study.treatments.size) }

  ranges = exclusions.filter(it => it.filter.is_size_range())
  prove identical(ranges, size_ranges_in(exclusions))
  compared = compare(audit.uncut, study.days.size, contrast).cells_used(audit.uncut, contrast)
  prove identical(compared, uncut)
  removed = compared.filter(cell => ranges.any(it => it.filter.catches(cell)))
  prove identical(removed, cut)
  find_imbalance(removed, compared, study.treatments.size)
}
