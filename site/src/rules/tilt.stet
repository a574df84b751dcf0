// Judges whether one exclusion is lopsided, which is when it takes far more of one treatment than
// of another. That depends on which cells it's judged among, so it's judged among several sets.
import ./balance { Imbalance, find_imbalance, is_lopsided }
import ./comparison { Comparison, Contrast, compared_among }
import ./exclusion { Exclusion, Filter, caught_by, charged_to, measured_on, spared_by }
import ./ledger { Ledger }
import ./study { Cell, Study }

// The sets of cells:
// - `in_turn` is those that the earlier exclusions left.
// - `alone` is all of them, so that it can't hide behind an exclusion that got to its cells first.
// - `compared` is those of its turn that the comparison rested on, which no others can even out.
//
// Every exclusion is judged on each basis with the cells of all days. A range for one day is judged
// on each again with just that day's cells, as if the table had no other.
pub type Basis = in_turn | alone | compared

// A finding of one of those judgments. `day` is none if it went by all days.
pub data Tilt { basis: Basis, day: Size?, imbalance: Imbalance }

// The findings in turn or alone. They go by every treatment, so they're the same for every pair.
pub data StudyTilts { on_all_days: Tilt?, on_own_day: Tilt? }

// One exclusion's filter, and all that it's judged against.
spec data Turn { filter: Filter, earlier: [Exclusion], study: Study, contrast: Contrast }

spec fn turn_at(study: Study, exclusions: [Exclusion], contrast: Contrast, step: Int) -> Turn {
  require 0 <= step < exclusions.size

  Turn { filter: exclusions[step].filter, earlier: exclusions[..step], study, contrast }
}

spec fn Turn.cells(self, basis: Basis) -> [Cell] {
  left = spared_by(@study.cells, @earlier)
  match basis {
    :in_turn => left
    :alone => @study.cells
    :compared => compared_among(left, @study.days.size, @contrast)
  }
}

spec fn own_day(filter: Filter) -> Size? {
  if filter is :sizes(_, day) { day } else { none }
}

spec fn is_lopsided_among(cells: [Cell], day: Size?, filter: Filter, treatment_count: Int) -> Bool {
  opaque

  judged = measured_on(cells, day)
  is_lopsided(caught_by(judged, filter), judged, treatment_count)
}

spec fn is_imbalance_among(
  found: Imbalance,
  cells: [Cell],
  day: Size?,
  filter: Filter,
  treatment_count: Int,
) -> Bool {
  opaque

  claim if result { is_lopsided_among(cells, day, filter, treatment_count) }

  judged = measured_on(cells, day)
  found.is_true_of(caught_by(judged, filter), judged, treatment_count)
}

spec fn Turn.is_lopsided(self, basis: Basis, day: Size?) -> Bool {
  is_lopsided_among(@cells(basis), day, @filter, @study.treatments.size)
}

spec fn Turn.has_imbalance(self, found: Imbalance, basis: Basis, day: Size?) -> Bool {
  is_imbalance_among(found, @cells(basis), day, @filter, @study.treatments.size)
}

// Whether any of the judgments finds this step's exclusion lopsided.
pub spec fn needs_warning(
  study: Study,
  exclusions: [Exclusion],
  contrast: Contrast,
  step: Int,
) -> Bool {
  require 0 <= step < exclusions.size

  turn = turn_at(study, exclusions, contrast, step)
  any basis: Basis {
    turn.is_lopsided(basis, none) or turn.is_lopsided(basis, own_day(turn.filter))
  }
}

// The harm that judging a day by itself is there to stop, stated without the bases: a range for one
// day takes far more of one treatment than of another, of the cells that were left on that day.
pub spec fn is_lopsided_on_own_day(study: Study, exclusions: [Exclusion], step: Int) -> Bool {
  opaque

  require 0 <= step < exclusions.size
  claim every contrast: Contrast {
    if result { needs_warning(study, exclusions, contrast, step) }
  }

  :sizes(_, some(day)) = exclusions[step].filter else return false
  left = spared_by(study.cells, exclusions[..step])
  proof exclusion.other_days_lose_nothing(left, exclusions[step].filter, day)
  is_lopsided(
    charged_to(study.cells, exclusions, step),
    measured_on(left, day),
    study.treatments.size,
  )
}

spec fn Tilt.is_true_of(self, turn: Turn) -> Bool {
  (@day is none or @day == own_day(turn.filter)) and turn.has_imbalance(@imbalance, @basis, @day)
}

// Counts that several judgments find are given once, so this doesn't ask whose tilt has them. And
// one finding does for both `in_turn` and `alone`.
spec fn have_the_counts(tilts: [Tilt], turn: Turn, day: Size?) -> Bool {
  for_study = any tilt in tilts {
    turn.has_imbalance(tilt.imbalance, :in_turn, day)
      or turn.has_imbalance(tilt.imbalance, :alone, day)
  }

  for_pair = any tilt in tilts { turn.has_imbalance(tilt.imbalance, :compared, day) }

  for_study == (turn.is_lopsided(:in_turn, day) or turn.is_lopsided(:alone, day))
    and for_pair == turn.is_lopsided(:compared, day)
}

// The findings for all days come first, and in each half the one for the compared pair comes last.
spec fn Tilt.place(self) -> Int { 2 * Int(@day is not none) + Int(@basis == :compared) }

spec fn are_in_order_without_repeats(tilts: [Tilt]) -> Bool {
  every later in 0..tilts.size {
    every earlier in 0..later {
      (a, b) = (tilts[earlier], tilts[later])
      a.place() < b.place() and a.imbalance != b.imbalance
    }
  }
}

// Each finding is true and in its place, none is missing, and no counts are given twice.
pub spec fn are_findings(
  tilts: [Tilt],
  study: Study,
  exclusions: [Exclusion],
  contrast: Contrast,
  step: Int,
) -> Bool {
  opaque

  require 0 <= step < exclusions.size

  turn = turn_at(study, exclusions, contrast, step)
  are_true = every tilt in tilts { tilt.is_true_of(turn) }

  // What's true of the whole study is said of it. A narrower finding with the same counts won't do
  // instead, since "On Tue, it removes" would play the fault down.
  speaks_of_whole_study = any tilt in tilts { tilt.day is none and tilt.basis != :compared }

  are_true
    and are_in_order_without_repeats(tilts)
    and tilts.is_empty() != needs_warning(study, exclusions, contrast, step)
    and speaks_of_whole_study
      == (turn.is_lopsided(:in_turn, none) or turn.is_lopsided(:alone, none))
    and have_the_counts(tilts, turn, none)
    and have_the_counts(tilts, turn, own_day(turn.filter))
}

// It's the finding in turn if there is one, and otherwise the one alone.
spec fn is_study_tilt(
  found: Tilt?,
  filter: Filter,
  left: [Cell],
  study: Study,
  day: Size?,
) -> Bool {
  count = study.treatments.size
  (basis, cells) = if is_lopsided_among(left, day, filter, count) {
    (Basis.in_turn, left)
  } else {
    (Basis.alone, study.cells[..])
  }

  tilt = found else return not is_lopsided_among(cells, day, filter, count)
  tilt.basis == basis
    and tilt.day == day
    and is_imbalance_among(tilt.imbalance, cells, day, filter, count)
}

pub spec fn StudyTilts.are_of(self, study: Study, exclusions: [Exclusion], step: Int) -> Bool {
  require 0 <= step < exclusions.size

  (filter, left) = (exclusions[step].filter, spared_by(study.cells, exclusions[..step]))
  is_study_tilt(@on_all_days, filter, left, study, none)
    and if own_day(filter) is some(day) { is_study_tilt(@on_own_day, filter, left, study, day) }
}

pub fn StudyTilts.new(
  study: Study,
  exclusions: [Exclusion],
  ledger: Ledger,
  step: Size,
) -> StudyTilts {
  proved require ledger.follows(study.cells, exclusions) and step < exclusions.size
  claim result.are_of(study, exclusions, step)

  (filter, left) = (exclusions[step].filter, ledger.left_before(step, study))
  StudyTilts {
    on_all_days: find_study_tilt(filter, left, study, none),
    on_own_day: if filter is :sizes(_, some(day)) {
      find_study_tilt(filter, left, study, day)
    } else {
      none
    },
  }
}

// All of one exclusion's findings for one pair. `before` is the pair's comparison just before it.
pub fn find_tilts(
  study: Study,
  exclusions: [Exclusion],
  contrast: Contrast,
  ledger: Ledger,
  study_tilts: StudyTilts,
  before: Comparison,
  step: Size,
) -> List<Tilt> {
  proved require ledger.follows(study.cells, exclusions) and step < exclusions.size
  proved require study_tilts.are_of(study, exclusions, step)
  proved require before.has_the_days_of(
    spared_by(study.cells, exclusions[..step]),
    study.days.size,
    contrast,
  )
  claim are_findings(result, study, exclusions, contrast, step)

  spec turn = turn_at(study, exclusions, contrast, step)
  (filter, count) = (exclusions[step].filter, study.treatments.size)
  compared = before.cells_used(ledger.left_before(step, study), contrast)
  prove identical(compared, turn.cells(:compared))

  var tilts = List<Tilt>()
  add_if_new(edit tilts, study_tilts.on_all_days)
  add_if_new(edit tilts, find_tilt(:compared, compared, none, filter, count))
  if filter is :sizes(_, some(day)) {
    add_if_new(edit tilts, study_tilts.on_own_day)
    add_if_new(edit tilts, find_tilt(:compared, compared, day, filter, count))
  }

  prove every tilt in tilts { tilt.is_true_of(turn) }
  prove have_the_counts(tilts, turn, none)
  prove have_the_counts(tilts, turn, own_day(filter))
  prove tilts.is_empty() != needs_warning(study, exclusions, contrast, step)
  tilts
}

fn add_if_new(edit tilts: List<Tilt>, found: Tilt?) {
  if found is some(tilt) and not tilts.any(it => it.imbalance == tilt.imbalance) {
    tilts.push(tilt)
  }
}

fn find_study_tilt(filter: Filter, left: [Cell], study: Study, day: Size?) -> Tilt? {
  claim is_study_tilt(result, filter, left, study, day)

  count = study.treatments.size
  if find_tilt(:in_turn, left, day, filter, count) is some(tilt) { return tilt }
  find_tilt(:alone, study.cells, day, filter, count)
}

// `cells` are those of the basis, on all days.
fn find_tilt(basis: Basis, cells: [Cell], day: Size?, filter: Filter, count: Size) -> Tilt? {
  claim (result is not none) == is_lopsided_among(cells, day, filter, count)
  claim if result is some(tilt) {
    tilt.basis == basis
      and tilt.day == day
      and is_imbalance_among(tilt.imbalance, cells, day, filter, count)
  }

  found = if day is some(only) {
    own = cells.filter(cell => cell.day == only)
    find_imbalance(filter.caught(own), own, count)
  } else {
    find_imbalance(filter.caught(cells), cells, count)
  }

  Tilt { basis, day, imbalance: try found }
}
