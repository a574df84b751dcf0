// Finds a removal that falls far harder on one treatment than on another. It goes by shares, since
// a treatment that has three times the cells will lose three times as many to a fair filter.
import ./study { Cell }

pub data Loss { treatment: Size, removed: Size, total: Size }

pub data Imbalance { heavier: Loss, lighter: Loss }

// "Far more" is a share that's 15 points higher. It's also one that's twice as high, as long as it
// comes to 10 cells or to 2% of its treatment, so that a stray cell or two raises no alarm.
spec fn is_far_more(removed: Int, total: Int, other_removed: Int, other_total: Int) -> Bool {
  opaque

  // These are the two shares, over the common denominator `whole`.
  (share, other_share, whole) = (removed * other_total, other_removed * total, total * other_total)
  is_sizable = removed >= 10 or 100 * removed >= 2 * total
  total > 0
    and other_total > 0
    and (100 * (share - other_share) >= 15 * whole or (share >= 2 * other_share and is_sizable))
}

pub spec fn count_in(cells: [Cell], treatment: Int) -> Int {
  cells.count(cell => cell.treatment == treatment)
}

pub spec fn is_lopsided(removed: [Cell], from: [Cell], treatment_count: Int) -> Bool {
  any a in 0..treatment_count {
    any b in 0..treatment_count {
      is_far_more(count_in(removed, a), count_in(from, a), count_in(removed, b), count_in(from, b))
    }
  }
}

spec fn Loss.is_true_of(self, removed: [Cell], from: [Cell], treatment_count: Int) -> Bool {
  @treatment < treatment_count
    and @removed == count_in(removed, @treatment)
    and @total == count_in(from, @treatment)
}

spec fn in_millionths(removed: Int, total: Int) -> Int {
  opaque

  if total == 0 { 0 } else { 1_000_000 * removed / total }
}

// No two treatments that are far apart have a wider gap between their shares than this.
spec fn is_widest(gap: Int, removed: [Cell], from: [Cell], treatment_count: Int) -> Bool {
  every a in 0..treatment_count {
    every b in 0..treatment_count {
      (lost, total) = (count_in(removed, a), count_in(from, a))
      (other_lost, other_total) = (count_in(removed, b), count_in(from, b))
      not is_far_more(lost, total, other_lost, other_total)
        or in_millionths(lost, total) - in_millionths(other_lost, other_total) <= gap
    }
  }
}

spec fn Imbalance.is_far(self) -> Bool {
  is_far_more(@heavier.removed, @heavier.total, @lighter.removed, @lighter.total)
}

spec fn Imbalance.width(self) -> Int {
  in_millionths(@heavier.removed, @heavier.total) - in_millionths(@lighter.removed, @lighter.total)
}

// The counts belong to the two treatments that are named, it's those two that are far apart, and
// no worse pair hides behind them.
pub spec fn Imbalance.is_true_of(
  self,
  removed: [Cell],
  from: [Cell],
  treatment_count: Int,
) -> Bool {
  @heavier.is_true_of(removed, from, treatment_count)
    and @lighter.is_true_of(removed, from, treatment_count)
    and @is_far()
    and is_widest(@width(), removed, from, treatment_count)
}

pub fn find_imbalance(removed: [Cell], from: [Cell], treatment_count: Size) -> Imbalance? {
  claim (result is not none) == is_lopsided(removed, from, treatment_count)
  claim if result is some(found) { found.is_true_of(removed, from, treatment_count) }

  // The treatment that's said to have lost more really has.
  claim if result is some(found) {
    (a, b) = (found.heavier.treatment, found.lighter.treatment)
    count_in(removed, a) * count_in(from, b) > count_in(removed, b) * count_in(from, a)
  }

  all = losses(removed, from, treatment_count)
  prove every a in 0..treatment_count {
    all[a].removed == count_in(removed, a) and all[a].total == count_in(from, a)
  }

  widest_pair(all)
}

spec fn is_covered(heavier: Loss, lighter: Loss, widest: Imbalance?) -> Bool {
  pair = Imbalance { heavier, lighter }
  not pair.is_far() or (widest is some(found) and pair.width() <= found.width())
}

// Of the pairs that are far apart, the one whose shares differ most. A tie goes to the first.
fn widest_pair(all: [Loss]) -> Imbalance? {
  claim if result is some(found) {
    found.is_far() and all.has(found.heavier) and all.has(found.lighter)
  }

  claim every a in all {
    every b in all { is_covered(a, b, result) }
  }

  var widest: Imbalance? = none
  for heavier in all {
    for lighter in all {
      if not heavier.far_exceeds(lighter) { continue }
      pair = Imbalance { heavier, lighter }
      if widest is some(earlier) and earlier.gap() >= pair.gap() { continue }
      widest = pair
    }
  }

  widest
}

fn Imbalance.gap(self) -> Int {
  claim result == @width()

  @heavier.removed * 1_000_000 / @heavier.total - @lighter.removed * 1_000_000 / @lighter.total
}

pub fn losses(removed: [Cell], from: [Cell], treatment_count: Size) -> List<Loss> {
  claim result.size == treatment_count
  claim every treatment, loss in result {
    loss.treatment == treatment and loss.is_true_of(removed, from, treatment_count)
  }

  (lost, totals) = (counts(removed, treatment_count), counts(from, treatment_count))
  List.filled_by(treatment_count, treatment => Loss {
    treatment,
    removed: lost[treatment],
    total: totals[treatment],
  })
}

fn counts(cells: [Cell], treatment_count: Size) -> List<Size> {
  claim result.size == treatment_count
  claim every treatment, count in result { count == count_in(cells, treatment) }

  var found = List.filled(treatment_count, Size(0))
  for cell in cells {
    if cell.treatment < treatment_count { found[cell.treatment] += 1 }
  }

  found
}

// Cross-multiplying keeps this exact, so rounding can't spare a filter that's right on a limit.
fn Loss.far_exceeds(self, other: Loss) -> Bool {
  claim result == is_far_more(@removed, @total, other.removed, other.total)

  if @total == 0 or other.total == 0 { return false }
  (own, others) = (@removed * other.total, other.removed * @total)
  if 20 * (own - others) >= 3 * @total * other.total { return true }
  own >= 2 * others and (@removed >= 10 or 50 * @removed >= @total)
}

// Wherever the limits are set, nobody may quietly drop a tenth of one treatment while the other
// loses a hundredth or less.
pub proof fn gross_imbalance_is_caught(heavier: Loss, lighter: Loss) {
  require heavier.total > 0 and lighter.total > 0
  require 10 * heavier.removed >= heavier.total and 100 * lighter.removed <= lighter.total
  claim is_far_more(heavier.removed, heavier.total, lighter.removed, lighter.total)
}
