// Divides the variation in cell size among the levels at which it arises. These are nested sums of
// squares, with the cells weighed as the effect weighs them. Each treatment on each day has a
// weight of 1, which its dishes share equally, and a dish's cells share its weight equally.
import ./comparison { Comparison, Contrast, effect_of, sizes }
import ./estimate { mean, scatter }
import ./study { Cell }

// Each level lies within the one before it.
pub type Level = treatment | day | dish | cell

pub data Share { key level: Level, fraction: F64 }

// `found` is the comparison of `cells`. Returns nothing if those that it rests on don't vary at
// all.
pub fn divide(found: Comparison, cells: [Cell], contrast: Contrast) -> List<Share> {
  // Treatments can't be credited with any variation beside an effect of zero.
  claim if effect_of(found.pairs) == 0.0 {
    every share in result { share.level != :treatment or share.fraction == 0.0 }
  }

  effect = found.estimate?.difference else return []
  used = found.cells_used(cells, contrast)
  if used.all(cell => cell.size == used[0].size) { return [] }
  groups = used.group_by(cell => (cell.treatment, cell.day)).values().map(sizes_by_dish)

  // Each treatment's mean is half the effect from the mean of both, and has a weight of n.
  treatments = F64(found.sample_size()) * effect * effect / 2.0
  days =
    scatter(found.pairs.map(pair => pair.control)) + scatter(found.pairs.map(pair => pair.treated))
  dishes = groups.sum(group => variance(group.map(dish => mean(dish))))
  within_dishes = groups.sum(group => mean(group.map(dish => variance(dish))))

  // Sizes that differ only by what the effect puts down to rounding leave nothing to divide.
  total = treatments + days + dishes + within_dishes
  if not (total > 0.0) { return [] }
  [
    Share { level: :treatment, fraction: treatments / total },
    Share { level: :day, fraction: days / total },
    Share { level: :dish, fraction: dishes / total },
    Share { level: :cell, fraction: within_dishes / total },
  ]
}

fn sizes_by_dish(cells: List<Cell>) -> List<List<F64>> {
  cells.group_by(cell => cell.dish).map((_, dish) => sizes(dish))
}

fn variance(values: [F64]) -> F64 { scatter(values) / F64(values.size) }
