// Each dish's cells, and which of them are kept.
import ./estimate
import ./study { Cell, Dish, Study }

pub data Spot { size: F64, is_kept: Bool }

pub data Tally { key position: Size, dish: Dish, spots: List<Spot> }

pub fn by_dish(study: Study, kept: [Cell]) -> List<Tally> {
  var is_kept = List.filled(study.cells.size, false)
  for cell in kept { is_kept[cell.number - 1] = true }

  var tallies = List.filled_by(study.dishes.size, position => Tally {
    position,
    dish: study.dishes[position],
    spots: [],
  })

  for at, cell in study.cells {
    tallies[cell.dish].spots.push(Spot { size: cell.size, is_kept: is_kept[at] })
  }

  tallies
}

pub fn Tally.kept_count(self) -> Int { @spots.count(spot => spot.is_kept) }

pub fn Tally.kept_mean(self) -> F64? {
  sizes = @spots.filter(spot => spot.is_kept).map(spot => spot.size)
  if sizes.is_empty() { none } else { estimate.mean(sizes) }
}
