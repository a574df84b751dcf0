// Divides the variation in cell size among the levels at which it arises. These are nested sums of
// squares, which add up to the total however uneven the dishes are.
import ./comparison { sizes }
import ./estimate { scatter }
import ./study { Cell }

// Each level lies within the one before it.
pub type Level = treatment | day | dish | cell

pub data Share { key level: Level, fraction: F64 }

// Returns nothing if the cells don't vary at all.
pub fn divide(cells: [Cell]) -> List<Share> {
  if cells.all(cell => cell.size == cells[0].size) { return [] }
  total = scatter(sizes(cells))
  in_treatments = scatter_within(cells.group_by(cell => cell.treatment).values())
  in_days = scatter_within(cells.group_by(cell => (cell.treatment, cell.day)).values())
  in_dishes = scatter_within(cells.group_by(cell => cell.dish).values())

  Level.all.map(level => {
    squares = match level {
      :treatment => total - in_treatments
      :day => in_treatments - in_days
      :dish => in_days - in_dishes
      :cell => in_dishes
    }

    // Rounding can leave a level that explains nothing a hair below zero.
    Share { level, fraction: max(0.0, squares / total) }
  })
}

fn scatter_within(groups: [List<Cell>]) -> F64 { groups.sum(group => scatter(sizes(group))) }
