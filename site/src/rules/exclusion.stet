// The ways to leave cells out.
import json { Json }
import ./study { Cell, Study }

// A range of sizes applies to every dish alike. `between` takes in both of its ends, while `below`
// and `above` spare a cell that's right on the limit.
pub type Filter = below(F64) | above(F64) | between(F64, F64) | dish(Size) | day(Size)

pub data Exclusion { filter: Filter, reason: Text = "" }
pub Exclusion is Json

pub fn Filter.catches(self, cell: Cell) -> Bool {
  match self {
    :below(limit) => cell.size < limit
    :above(limit) => cell.size > limit
    :between(low, high) => low <= cell.size <= high
    :dish(dish) => cell.dish == dish
    :day(day) => cell.day == day
  }
}

pub fn Filter.caught(self, cells: [Cell]) -> List<Cell> { cells.filter(cell => @catches(cell)) }

// Whether the study has the dish or the day that this names.
pub fn Filter.fits(self, study: Study) -> Bool {
  match self {
    :below(_) | :above(_) | :between(_, _) => true
    :dish(dish) => dish < study.dishes.size
    :day(day) => day < study.days.size
  }
}
