// The ways to leave cells out.
import json { Json }
import ./study { Cell, Study }

// `between` takes in both of its ends, while `below` and `above` spare a cell that's right on the
// limit.
pub type SizeRange = below(F64) | above(F64) | between(F64, F64)

// The first three are ranges for all days, which saved work has under these names.
pub type Filter =
  | below(F64)
  | above(F64)
  | between(F64, F64)
  | on_day(day: Size, range: SizeRange)
  | dish(Size)
  | day(Size)

pub data Exclusion { filter: Filter, reason: Text = "" }
pub Exclusion is Json

// The claims are written in these spec functions, which the code never calls. So a slip in the
// code can't change what's claimed of it.
pub spec fn is_caught(cell: Cell, filter: Filter) -> Bool {
  match filter {
    :below(limit) => cell.size < limit
    :above(limit) => limit < cell.size
    :between(low, high) => low <= cell.size and cell.size <= high
    :on_day(day, :below(limit)) => cell.day == day and cell.size < limit
    :on_day(day, :above(limit)) => cell.day == day and limit < cell.size
    :on_day(day, :between(low, high)) => cell.day == day and low <= cell.size and cell.size <= high
    :dish(dish) => cell.dish == dish
    :day(day) => cell.day == day
  }
}

pub spec fn is_excluded(cell: Cell, exclusions: [Exclusion]) -> Bool {
  any exclusion in exclusions { is_caught(cell, exclusion.filter) }
}

pub spec fn caught_by(cells: [Cell], filter: Filter) -> [Cell] {
  cells.filter(cell => is_caught(cell, filter))
}

pub spec fn excluded_by(cells: [Cell], exclusions: [Exclusion]) -> [Cell] {
  cells.filter(cell => is_excluded(cell, exclusions))
}

pub spec fn spared_by(cells: [Cell], exclusions: [Exclusion]) -> [Cell] {
  cells.filter(cell => not is_excluded(cell, exclusions))
}

// With no day, that's all of them.
pub spec fn measured_on(cells: [Cell], day: Size?) -> [Cell] {
  if day is some(only) { cells.filter(cell => cell.day == only) } else { cells }
}

pub spec fn size_ranges_in(exclusions: [Exclusion]) -> [Exclusion] {
  exclusions.filter(it => it.filter is :below(_) | :above(_) | :between(_, _) | :on_day(_, _))
}

pub spec fn dishes_and_days_in(exclusions: [Exclusion]) -> [Exclusion] {
  exclusions.filter(it => it.filter is :dish(_) | :day(_))
}

// The cells that this step's exclusion is the first to catch.
pub spec fn charged_to(cells: [Cell], exclusions: [Exclusion], step: Int) -> [Cell] {
  require 0 <= step < exclusions.size

  caught_by(spared_by(cells, exclusions[..step]), exclusions[step].filter)
}

pub proof fn other_days_lose_nothing(cells: [Cell], filter: Filter, day: Size) {
  require filter is :on_day(own, _) and own == day
  claim identical(caught_by(measured_on(cells, day), filter), caught_by(cells, filter))

  if cells.size > 0 {
    other_days_lose_nothing(cells[..cells.size - 1], filter, day)
  }
}

pub fn SizeRange.on_all_days(self) -> Filter {
  // A range has the same edges, whether it's for one day or for all.
  claim every cell: Cell {
    is_caught(cell, result) == is_caught(cell, :on_day(cell.day, self))
  }

  match self {
    :below(limit) => :below(limit)
    :above(limit) => :above(limit)
    :between(low, high) => :between(low, high)
  }
}

// With no day, it's for all of them.
pub fn SizeRange.on(self, day: Size?) -> Filter {
  claim every cell: Cell {
    is_caught(cell, result)
      == (is_caught(cell, @on_all_days()) and (day is none or day == cell.day))
  }

  if day is some(only) { :on_day(only, self) } else { @on_all_days() }
}

pub fn Filter.catches(self, cell: Cell) -> Bool {
  claim result == is_caught(cell, self)

  match self {
    :below(limit) => cell.size < limit
    :above(limit) => cell.size > limit
    :between(low, high) => low <= cell.size <= high
    :on_day(day, range) => cell.day == day and match range {
      :below(limit) => cell.size < limit
      :above(limit) => cell.size > limit
      :between(low, high) => low <= cell.size <= high
    }
    :dish(dish) => cell.dish == dish
    :day(day) => cell.day == day
  }
}

pub fn Filter.caught(self, cells: [Cell]) -> List<Cell> {
  claim identical(result, caught_by(cells, self))

  cells.filter(cell => @catches(cell))
}

pub fn Filter.is_size_range(self) -> Bool {
  match self {
    :below(_) | :above(_) | :between(_, _) | :on_day(_, _) => true
    :dish(_) | :day(_) => false
  }
}

// Whether the study has the dish or the day that this names.
pub fn Filter.fits(self, study: Study) -> Bool {
  match self {
    :below(_) | :above(_) | :between(_, _) => true
    :dish(dish) => dish < study.dishes.size
    :day(day) | :on_day(day, _) => day < study.days.size
  }
}
