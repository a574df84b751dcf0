// The ways to leave cells out.
import json { Json }
import ./study { Cell, Study }

// `between` takes in both of its ends, while `below` and `above` spare a cell that's right on the
// limit.
pub type SizeRange = below(F64) | above(F64) | between(F64, F64)

// A range with no day is for all of them.
pub type Filter = sizes(range: SizeRange, day: Size?) | dish(Size) | day(Size)

pub data Exclusion { filter: Filter, reason: Text = "" }
pub Exclusion is Json

// The claims are written in these spec functions, which the code never calls. So a slip in the
// code can't change what's claimed of it.
pub spec fn is_caught(cell: Cell, filter: Filter) -> Bool {
  match filter {
    :sizes(range, none) => is_within(cell.size, range)
    :sizes(range, some(day)) => cell.day == day and is_within(cell.size, range)
    :dish(dish) => cell.dish == dish
    :day(day) => cell.day == day
  }
}

spec fn is_within(size: F64, range: SizeRange) -> Bool {
  match range {
    :below(limit) => size < limit
    :above(limit) => limit < size
    :between(low, high) => low <= size and size <= high
  }
}

pub spec fn is_excluded(cell: Cell, exclusions: [Exclusion]) -> Bool {
  any exclusion in exclusions { is_caught(cell, exclusion.filter) }
}

pub spec fn caught_by(cells: [Cell], filter: Filter) -> [Cell] {
  cells.filter(cell => is_caught(cell, filter))
}

pub spec fn excluded_by(cells: [Cell], exclusions: [Exclusion]) -> [Cell] {
  cells.filter(cell => is_excluded(cell, exclusions))
}

pub spec fn spared_by(cells: [Cell], exclusions: [Exclusion]) -> [Cell] {
  cells.filter(cell => not is_excluded(cell, exclusions))
}

// With no day, that's all of them.
pub spec fn measured_on(cells: [Cell], day: Size?) -> [Cell] {
  if day is some(only) { cells.filter(cell => cell.day == only) } else { cells }
}

pub spec fn size_ranges_in(exclusions: [Exclusion]) -> [Exclusion] {
  exclusions.filter(it => it.filter is :sizes(_, _))
}

pub spec fn dishes_and_days_in(exclusions: [Exclusion]) -> [Exclusion] {
  exclusions.filter(it => it.filter is :dish(_) | :day(_))
}

// The cells that this step's exclusion is the first to catch.
pub spec fn charged_to(cells: [Cell], exclusions: [Exclusion], step: Int) -> [Cell] {
  require 0 <= step < exclusions.size

  caught_by(spared_by(cells, exclusions[..step]), exclusions[step].filter)
}

pub proof fn other_days_lose_nothing(cells: [Cell], filter: Filter, day: Size) {
  require filter is :sizes(_, some(own)) and own == day
  claim identical(caught_by(measured_on(cells, day), filter), caught_by(cells, filter))

  if cells.size > 0 {
    other_days_lose_nothing(cells[..cells.size - 1], filter, day)
  }
}

// A range for one day catches only that day's cells, and just those that it would for all days.
pub proof fn a_day_only_narrows_a_range(cell: Cell, range: SizeRange, day: Size) {
  claim is_caught(cell, :sizes(range, day))
    == (cell.day == day and is_caught(cell, :sizes(range, none)))
}

fn SizeRange.takes(self, size: F64) -> Bool {
  match self {
    :below(limit) => size < limit
    :above(limit) => size > limit
    :between(low, high) => low <= size <= high
  }
}

pub fn Filter.catches(self, cell: Cell) -> Bool {
  claim result == is_caught(cell, self)

  match self {
    :sizes(range, day) => (day is none or day == cell.day) and range.takes(cell.size)
    :dish(dish) => cell.dish == dish
    :day(day) => cell.day == day
  }
}

pub fn Filter.caught(self, cells: [Cell]) -> List<Cell> {
  claim identical(result, caught_by(cells, self))

  cells.filter(cell => @catches(cell))
}

pub fn Filter.is_size_range(self) -> Bool { self is :sizes(_, _) }

// Whether the study has the dish or the day that this names.
pub fn Filter.fits(self, study: Study) -> Bool {
  match self {
    :sizes(_, none) => true
    :dish(dish) => dish < study.dishes.size
    :day(day) | :sizes(_, some(day)) => day < study.days.size
  }
}

// How a filter is written in saved work, which mustn't change. Nothing else uses this shape.
pub type SavedFilter =
  | below(F64)
  | above(F64)
  | between(F64, F64)
  | on_day(day: Size, range: SizeRange)
  | dish(Size)
  | day(Size)

pub Filter is StandIn {
  fn stand_in(self) -> SavedFilter {
    match self {
      :sizes(:below(limit), none) => :below(limit)
      :sizes(:above(limit), none) => :above(limit)
      :sizes(:between(low, high), none) => :between(low, high)
      :sizes(range, some(day)) => :on_day(day, range)
      :dish(dish) => :dish(dish)
      :day(day) => :day(day)
    }
  }

  fn from_stand_in(take saved: SavedFilter) -> Filter? {
    match saved {
      :below(limit) => Filter.sizes(:below(limit), none)
      :above(limit) => Filter.sizes(:above(limit), none)
      :between(low, high) => Filter.sizes(:between(low, high), none)
      :on_day(day, range) => Filter.sizes(range, day)
      :dish(dish) => Filter.dish(dish)
      :day(day) => Filter.day(day)
    }
  }
}

pub proof fn saving_changes_no_filter(filter: Filter) {
  claim Filter.from_stand_in(filter.stand_in()) is some(back) and identical(back, filter)
}
