// Cells and filters for Stet to generate.
import ../rules/exclusion { Filter }
import ../rules/study { Measurement, Study }

// The ranges are small, so that generated cells often share a dish, a day or a size.
pub type Few = Int where 0 <= it <= 2
pub type Digit = Int where 0 <= it <= 9
pub data DrawnCell { day: Few, treatment: Few, dish: Few, size: Digit }

pub fn drawn_study(cells: [DrawnCell]) -> Study {
  Study(cells.map(cell => Measurement {
    day: "{cell.day}",
    treatment: "{cell.treatment}",
    dish: "{cell.dish}",
    size: F64(cell.size),
  }))
}

pub type DrawnFilter =
  | below(Digit)
  | above(Digit)
  | between(Digit, Digit)
  | below_on(Few, Digit)
  | above_on(Few, Digit)
  | between_on(Few, Digit, Digit)
  | dish(Digit)
  | day(Few)

pub fn DrawnFilter.filter(self) -> Filter {
  match self {
    :below(limit) => :sizes(:below(F64(limit)), none)
    :above(limit) => :sizes(:above(F64(limit)), none)
    :between(low, high) => :sizes(:between(F64(low), F64(high)), none)
    :below_on(day, limit) => :sizes(:below(F64(limit)), day)
    :above_on(day, limit) => :sizes(:above(F64(limit)), day)
    :between_on(day, low, high) => :sizes(:between(F64(low), F64(high)), day)
    :dish(dish) => :dish(dish)
    :day(day) => :day(day)
  }
}
