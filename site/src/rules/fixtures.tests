import ./exclusion { Exclusion, Filter }
import ./study { CellSize, Measurement, Study }

// Each line is a dish: its day, its treatment, its name, and then its cells' sizes. "5×50" is five
// cells of size 50.
pub fn study_of(lines: [Str]) -> Study {
  var measurements = List<Measurement>()
  for line in lines {
    words = line.split(' ').list()
    for word in words[3..] {
      (count, written) = if word.cut_text("×") is (times, some(rest)) {
        (times, rest)
      } else {
        ("1", word)
      }

      size = CellSize.of(written.to_float() else panic("not a number")) else panic("not a size")
      cell = Measurement { day: words[0], treatment: words[1], dish: words[2], size }
      measurements.grow_by(count.to_int() else panic("not a count"), cell)
    }
  }

  Study(measurements)
}

// The ranges are small, so that generated cells often share a dish, a day or a size.
pub type Few = Int where 0 <= it <= 2
pub type Digit = Int where 0 <= it <= 9
pub data DrawnCell { day: Few, treatment: Few, dish: Few, size: Digit }

pub fn drawn_study(cells: [DrawnCell]) -> Study {
  Study(cells.map(cell => Measurement {
    day: "{cell.day}",
    treatment: "{cell.treatment}",
    dish: "{cell.dish}",
    size: F64(cell.size),
  }))
}

pub fn excluding(filters: [Filter]) -> List<Exclusion> {
  filters.map(filter => Exclusion { filter })
}

pub type DrawnFilter =
  | below(Digit)
  | above(Digit)
  | between(Digit, Digit)
  | below_on(Few, Digit)
  | above_on(Few, Digit)
  | between_on(Few, Digit, Digit)
  | dish(Digit)
  | day(Few)

pub fn DrawnFilter.filter(self) -> Filter {
  match self {
    :below(limit) => :below(F64(limit))
    :above(limit) => :above(F64(limit))
    :between(low, high) => :between(F64(low), F64(high))
    :below_on(day, limit) => :on_day(day, :below(F64(limit)))
    :above_on(day, limit) => :on_day(day, :above(F64(limit)))
    :between_on(day, low, high) => :on_day(day, :between(F64(low), F64(high)))
    :dish(dish) => :dish(dish)
    :day(day) => :day(day)
  }
}

// This is small enough to work by hand. The days' differences are 34, 20 and 60. Without the speck
// of size 4 the first is 10, and without Wednesday's Drug dish B the last is 30.
pub fn three_days() -> Study {
  study_of([
    "Mon Control A 4 100",
    "Mon Control B 100",
    "Mon Drug A 105 115",
    "Tue Control A 190 210",
    "Tue Drug A 210 230",
    "Wed Control A 140 160",
    "Wed Drug A 180",
    "Wed Drug B 230 250",
  ])
}

// Each series is a treatment, and then its one cell's size on each day from Monday on. A dash is a
// day without it. The dishes are numbered in the order that they're written.
pub fn study_of_series(series: [Str]) -> Study {
  var lines = List<Text>()
  for one in series {
    words = one.split(' ').list()
    for at, size in words[1..] {
      if size != "-" {
        lines.push("{["Mon", "Tue", "Wed", "Thu", "Fri"][at]} {words[0]} A {size}")
      }
    }
  }

  study_of(lines.map(line => line[..]))
}

pub fn base_study(y: Str = "104 128 120 144", more: [Str] = []) -> Study {
  y_series = "Y {y}"
  var series: List<Str> = [
    "Control 100 120 110 130",
    "X 110 132 124 146",
    y_series,
    "Z 99 118 113 170",
  ]
  series.extend(more)
  study_of_series(series)
}

// Tuesday's debris is nearly as big as Monday's healthy cells.
pub fn dirty_tuesday(more: [Str] = []) -> Study {
  var lines: List<Str> = [
    "Mon Control A 80 100 120 140",
    "Mon Drug A 90 120 130 160",
    "Tue Control A 70 300 320 340",
    "Tue Drug A 30 320 340 360",
    "Wed Control A 200 220 240 260",
    "Wed Drug A 212 240 260 280",
  ]
  lines.extend(more)
  study_of(lines)
}

// Twenty cells of each treatment on each of four days. On Tuesday some are small, and `control` and
// `drug` are that day's dishes.
pub fn uneven_tuesday(
  control: Str = "7×50 13×410",
  drug: Str = "12×50 8×417",
  monday: (Str, Str) = ("20×400", "20×400"),
  more: [Str] = [],
) -> Study {
  own: List<Text> = [
    "Mon Control A {monday.0}", "Mon Drug A {monday.1}",
    "Tue Control A {control}", "Tue Drug A {drug}",
    "Wed Control A 20×420", "Wed Drug A 20×434",
    "Thu Control A 20×430", "Thu Drug A 20×451",
  ]
  var lines: List<Str> = own.map(line => line[..])
  lines.extend(more)
  study_of(lines)
}

// Thursday's difference is more than twice any other day's.
pub fn four_days() -> Study {
  study_of_series(["Control 100 100 100 100", "Drug 110 112 114 130"])
}
