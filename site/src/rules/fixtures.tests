import ./study { CellSize, Measurement, Study }

// Each line is a dish: its day, its treatment, its name, and then its cells' sizes.
pub fn study_of(lines: [Str]) -> Study {
  var measurements = List<Measurement>()
  for line in lines {
    words = line.split(' ').list()
    for word in words[3..] {
      size = CellSize.of(word.to_float() else panic("not a number")) else panic("not a size")
      measurements.push(Measurement { day: words[0], treatment: words[1], dish: words[2], size })
    }
  }

  Study(measurements)
}

// The ranges are small, so that generated cells often share a dish, a day or a size.
pub type Few = Int where 0 <= it <= 2
pub type Digit = Int where 0 <= it <= 9
pub data DrawnCell { day: Few, treatment: Few, dish: Few, size: Digit }

pub fn drawn_study(cells: [DrawnCell]) -> Study {
  Study(cells.map(cell => Measurement {
    day: "{cell.day}",
    treatment: "{cell.treatment}",
    dish: "{cell.dish}",
    size: F64(cell.size),
  }))
}
