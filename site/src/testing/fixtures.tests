// Studies that are small enough to work by hand, and short ways to write more.
import ../rules/study { CellSize, Measurement, Study }

// Each line is a dish: its day, its treatment, its name, and then its cells' sizes. "5×50" is five
// cells of size 50.
pub fn study_of(lines: [Str]) -> Study {
  var measurements = List<Measurement>()
  for line in lines {
    words = line.split(' ').list()
    for word in words[3..] {
      (count, written) = if word.cut_text("×") is (times, some(rest)) {
        (times, rest)
      } else {
        ("1", word)
      }

      size = CellSize.of(written.to_float() else panic("not a number")) else panic("not a size")
      cell = Measurement { day: words[0], treatment: words[1], dish: words[2], size }
      measurements.grow_by(count.to_int() else panic("not a count"), cell)
    }
  }

  Study(measurements)
}

// Each series is a treatment, and then its one cell's size on each day from Monday on. A dash is a
// day without it. The dishes are numbered in the order that they're written.
pub fn study_of_series(series: [Str]) -> Study {
  var lines = List<Text>()
  for one in series {
    words = one.split(' ').list()
    for at, size in words[1..] {
      if size != "-" {
        lines.push("{["Mon", "Tue", "Wed", "Thu", "Fri"][at]} {words[0]} A {size}")
      }
    }
  }

  study_of(lines.map(line => line[..]))
}

// The pilot is the study that most tests use.
//
//          Control dishes   Drug dishes   Control   Drug   Difference
//   Mon    52, 100          110           76        110    34
//   Tue    200              220           200       220    20
//   Wed    150              180, 240      150       210    60
//
// Monday's first dish has a speck of size 4. Without that, Monday's difference is 10. And without
// Wednesday's Drug dish B, that day's is 30.
pub const pilot_table = """
  day,treatment,dish,size (µm)
  Mon,Control,A,4
  Mon,Control,A,100
  Mon,Control,B,100
  Mon,Drug,A,105
  Mon,Drug,A,115
  Tue,Control,A,190
  Tue,Control,A,210
  Tue,Drug,A,210
  Tue,Drug,A,230
  Wed,Control,A,140
  Wed,Control,A,160
  Wed,Drug,A,180
  Wed,Drug,B,230
  Wed,Drug,B,250
  """

// The same cells, with no unit.
pub fn pilot() -> Study {
  lines = pilot_table.replace(",", " ")
  study_of(lines.lines()[1..])
}

// The days are D0, D1 and so on. Each has one Control cell, and one Drug cell that's larger by that
// day's gain. The sizes are then multiplied by a power of ten.
pub fn with_gains(gains: [Int], control: Int = 100, exponent: Int = 0) -> Study {
  var lines = List<Text>()
  for day, gain in gains {
    lines += ["D{day} Control A {control}e{exponent}", "D{day} Drug A {control + gain}e{exponent}"]
  }

  study_of(lines.map(line => line[..]))
}

// A cut under 100 takes none of Control's cells, 30% of Low's and 90% of High's.
pub fn two_doses() -> Study {
  study_of([
    "Mon Control A 10×400", "Mon Low A 3×50 7×400", "Mon High A 9×50 400",
    "Tue Control A 10×400", "Tue Low A 3×50 7×400", "Tue High A 9×50 400",
  ])
}

// X is clearly larger than Control, Y only just once it's adjusted, and Thursday carries Z's
// result.
pub fn three_drugs(y: Str = "104 128 120 144", more: [Str] = []) -> Study {
  y_series = "Y {y}"
  var series: List<Str> = [
    "Control 100 120 110 130",
    "X 110 132 124 146",
    y_series,
    "Z 99 118 113 170",
  ]
  series.extend(more)
  study_of_series(series)
}

// Tuesday's debris is nearly as big as Monday's healthy cells.
pub fn dirty_tuesday(more: [Str] = []) -> Study {
  var lines: List<Str> = [
    "Mon Control A 80 100 120 140",
    "Mon Drug A 90 120 130 160",
    "Tue Control A 70 300 320 340",
    "Tue Drug A 30 320 340 360",
    "Wed Control A 200 220 240 260",
    "Wed Drug A 212 240 260 280",
  ]
  lines.extend(more)
  study_of(lines)
}

// Twenty cells of each treatment on each of four days. On Tuesday some are small, and `control` and
// `drug` are that day's dishes.
pub fn uneven_tuesday(
  control: Str = "7×50 13×410",
  drug: Str = "12×50 8×417",
  monday: (Str, Str) = ("20×400", "20×400"),
  more: [Str] = [],
) -> Study {
  own: List<Text> = [
    "Mon Control A {monday.0}", "Mon Drug A {monday.1}",
    "Tue Control A {control}", "Tue Drug A {drug}",
    "Wed Control A 20×420", "Wed Drug A 20×434",
    "Thu Control A 20×430", "Thu Drug A 20×451",
  ]
  var lines: List<Str> = own.map(line => line[..])
  lines.extend(more)
  study_of(lines)
}

// Thursday's difference is more than twice any other day's.
pub fn four_days() -> Study {
  study_of_series(["Control 100 100 100 100", "Drug 110 112 114 130"])
}
