// A study's cells, nested in their dishes, which are nested in their days and treatments. A day
// stands for one independent experiment.
import unicode

// The upper limit keeps sums of squares far from overflowing, and rules out NaN.
pub type CellSize = F64 where 0.0 <= it <= 1e15

// One row of a table, as someone wrote it down.
pub data Measurement { day: Text, treatment: Text, dish: Text, size: CellSize }

// Days, treatments and dishes are known by their positions in the study's lists.
pub data Dish { day: Size, treatment: Size, name: Text }
pub data Cell { number: Int, day: Size, treatment: Size, dish: Size, size: CellSize }

pub type Study {
  pub readonly unit: Text,
  pub readonly days: List<Text> = [],
  pub readonly treatments: List<Text> = [],
  pub readonly dishes: List<Dish> = [],
  pub readonly cells: List<Cell> = [],
}
  // Cells are numbered from 1, so two that measure the same can still be told apart.
  claim every i in 0..@cells.size { @cells[i].number == i + 1 }
  claim every dish in @dishes { dish.day < @days.size and dish.treatment < @treatments.size }
  // A cell has the day and the treatment of its dish.
  claim every cell in @cells {
    cell.dish < @dishes.size
      and @dishes[cell.dish].day == cell.day
      and @dishes[cell.dish].treatment == cell.treatment
  }
  // One experiment can't be listed as two, and nor can one treatment.
  claim are_distinct(@days) and are_distinct(@treatments)
  // Nor can one dish, so clicking it out leaves none of its cells behind.
  claim every later in 0..@dishes.size {
    every earlier in 0..later {
      (a, b) = (@dishes[earlier], @dishes[later])
      a.day != b.day or a.treatment != b.treatment or not are_alike(a.name, b.name)
    }
  }

spec fn are_alike(a: Str, b: Str) -> Bool { unicode.name_key(a) == unicode.name_key(b) }

spec fn are_distinct(names: [Text]) -> Bool {
  every later in 0..names.size {
    every earlier in 0..later { not are_alike(names[earlier], names[later]) }
  }
}

pub fn Study.new(measurements: [Measurement], unit: Str = "") -> Study {
  claim result.cells.size == measurements.size

  // Each row becomes a cell of its size, under the day, the treatment and the dish that it names.
  claim every at, row in measurements {
    cell = result.cells[at]
    cell.size == row.size
      and are_alike(result.days[cell.day], row.day)
      and are_alike(result.treatments[cell.treatment], row.treatment)
      and are_alike(result.dishes[cell.dish].name, row.dish)
  }

  var study = Study { unit }
  for measurement in measurements { study.add(measurement) }
  study
}

fn Study.add(edit self, measurement: Measurement) {
  day = find_or_add(edit @days, measurement.day)
  treatment = find_or_add(edit @treatments, measurement.treatment)
  dish = find_or_add_dish(edit @dishes, Dish { day, treatment, name: measurement.dish })
  @cells.push(Cell { number: @cells.size + 1, day, treatment, dish, size: measurement.size })
}

// A slip of the Shift key mustn't turn one experiment into two.
fn is_same_name(a: Str, b: Str) -> Bool { a == b or unicode.name_key(a) == unicode.name_key(b) }

// Rows mostly come in runs, so both of these search from the end.
fn find_or_add(edit names: List<Text>, name: Str) -> Size {
  if names.find_last_where(known => is_same_name(known, name)) is some(position) { return position }
  names.push(name)
  names.size - 1
}

// Labs reuse labels, so "A" on another day or under another treatment is another dish.
fn find_or_add_dish(edit dishes: List<Dish>, take dish: Dish) -> Size {
  found = dishes.find_last_where(known => {
    known.day == dish.day
      and known.treatment == dish.treatment
      and is_same_name(known.name, dish.name)
  })

  if found is some(position) { return position }
  dishes.push(dish)
  dishes.size - 1
}

// Such as "Drug dish B of Day 3".
pub fn Study.dish_title(self, position: Size) -> Text {
  dish = @dishes[position]
  "{@treatments[dish.treatment]} dish {dish.name} of {@days[dish.day]}"
}
