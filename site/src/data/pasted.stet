// Reads a table that has a row for each cell. A row that can't be read stops the whole table, since
// skipping it would be an exclusion that no record mentions.
import csv
import unicode
import ../rules/study { CellSize, Measurement, Study }
import ./columns { Columns, unit_of }

// The page draws every day and dish. More than this nearly always means that the wrong column was
// chosen, such as one that numbers the cells.
const max_days = 100
const max_treatments = 100
const max_dishes = 2000

// The squares of sizes far below this would round to zero.
const least_size = 1e-30

pub data Table { text: Text, columns: Columns }

pub data Problem { message: Text }

// What the chosen columns are called.
pub data Headings { day: Text, treatment: Text, dish: Text?, size: Text }

// A table whose rows have all been read, with each name as it was spelled.
pub data Sheet { measurements: List<Measurement>, unit: Text, headings: Headings }

data Row { line: Size, values: List<Text> }

pub fn headings(text: Str) -> List<Text> {
  first = split(text, limit: 1) catch _ { return [] }
  first.first()?.values else []
}

pub fn Table.read(self) -> (Study, Headings) fails Problem {
  sheet = @sheet()
  (sheet.study(), sheet.headings)
}

pub fn Table.sheet(self) -> Sheet fails Problem {
  all = split(@text, size_column: @columns.size)
  header = all.first() else fail Problem { message: "The table is empty." }
  rows = all[1..]
  (day, treatment, size) = check_columns(@columns, header)
  has_comma = has_decimal_comma(rows.filter_map(row => row.values.get(size)))

  measurements = rows.map(row => {
    if row.values.size > header.values.size {
      fail row.problem("has more values than there are headings")
    }

    Measurement {
      day: row.value(day, "day"),
      treatment: row.value(treatment, "treatment"),
      dish: if @columns.dish is some(dish) { row.value(dish, "dish") } else { "1" },
      size: row.cell_size(size, has_comma),
    }
  })

  check_counts(measurements)
  check_look_alikes(rows, day, "day")
  check_look_alikes(rows, treatment, "treatment")
  if @columns.dish is some(dish) { check_look_alikes(rows, dish, "dish") }

  chosen = Headings {
    day: header.text(day),
    treatment: header.text(treatment),
    dish: @columns.dish.map(dish => header.text(dish)),
    size: header.value(size, "heading for the sizes"),
  }

  Sheet { measurements, unit: unit_of(chosen.size), headings: chosen }
}

pub fn Sheet.study(self) -> Study fails Problem {
  found = Study(@measurements, unit: @unit)
  if found.treatments.size < 2 {
    fail Problem { message: "A comparison needs cells from two treatments." }
  }

  found
}

// The rows that have anything in them.
fn split(text: Str, size_column: Size? = none, limit: Int = Int.max_value()) -> List<Row>
    fails Problem {
  separator = csv.guess_separator(text)
  repaired = csv.repair(text, separator, csv.Leniency { quotes: :allow_bare })
  var reader = csv.reader(repaired, separator), rows = List<Row>()
  while rows.size < limit {
    has_row = reader.next() catch e {
      fail Problem { message: "Line {e.line} has a stray quote or line break." }
    }

    if not has_row { break }
    if hides_a_row(reader.row, separator, size_column) {
      fail Problem { message: "Line {reader.line} has a quote that takes in the rows below it." }
    }

    if reader.row.any(value => is_between_ditto_marks(value, separator)) {
      fail Problem { message: "Line {reader.line} has ditto marks that run two columns together." }
    }

    values: List<Text> = reader.row.map(value => unicode.trim(value))
    if values.any(value => not value.is_empty()) { rows.push(Row { line: reader.line, values }) }
  }

  rows
}

// Two ditto marks read as the quotes around one value, and the cells between them would be lost. A
// real note of several lines differs in that only one of the lines it's written on looks like a
// row.
fn hides_a_row(values: [Text], separator: u8, size_column: Size?) -> Bool {
  if not values.any(value => could_hold_a_row(value, separator)) { return false }
  rows = written_lines(values, separator).count(line => {
    has_size = size_column is some(column) and line.get(column) is some(size) and is_number(size)
    has_size or line.size >= values.size
  })

  rows > 1
}

// The values on each line, if the quotes around a line break are taken for ditto marks.
fn written_lines(values: [Text], separator: u8) -> List<List<Text>> {
  var lines = List<List<Text>>(), line = List<Text>()
  for value in values {
    if not could_hold_a_row(value, separator) {
      line.push(value)
      continue
    }

    for at, part in value.replace("\r", "\n").split('\n').list() {
      if at > 0 { lines.push(replace(edit line, [])) }
      for piece in part.split(separator) { line.push(piece) }
    }
  }

  lines + [line]
}

fn could_hold_a_row(value: Str, separator: u8) -> Bool {
  (value.has('\n') or value.has('\r')) and value.bytes.count(byte => byte == separator) >= 2
}

// A ditto mark stands alone in its column, so it's next to a separator or the end of a line.
fn is_between_ditto_marks(value: Str, separator: u8) -> Bool {
  edges = [separator, '\n', '\r']
  not value.is_empty() and edges.has(value[0]) and edges.has(value[value.size - 1])
}

fn is_number(value: Str) -> Bool { unicode.trim(value).replace(",", ".").to_float() is not none }

// Returns the columns of the day, the treatment and the size.
fn check_columns(chosen: Columns, header: Row) -> (Size, Size, Size) fails Problem {
  day = chosen.day else fail Problem { message: "Choose the column that names the day." }
  treatment = chosen.treatment
    else fail Problem { message: "Choose the column that names the treatment." }
  size = chosen.size else fail Problem { message: "Choose the column that has the sizes." }
  if Set.of([chosen.day, chosen.treatment, chosen.dish, chosen.size]).size < 4 {
    fail Problem { message: "One column has been chosen twice." }
  }

  if header.values.get(size) is some(heading) and is_number(heading) {
    fail header.problem("should name the columns, but looks like a cell")
  }

  (day, treatment, size)
}

fn check_counts(all: [Measurement]) fails Problem {
  // These are counted as the study will count them, whatever their case.
  written = Set.of(all.map(it => (it.day, it.treatment, it.dish)))
  var dishes = List<(Text, Text, Text)>()
  for (day, treatment, dish) in written {
    dishes.push((unicode.name_key(day), unicode.name_key(treatment), unicode.name_key(dish)))
  }

  counts = [
    (Set.of(dishes.map(it => it.0)).size, max_days, "days"),
    (Set.of(dishes.map(it => it.1)).size, max_treatments, "treatments"),
    (Set.of(dishes).size, max_dishes, "dishes"),
  ]
  for (count, limit, things) in counts {
    if count <= limit { continue }
    fail Problem {
      message: "That makes {count} {things}, and the page can show {limit}. Are the columns right?",
    }
  }
}

// Names that look the same are refused, and not merged. Saved exclusions know days and dishes by
// position, so merging two in a saved table would move its exclusions onto others.
fn check_look_alikes(rows: [Row], column: Size, what: Str) fails Problem {
  var checked = Set<Text>(), first_by_look = Map<Text, (Size, Text)>()
  for row in rows {
    if checked.has(row.values[column]) { continue }
    checked.add(row.values[column])

    name = row.value(column, what)
    (key, look) = (unicode.name_key(name), unicode.name_key(visible_part(name)))
    if look.is_empty() { fail row.problem("has no {what}") }
    (line, first_key) = first_by_look.get_or_insert(look, (row.line, key))
    if key == first_key { continue }
    fail row.problem("has a {what} that differs from line {line}'s only by an invisible character")
  }
}

fn visible_part(name: Str) -> Text {
  unicode.words(unicode.split_where(name, unicode.is_default_ignorable).join("")).join(" ")
}

// "1,234" could be either of two numbers, so a comma is a decimal mark only if no size has a point,
// and some size such as "1,5" settles it.
fn has_decimal_comma(sizes: [Text]) -> Bool {
  is_settled = sizes.any(size => {
    size.cut(',') is (whole, some(rest)) and (rest.size != 3 or whole == "0" or whole.size > 3)
  })

  is_settled and not sizes.any(size => size.has('.'))
}

fn Row.problem(self, complaint: Str) -> Problem { Problem { message: "Line {@line} {complaint}." } }

// A no-break space looks like any other, so it mustn't turn one experiment into two.
fn Row.text(self, column: Size) -> Text { unicode.words(@values.get(column) else "").join(" ") }

fn Row.value(self, column: Size, what: Str) -> Text fails Problem {
  text = @text(column)
  if text.is_empty() { fail @problem("has no {what}") }
  text
}

fn Row.cell_size(self, column: Size, has_comma: Bool) -> CellSize fails Problem {
  text = @value(column, "size")
  plain = if has_comma { text.replace(",", ".") } else { text }
  number =
    plain.to_float() else fail @problem("has “{text}” for a size, which isn't a plain number")
  if CellSize.of(number) is some(size) and (size == 0.0 or size >= least_size) { return size }
  fail @problem("has “{text}” for a size, which is out of range")
}
