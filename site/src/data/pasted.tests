fn read(text: Str) -> Study {
  Table { text, columns: columns.guess(headings(text)) }.read().0
}

fn complaint(text: Str) -> Text {
  _ = read(text) catch e { return e.message }
  "none"
}

fn sizes(text: Str) -> List<F64> { read(text).cells.map(cell => cell.size) }

test "a spreadsheet's columns are found by their headings, in any order" {
  found = read(
    "Area [µm²]\tWell\tNote\tExperimental group\tReplicate\r\n1.5\tA1\t\t wild  type \t1\r\n\t\t\r\n2e3\tB1\tx\tKO\t1\r\n"
  )
  expect found.unit == "µm²" and found.treatments == ["wild type", "KO"]
  expect found.dish_title(1) == "KO dish B1 of 1"
  expect found.cells.map(cell => cell.size) == [1.5, 2000.0]
}

test "the kind of space in a day's name doesn't make it another experiment" {
  space = each("  ", "\u{a0}", "\u{202f}", "\u{3000}")
  expect read("day,treatment,size\nDay 1,a,5\nDay{space}1,b,6").days == ["Day 1"]
}

test "a zero-width space in a day's name doesn't raise n" {
  expect complaint("day,treatment,size\nMon,a,5\nMon,b,6\nMon\u{200b},a,5\nMon\u{200b},b,7")
    == "Line 4 has a day that differs from line 2's only by an invisible character."
  expect complaint("day,treatment,size\nMon,a,5\n\u{200b},b,6") == "Line 3 has no day."
}

test "no invisible character, anywhere in any name, makes one more of anything" {
  mark = each("\u{ad}", "\u{200b}", "\u{200d}", "\u{200e}", "\u{2060}", "\u{fe0f}", "\u{feff}")
  (names, at) = ("d 1,t 1,w 1", each(0..12))
  marked = "{names[..at]}{mark}{names[at..]}"
  start = "day,treatment,dish,size\nother,other,other,1\n{marked},2"
  expect read("{start}\n{marked},3").dishes.size == 2

  mixed = read("{start}\n{names},3") catch problem {
    expect problem.message.ends_with("only by an invisible character.")
    return
  }

  expect (mixed.days.size, mixed.treatments.size, mixed.dishes.size) == (2, 2, 2)
}

test "a comma is a decimal mark only when it can't be anything else" {
  expect sizes("day;treatment;size\n1;a;1,5\n1;b;1,234") == [1.5, 1.234]
  expect complaint("day;treatment;size\n1;a;950\n1;b;1,234")
    == "Line 3 has “1,234” for a size, which isn't a plain number."
}

test "a bad row is named, and never skipped" {
  start = "day,treatment,dish,size\n1,a,A,5\n\n"
  expect complaint(start + "1,b,A,NA") == "Line 4 has “NA” for a size, which isn't a plain number."
  expect complaint(start + "1,b,A,-2") == "Line 4 has “-2” for a size, which is out of range."
  expect complaint(start + "1,b,A,1e-200")
    == "Line 4 has “1e-200” for a size, which is out of range."
  expect complaint(start + "1,b,A") == "Line 4 has no size."
  expect complaint(start + ",b,A,5") == "Line 4 has no day."
  expect complaint(start + "1,b,A,5,5") == "Line 4 has more values than there are headings."
  expect complaint(start + `1,"b,A,5`) == "Line 4 has a stray quote or line break."
  expect complaint(start) == "A comparison needs cells from two treatments."
}

test "ditto marks don't swallow the cells between them" {
  table = each(
    "day,treatment,size,note\n1,a,1,odd\n1,a,2,\"\n1,a,3,\"\n1,b,4,",
    "day,note,treatment,size\n1,odd,a,1\n1,\",a,2\n1,\",a,3\n1,,b,4",
  )
  expect complaint(table.replace(",", each(",", "\t", ";")).replace("\n", each("\n", "\r\n", "\r")))
    == "Line 3 has a quote that takes in the rows below it."
}

test "ditto marks don't swallow a cell when rows leave off their last values" {
  rows = each("1,a,2,\"\n1,a,3,\",x", "1,a,2,,\"\n1,a,3,\"", "1,a,2,\"\n1,a,NA,\"")
  expect complaint("day,treatment,size,note,flag\n{rows}\n1,b,4")
    == "Line 2 has a quote that takes in the rows below it."
}

test "two ditto marks on one line don't move another column into the sizes" {
  expect complaint("day,treatment,note,flag,size,perimeter\n1,a,\",\",2,60\n1,b,,,4,70")
    == "Line 2 has ditto marks that run two columns together."
}

table Note | text: Str {
  blank    | ""
  word     | "odd"
  number   | "7"
  ditto    | "\""
}

// Two notes come before the size, and two after it.
type NotedRows = List<(Note, Note, Note, Note)> where it.size <= 3

test "whatever its notes, a table is refused or has every row's own size" (noted: NotedRows) {
  var text = "day,treatment,w,x,size,y,z\n1,a,,,100\n1,b,,,101"
  for at, (w, x, y, z) in noted {
    var values: List<Text> = ["1", "b", w.text, x.text, "{102 + at}", y.text, z.text]
    while values.last() == "" { _ = values.pop() }
    text.add("\n{values.join(",")}")
  }

  found = sizes(text.replace(",", each(",", "\t"))) catch _ {
    expect text.has('"')
    return
  }

  expect found == List.filled_by(noted.size + 2, at => F64(100 + at))
}

test "a quoted note with many commas isn't taken for a row" {
  note = "\"2 nuclei, faint,\nblurred, small\""
  expect sizes("day,treatment,size,note\n1,a,1,{note}\n1,b,4,") == [1.0, 4.0]
  expect sizes("note,day,treatment,size\n{note},1,\"a, 5, 6\",1\n,1,b,4") == [1.0, 4.0]
}

test "a quoted note may have several lines" {
  expect sizes("day,treatment,size,note\n1,a,1,\"2 nuclei,\nfaint\"\n1,b,4,") == [1.0, 4.0]
  expect sizes("day,treatment,size,note,x,y\n1,a,1,\"2 nuclei,\nfaint\",8,9\n1,b,4") == [1.0, 4.0]
}

test "a table with no headings doesn't lose its first cell to them" {
  table = Table { text: "1,a,5\n1,a,6\n1,b,7", columns: Columns { day: 0, treatment: 1, size: 2 } }
  expect table.read() fails Problem {
    message: "Line 1 should name the columns, but looks like a cell.",
    ..,
  }
}

test "a column that numbers the cells isn't taken for the days" {
  rows = List.filled_by(101, n => "{n},{n % 2},5").join("\n")
  expect complaint("day,treatment,size\n{rows}")
    == "That makes 101 days, and the page can show 100. Are the columns right?"
}

test "a table right on every limit is read, even with each name in two cases" {
  rows = List.filled_by(2000, n => "d{n % 100},t{n / 20},a,5").join("\n")
  table = "day,treatment,dish,size\n{rows}\n{unicode.upper(rows)}"
  found = read(table)
  expect (found.days.size, found.treatments.size, found.dishes.size) == (100, 100, 2000)
  expect complaint("{table}\nd0,t100,a,5").starts_with("That makes 101 treatments")
  expect complaint("{table}\nd0,t0,b,5").starts_with("That makes 2001 dishes")
}

test "no text makes the reader panic" (text: Text, chosen: Columns) {
  _ = complaint("day,treatment,size\n{text}")
  _ = Table { text, columns: chosen }.read() catch _ { return }
}
