import ../data/columns { Columns }

fn doubts_about(rows: [Text]) -> List<Text> {
  text = "day;treatment;size\n{rows.map(row => "{row};5").join("\n")}"
  of(Table { text, columns: Columns { day: 0, treatment: 1, size: 2 } }).doubts
}

// The names that each sentence with this ending lists.
fn named(doubts: [Text], ending: Str) -> List<List<Text>> {
  sentences = doubts.join(" ").split_text(". ").list()
  sentences.filter(it => it.ends_with(ending)).map(sentence => {
    names = sentence.cut_text(" are read as ").0.replace(" and ", ", ")
    names.split_text(", ").list().map(name => Text(name))
  })
}

// Given what each row says and what it means, the different spellings of each meaning that has
// several.
fn expected(rows: [(Text, Int)]) -> List<List<Text>> {
  var spellings = Map<Int, List<Text>>()
  for (written, meaning) in rows {
    edit known = spellings.get_or_insert(meaning, [])
    if not known.has(written) { known.push(written) }
  }

  spellings.values().filter(known => known.size > 1)
}

table Genotype      | written: Str       | shown: Str  | meaning: Int {
  dominant          | "AA"               | "AA"        | 0
  mixed             | "Aa"               | "Aa"        | 0
  recessive         | "aa"               | "aa"        | 0
  wild              | "wild type"        | "wild type" | 1
  wild_spaced       | " wild\u{a0} type" | "wild type" | 1
  wild_capital      | "Wild type"        | "Wild type" | 1
  deletion          | "Δé"               | "Δé"        | 2
  deletion_in_parts | "Δe\u{301}"        | "Δé"        | 2
  deletion_small    | "δé"               | "δé"        | 2
  unaccented        | "Δe"               | "Δe"        | 3
}

test "just the treatments that differ in case are named, in all their spellings" (
  rows: List<Genotype>,
) {
  doubts = doubts_about(rows.map(it => "Mon;{it.written}"))
  expect named(doubts, "one treatment") == expected(rows.map(it => (Text(it.shown), it.meaning)))
  expect named(doubts, "days") == []
}

// The last two are the same as floating-point numbers.
table DayName     | written: Str        | meaning: Int {
  one             | "1"                 | 0
  padded          | "01"                | 0
  with_point      | "1.0"               | 0
  with_comma      | "1,00"              | 0
  with_plus       | "+1"                | 0
  minus_one       | "-1"                | 1
  ten             | "10"                | 2
  ten_with_point  | "010.0"             | 2
  tenth           | ".10"               | 3
  tenth_with_zero | "0.1"               | 3
  hundredth       | "0.01"              | 4
  zero            | "0"                 | 5
  minus_zero      | "-0.0"              | 5
  point           | "."                 | 6
  date            | "1.0.0"             | 7
  label           | "1e1"               | 8
  serial          | "20270108120000001" | 9
  next_serial     | "20270108120000002" | 10
}

test "just the days that are the same number are named, in all their spellings" (
  rows: List<DayName>,
) {
  doubts = doubts_about(rows.flat_map(it => ["{it.written};Control", "{it.written};Drug"]))
  expect named(doubts, "days") == expected(rows.map(it => (Text(it.written), it.meaning)))
  expect named(doubts, "one treatment") == []
}
