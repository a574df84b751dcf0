import ../testing/fixtures { study_of, three_drugs }
import ../testing/results { overview_of, surveyed, under }

test "the table has every cell, and what took it" {
  study = study_of(["Mon Control A 4 100.5", "Mon Drug B 5 90"])
  found = surveyed(study, [under(10.0), :dish(1)])
  expect cell_table(study, found.ledger).lines() == [
    "cell,day,treatment,dish,size,excluded by",
    "1,Mon,Control,A,4,1",
    "2,Mon,Control,A,100.5,",
    "3,Mon,Drug,B,5,1",
    "4,Mon,Drug,B,90,2",
  ]
}

// The table's lines as a spreadsheet would read them, with each fraction given to three places.
fn read_back(table: Str) -> List<Text> {
  var reader = csv.reader(table.strip_prefix("\u{feff}") else table, ','), lines = List<Text>()
  while reader.next() {
    values = reader.row.map(value => {
      if value.has('.') and value.to_float() is some(number) { number.to_fixed(3) } else { value }
    })

    lines.push(values.join("|"))
  }

  lines
}

test "the saved overview has two lines for each row, in numbers that a spreadsheet can read" {
  study = three_drugs(more: ["=Alone - - - - 90"])
  all = overview_of(study, [:dish(5), :dish(6), :dish(7)])
  expect read_back(overview_table(study, all)) == [
    "treatment|control|cells|difference|95% CI low (not adjusted)|95% CI high (not adjusted)|n|p|verdict|m|adjusted p (Holm)|adjusted verdict",
    "X|Control|Unfiltered|13|8.891|17.109|4|0.002|Clearly larger|3|0.006|Clearly larger",
    "X|Control|After exclusions|10|||1||Can't be tested|3||Can't be tested",
    "Y|Control|Unfiltered|9|2.375|15.625|4|0.023|Clearly larger|3|0.046|Clearly larger",
    "Y|Control|After exclusions|9|2.375|15.625|4|0.023|Clearly larger|3|0.068|No clear difference",
    "Z|Control|Unfiltered|10|-22.010|42.010|4|0.393|No clear difference|3|0.393|No clear difference",
    "Z|Control|After exclusions|10|-22.010|42.010|4|0.393|No clear difference|3|0.787|No clear difference",
    "'=Alone|Control|Unfiltered||||0||Can't be tested|3||Can't be tested",
    "'=Alone|Control|After exclusions||||0||Can't be tested|3||Can't be tested",
  ]
}
