// Works out what each column of a pasted table holds, from its heading.
import unicode

// With no `dish` column, each day has one dish of each treatment.
pub data Columns {
  day: Size? = none,
  treatment: Size? = none,
  dish: Size? = none,
  size: Size? = none,
}

// In each list, the likelier words come first.
const size_words = ["size", "area", "diameter", "length", "volume", "width", "value"]
const treatment_words = ["treat", "condition", "group", "genotype", "drug", "strain"]
const dish_words = ["dish", "well", "coverslip", "technical", "plate", "flask"]
const day_words = ["experiment", "day", "date", "rep", "batch", "run", "trial"]

pub fn guess(headings: [Text]) -> Columns {
  var unclaimed = headings.map(heading => unicode.lower(heading))
  size = claim_column(edit unclaimed, size_words)
  treatment = claim_column(edit unclaimed, treatment_words)
  dish = claim_column(edit unclaimed, dish_words)
  Columns { day: claim_column(edit unclaimed, day_words), treatment, dish, size }
}

// Blanks the heading that it finds, so that no column is given two roles.
fn claim_column(edit headings: List<Text>, words: [Str]) -> Size? {
  for word in words {
    column = headings.find_where(heading => heading.contains(word)) else continue
    headings[column] = ""
    return column
  }

  none
}

// The unit of "Area (µm²)" or "Area [µm²]" is "µm²".
pub fn unit_of(heading: Str) -> Text {
  plain = heading.replace("[", "(").replace("]", ")")
  (_, some(rest)) = plain.cut('(') else return ""
  rest.cut(')').0.trim()
}
