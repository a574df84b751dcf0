// Works out what each column of a pasted table holds, from its heading.
import unicode

// With no `dish` column, each day has one dish of each treatment.
pub data Columns {
  day: Size? = none,
  treatment: Size? = none,
  dish: Size? = none,
  size: Size? = none,
}

// In each list, the likelier words come first.
const size_words = ["size", "area", "diameter", "length", "volume", "width", "value"]
const treatment_words = ["treat", "treatment", "condition", "group", "genotype", "drug", "strain"]
const dish_words = ["dish", "well", "coverslip", "technical", "plate", "flask"]
const day_words = ["experiment", "day", "date", "rep", "replicate", "batch", "run", "trial"]

pub fn guess(headings: [Text]) -> Columns {
  var unclaimed = headings.map(heading => unicode.lower(heading))
  size = claim_column(edit unclaimed, size_words)
  treatment = claim_column(edit unclaimed, treatment_words)
  dish = claim_column(edit unclaimed, dish_words)
  Columns { day: claim_column(edit unclaimed, day_words), treatment, dish, size }
}

// A heading that's just one of the words beats any that only contains one. This blanks the heading
// that it finds, so that no column is given two roles.
fn claim_column(edit headings: List<Text>, words: [Str]) -> Size? {
  exact = headings.map(without_unit).map(name => if words.has(name) { name } else { Text() })
  column = find_column(exact, words) else try find_column(headings, words)
  headings[column] = ""
  column
}

fn find_column(headings: [Text], words: [Str]) -> Size? {
  for word in words {
    return headings.find_where(heading => heading.contains(word)) else continue
  }

  none
}

fn without_unit(heading: Str) -> Text { unicode.trim(split_off_unit(heading).0) }

// The unit of "Area (µm²)" or "Area [µm²]" is "µm²".
pub fn unit_of(heading: Str) -> Text { split_off_unit(heading).1 }

// Returns what's outside the first brackets, and then what's in them.
fn split_off_unit(heading: Str) -> (Text, Text) {
  plain = heading.replace("[", "(").replace("]", ")")
  (before, some(rest)) = plain.cut('(') else return (heading, "")
  (unit, after) = rest.cut(')')
  ("{before}{after else ""}", unit.trim())
}
