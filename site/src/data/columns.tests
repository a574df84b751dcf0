test "a heading that's just the word beats one that only contains it" {
  expect guess(["Day", "Treatment time", "Treatment", "Pixel size", "Area (µm²)"])
    == Columns { day: 0, treatment: 2, size: 4 }
}

test "a heading that only contains the word will do, if there's no better" {
  expect guess(["Day", "Treatment group", "Cell area"]) == Columns { day: 0, treatment: 1, size: 2 }
}

table Role  | words: Str {
  size      | "size area diameter length volume width value"
  treatment | "treatment treat condition group genotype drug strain"
  dish      | "dish well coverslip technical plate flask"
  day       | "experiment day date replicate rep batch run trial"
}

fn Role.column(self, headings: [Text]) -> Size? {
  found = guess(headings)
  match self {
    :size => found.size
    :treatment => found.treatment
    :dish => found.dish
    :day => found.day
  }
}

test "any known word beats any heading that contains one, whatever its case, unit or place" {
  role = each(Role.size, Role.treatment, Role.dish, Role.day)
  words = role.words.split(' ').list()
  for word in words {
    for plain in [Text(word), unicode.upper(word), "{word} (µm²)", "{word}[h]"] {
      for other in words {
        for longer in ["Pixel {other}", "{other} time (h)", "{other} (h) mean", "Note ({other})"] {
          expect role.column([longer, plain]) == 1 and role.column([plain, longer]) == 0
        }
      }
    }
  }
}

test "between two headings of one kind, the likelier word wins, and then the first" {
  expect guess(["Length", "Area"]).size == 1 and guess(["Cell length", "Cell area"]).size == 1
  expect guess(["Replicate", "Rep"]).day == 0 and guess(["Rep", "Replicate"]).day == 0
  expect guess(["Treated cells", "Treatment group"]).treatment == 0
}

test "technical replicates aren't taken for the experiments" {
  expect guess(["Replicate (technical)", "Replicate (biological)"]) == Columns { dish: 0, day: 1 }
}
