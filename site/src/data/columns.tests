test "a heading that's just the word beats one that only contains it" {
  expect guess(["Day", "Treatment time", "Treatment", "Pixel size", "Area (µm²)"])
    == Columns { day: 0, treatment: 2, size: 4 }
}

test "a heading that only contains the word will do, if there's no better" {
  expect guess(["Day", "Treatment group", "Cell area"]) == Columns { day: 0, treatment: 1, size: 2 }
}
