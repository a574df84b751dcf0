import ../testing/fixtures { study_of }

test "a label that's reused on another day or treatment is another dish" {
  study = study_of(["Mon Control A 1 2", "Mon Drug A 3", "Tue Control A 4", "Mon Control A 5"])
  expect study.cells.map(cell => cell.dish) == [0, 0, 1, 2, 0]
  expect study.dish_title(2) == "Control dish A of Tue"
}

test "names that differ only in case are one day, treatment or dish" {
  study = study_of(["Mon Control A 1", "MON control a 2"])
  expect study.days == ["Mon"] and study.treatments == ["Control"] and study.dishes.size == 1
}
