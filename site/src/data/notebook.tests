import ../rules/study { Measurement }
import ../testing/results { excluding, under }

fn study_with(treatments: [Str]) -> Study {
  Study(treatments.map(treatment => Measurement { day: "Mon", treatment, dish: "A", size: 1.0 }))
}

fn control_of(treatments: [Str]) -> Text {
  treatments[contrast_for_new_table(study_with(treatments)).control]
}

test "the control is the first with a control's name as a whole word, unless one has just that name" {
  expect control_of(["Taxol", "DMSO 0.1%", "Torin"]) == "DMSO 0.1%"
  expect control_of(["DMSO + Taxol", "Vehicle", "Torin"]) == "Vehicle"
  expect control_of(["Taxol", "Mock 2", "Control 1"]) == "Mock 2"
  expect control_of(["Taxol", "Newt serum", "Torin"]) == "Taxol"
}

test "a word ends at anything but a letter or a digit" {
  name = each("0.1% dmso", "si-Ctrl", "ctrl_1", "Medium (untreated)", "Wild type B6", "Wild-type")
  expect control_of(["Taxol", name]) == name
  expect control_of(["Taxol", "WT1", "siCtrl", "Controlled", "Mocké", "Wild", "Wild types"])
    == "Taxol"
}

test "a saved range for a day that the study doesn't have is left out" {
  work = Work { exclusions: excluding([under(5.0, day: 1), under(5.0, day: 0)]) }
  expect work.fitted_to(study_with(["Control", "Drug"])).exclusions == work.exclusions[1..]
}
