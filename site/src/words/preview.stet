// What the dialog says of a table before it's used.
import ../data/notebook { contrast_for_new_table }
import ../data/pasted { Problem, Sheet, Table }
import ../data/spellings
import ../rules/comparison { Contrast }
import ./numbers { in_words }
import ./phrases { listed }

pub type Outcome = ready(summary: Text, contrast: Contrast) | refused(Problem)

// The doubts are about names that may not be read as they were meant. They don't stop a table.
pub data Preview { outcome: Outcome, doubts: List<Text> = [] }

pub fn of(table: Table) -> Preview {
  sheet = table.sheet() catch problem { return Preview { outcome: :refused(problem) } }
  Preview { outcome: outcome_of(sheet), doubts: doubts_of(sheet) }
}

fn outcome_of(sheet: Sheet) -> Outcome {
  study = sheet.study() catch problem { return :refused(problem) }
  summary = "{phrases.design(study)}. The treatments are {study.treatments.join(", ")}."
  :ready(summary, contrast_for_new_table(study))
}

fn doubts_of(sheet: Sheet) -> List<Text> {
  merged = spellings.merged_treatments(sheet.measurements)
    .map(names => "{listed(names, "and")} are read as one treatment.")
  split = spellings.split_days(sheet.measurements)
    .map(names => "{listed(names, "and")} are read as {in_words(names.size)} days.")

  var doubts = List<Text>()
  if not merged.is_empty() {
    doubts.push(
      "{merged.join(" ")} To keep them apart, rename them in the table so that they differ in more than case."
    )
  }

  if not split.is_empty() {
    doubts.push(
      "{split.join(" ")} If they're one experiment, rename them in the table so that they match."
    )
  }

  doubts
}
