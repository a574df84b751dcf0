// What the dialog says of a table before it's used.
import ../data/pasted { Problem, Table }
import ./phrases

pub type Outcome = ready(summary: Text) | refused(Problem)

// The doubts are about names that may not be read as they were meant. They don't stop a table.
pub data Preview { outcome: Outcome, doubts: List<Text> = [] }

pub fn of(table: Table) -> Preview {
  study = table.read() catch problem { return Preview { outcome: :refused(problem) } }
  Preview {
    outcome: :ready("{phrases.design(study)}. The treatments are {study.treatments.join(", ")}."),
  }
}
