import fields
import extra/data_table { column }
import ../lab
import ../rules/tally { Tally }
import ../words/numbers { rounded }

data Row {
  position: Int,
  day: Text,
  treatment: Text,
  dish: Text,
  measured: Int,
  excluded: Int,
  mean: F64?,
}

pub Row is fields.Fields

fn row_of(tally: Tally) -> Row {
  Row {
    position: tally.position,
    day: lab.study.days[tally.dish.day],
    treatment: lab.study.treatments[tally.dish.treatment],
    dish: tally.dish.name,
    measured: tally.spots.size,
    excluded: tally.spots.size - tally.kept_count(),
    mean: tally.kept_mean(),
  }
}

pub view DishTable() {
  live columns = [
    column("day", "Day"),
    column("treatment", "Treatment"),
    column("dish", "Dish"),
    column("measured", "Measured"),
    column("excluded", "Excluded"),
    column("mean", "Mean of the rest"),
  ]
  live rows = lab.tallies.map(tally => row_of(tally))
  live table = data_table.table(@rows, row => "{row.position}", @columns, is_paged: false)

  <data_table.Table table={@table} label="Every dish" cards={false} style.max-height="32rem">
    view cell(row, field) {
      if field != "mean" {
        {@table.cell_text(row, field)}
      } else if row.mean is some(mean) {
        {rounded(mean)}
      } else {
        "none"
      }
    }
  </data_table.Table>
}
