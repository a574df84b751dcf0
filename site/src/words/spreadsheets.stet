// The two tables that can be saved for a spreadsheet.
import csv
import ../rules/analysis { Stage }
import ../rules/ledger { Ledger }
import ../rules/study { Study }
import ../rules/survey { Overview }
import ./numbers
import ./phrases

// Every cell, with the number of the exclusion that took it, if any.
pub fn cell_table(study: Study, ledger: Ledger) -> Text {
  var taken_by = List.filled(study.cells.size, Text())
  for step, entry in ledger.entries {
    for cell in entry.removed { taken_by[cell.number - 1] = "{step + 1}" }
  }

  var out = csv.Writer.for_people(',')
  size_heading = if study.unit.is_empty() { "size" } else { "size ({study.unit})" }
  out.write_row(["cell", "day", "treatment", "dish", size_heading, "excluded by"])
  for at, cell in study.cells {
    out.write_row([
      "{cell.number}",
      study.days[cell.day],
      study.treatments[cell.treatment],
      study.dishes[cell.dish].name,
      numbers.exact(cell.size),
      taken_by[at],
    ])
  }

  with_mark(out.take_text())
}

// A line for each row's unfiltered figures, and one for those after the exclusions. The numbers
// aren't rounded, and one that a row doesn't have is left blank.
pub fn overview_table(study: Study, all: Overview) -> Text {
  var out = csv.Writer.for_people(',')
  out.write_row([
    "treatment", "control", "cells", phrases.difference_heading(study),
    "95% CI low (not adjusted)", "95% CI high (not adjusted)", "n", "p", "verdict",
    "m", "adjusted p (Holm)", "adjusted verdict",
  ])
  for row in all.rows {
    for stage in Stage.all {
      (found, adjusted) = (row.analysis.at(stage), row.adjustment.at(stage))
      interval = found.estimate?.interval
      out.write_row([
        study.treatments[row.analysis.contrast.treated],
        study.treatments[row.analysis.contrast.control],
        phrases.stage(stage),
        in_full(found.estimate?.difference),
        in_full(interval?.low),
        in_full(interval?.high),
        "{found.sample_size()}",
        in_full(interval?.p),
        phrases.verdict(found.verdict()),
        "{all.m}",
        in_full(adjusted.p),
        phrases.verdict(adjusted.verdict),
      ])
    }
  }

  with_mark(out.take_text())
}

fn in_full(value: F64?) -> Text { value.map(it => numbers.exact(it)) else "" }

// Without the byte-order mark, Excel garbles a unit such as µm².
fn with_mark(table: Str) -> Text { "\u{feff}{table}" }
