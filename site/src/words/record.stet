// The written record of the exclusions, for a notebook or a methods section.
import ../data/pasted { Headings }
import ../rules/analysis { Analysis, Stage }
import ../rules/balance
import ../rules/ledger { Ledger }
import ../rules/study { Study }
import ../rules/survey { Overview, Survey }
import ./cautions
import ./numbers { cell_count, p_value }
import ./phrases

const method =
  "Cells were averaged by dish, and dishes by day and treatment. The days were compared "
    + "by a two-sided paired t-test, where n is the number of days that have both treatments. A cell "
    + "that several exclusions catch is counted under the first. Each share is of the cells that "
    + "were left at that step. A difference is clear if its 95% interval leaves out zero."

const adjustment_method =
  "The comparisons with the control were adjusted by Holm's method, where m is the number of them "
    + "whose unfiltered n is at least 2. Their p-values were sorted, smallest first, and multiplied "
    + "by m, m − 1 and so on. Each product was raised to the largest before it, and capped at 1. That "
    + "was done separately before and after the exclusions, with the same m. A clear difference "
    + "stays clear only if its adjusted p is under 0.05. The intervals aren't adjusted, and nothing "
    + "allows for trying several controls."

pub fn write(
  title: Str,
  study: Study,
  survey: Survey,
  treated: Size,
  headings: Headings? = none,
) -> Text {
  found = survey.analysis_of(treated)
  steps =
    List.filled_by(found.steps.size, step => exclusion_lines(study, survey.ledger, found, step))
  var sections: List<Text> = [
    section("RECORD OF EXCLUSIONS", summary(title, study, headings, survey.ledger)),
    section("RESULT", result_lines(study, found)),
    section("EXCLUSIONS, IN ORDER", steps.flatten()),
    section("WARNINGS", warning_lines(study, found)),
  ]
  var methods: List<Text> = [method]
  if survey.overview() is some(all) {
    sections.push(overview_section(study, all))
    methods.push(adjustment_method)
  }

  sections.push(section("METHOD", methods))
  sections.push(
    section("EXCLUDED CELLS, NUMBERED IN THE ORDER OF THE DATA", cell_lists(survey.ledger))
  )
  sections.join("\n\n")
}

fn section(heading: Str, lines: [Text]) -> Text {
  if lines.is_empty() { "{heading}\nNone." } else { "{heading}\n{lines.join("\n")}" }
}

fn summary(title: Str, study: Study, headings: Headings?, ledger: Ledger) -> List<Text> {
  (removed, kept) = (ledger.removed_count(), ledger.kept.size)
  var lines: List<Text> = ["{title}: {phrases.design(study)}."]
  if headings is some(chosen) { lines.push(column_line(chosen)) }
  lines.push("Excluded: {cell_count(removed)}. Kept: {cell_count(kept)}.")
  lines
}

fn column_line(chosen: Headings) -> Text {
  dish = chosen.dish.map(heading => "“{heading}”") else "none"
  "Columns: day “{chosen.day}”, treatment “{chosen.treatment}”, dish {dish}, size “{chosen.size}”."
}

fn result_lines(study: Study, found: Analysis) -> List<Text> {
  ["Mean cell size, {phrases.contrast(study, found.contrast)}."]
    + Stage.all.map(stage => outcome_line(study, found, stage))
}

fn outcome_line(study: Study, found: Analysis, stage: Stage) -> Text {
  own = found.at(stage)
  "{phrases.stage(stage)}: {phrases.effect(study, own)}. {phrases.verdict(own.verdict())}."
}

fn warning_lines(study: Study, found: Analysis) -> List<Text> {
  cautions.explain_all(study, found).map(caution => "- {caution.title}. {caution.detail}")
}

fn overview_section(study: Study, all: Overview) -> Text {
  warnings = all.rows.map(row => warning_lines(study, row.analysis))
  shared = warnings[0].filter(line => warnings.all(others => others.has(line)))

  control = all.rows[0].analysis.contrast.control
  var lines: List<Text> = ["Adjusted by {phrases.holm(study, control, all.m)}."]
  if not shared.is_empty() {
    lines += ["", "Every comparison has these warnings, as well as its own."]
    lines += shared
  }

  for at, row in all.rows {
    lines += ["", "{phrases.contrast(study, row.analysis.contrast)}."]
    for stage in Stage.all {
      adjusted = row.adjustment.at(stage)
      lines.push(outcome_line(study, row.analysis, stage))
      lines.push(
        "  Adjusted: {adjusted.p.map(p => p_value(p)) else "no p"}. {phrases.verdict(adjusted.verdict)}."
      )
    }

    lines += warnings[at].filter(line => not shared.has(line))
  }

  section("EVERY TREATMENT AGAINST THE CONTROL", lines)
}

fn exclusion_lines(study: Study, ledger: Ledger, found: Analysis, step: Size) -> List<Text> {
  entry = ledger.entries[step]
  reason = entry.exclusion.reason
  losses = balance.losses(entry.removed, ledger.left_before(step, study), study.treatments.size)
  shares = losses.filter(loss => loss.total > 0).map(loss => "   - {phrases.loss(study, loss)}")

  var lines: List<Text> = [
    "{step + 1}. {phrases.filter(study, entry.exclusion.filter)}: {cell_count(entry.removed.size)}",
  ]
  lines += shares
  lines.push("   Reason: {if reason.is_blank() { "none given" } else { reason.trim() }}")
  lines.push("   Difference afterward: {phrases.effect(study, found.steps[step].comparison)}")
  lines
}

fn cell_lists(ledger: Ledger) -> List<Text> {
  List.filled_by(ledger.entries.size, step => {
    listed = numbers.runs(ledger.entries[step].removed.map(cell => cell.number))
    "By exclusion {step + 1}: {if listed.is_empty() { "none" } else { listed }}"
  })
}
