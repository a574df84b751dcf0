import ../testing/drawn { Digit, DrawnFilter }
import ../testing/fixtures { pilot, three_drugs }
import ../testing/results { overview_of, surveyed }
import ./holm { Adjusted, by_sorting }
import ./study { Measurement }

test "there's a row for each treatment but the control, in the table's order" {
  control = each(0..4)
  rows = overview_of(three_drugs(), control: control).rows
  expect rows.map(row => Int(row.analysis.contrast.treated))
    == [0, 1, 2, 3].filter(it => it != control)
  expect rows.all(row => row.analysis.contrast.control == control)
}

test "each row has its own n and its own warnings" {
  // That's X's dish of Tuesday.
  rows = overview_of(three_drugs(), [:dish(5)]).rows
  expect rows.map(row => row.analysis.filtered.sample_size()) == [3, 4, 4]
  expect rows.map(row => row.analysis.warnings.has(:unpaired([1]))) == [true, false, false]
  expect rows.map(row => row.analysis.warnings.has(:carried_by([3]))) == [false, false, true]
}

fn said(adjusted: Adjusted) -> Text {
  "{adjusted.p.map(p => p.to_fixed(3)) else "none"} {adjusted.verdict.name}"
}

fn before(all: Overview) -> List<Text> { all.rows.map(row => said(row.adjustment.unfiltered)) }

fn after(all: Overview) -> List<Text> { all.rows.map(row => said(row.adjustment.filtered)) }

const drug_figures: List<Text> = ["0.006 larger", "0.046 larger", "0.393 unclear"]

test "the rows are adjusted for each other, whichever is the control" {
  all = overview_of(three_drugs())
  expect all.m == 3 and before(all) == drug_figures and after(all) == drug_figures
  expect after(overview_of(three_drugs(), control: 1))
    == ["0.006 smaller", "0.033 smaller", "0.762 unclear"]
}

test "excluding a whole treatment doesn't lower m, or rescue another" {
  study = three_drugs(y: "103 128 120 145")
  expect after(overview_of(study))[1] == "0.072 unclear"
  y = overview_of(study).row_of(2)
  expect y.analysis.warnings[0] == :clear_until_adjusted(y.adjustment.filtered)

  all = overview_of(study, [:dish(12), :dish(13), :dish(14), :dish(15)])
  expect all.m == 3 and all.row_of(3).analysis.filtered.sample_size() == 0
  expect after(all) == ["0.006 larger", "0.072 unclear", "none untestable"]
  expect all.row_of(2).analysis.warnings[..2] == [
    :adjusted_verdicts_changed([Shift { treatment: 3, before: :unclear, after: :untestable }]),
    :clear_until_adjusted(all.row_of(2).adjustment.filtered),
  ]
}

test "one treatment's exclusions can change another's adjusted verdict" {
  all = overview_of(three_drugs(), [:dish(5), :dish(6), :dish(7)])
  expect before(all) == drug_figures
  expect after(all) == ["none untestable", "0.068 unclear", "0.787 unclear"]
  expect all.row_of(1).analysis.warnings[..3]
    is [:verdict_changed, :adjusted_verdicts_changed([_, _]), :carried_by(_)]
}

test "m counts the rows that have two days, even one that has no p" {
  few = overview_of(three_drugs(more: ["Once 150", "Alone - - - - 90"]))
  expect few.m == 3
    and few.rows.map(row => row.analysis.unfiltered.sample_size()) == [4, 4, 4, 1, 0]
  expect after(few) == drug_figures + ["none untestable", "none untestable"]

  flat = overview_of(three_drugs(more: ["Once 150", "Alone - - - - 90", "Flat 105 125 115 135"]))
  expect flat.m == 4 and flat.row_of(6).analysis.unfiltered.sample_size() == 4
  expect after(flat)[..3] == ["0.008 larger", "0.068 unclear", "0.787 unclear"]
  expect after(flat)[5] == "none untestable"
  expect overview_of(three_drugs(more: ["Twice 150 160"])).m == 4
}

test "twins share the larger adjusted p" {
  all = overview_of(three_drugs(more: ["Twin 104 128 120 144"]))
  expect all.m == 4
  expect after(all) == ["0.008 larger", "0.068 unclear", "0.393 unclear", "0.068 unclear"]
}

test "a day's exclusion adjusts the rows afresh, and none says that the day can't count" {
  all = overview_of(three_drugs(), [:day(3)])
  expect after(all) == ["0.027 larger", "0.107 unclear", "1.000 unclear"]
  expect all.rows.all(row => row.analysis.filtered.sample_size() == 3)
  expect not all.rows.any(row => row.analysis.warnings.any(warning => warning is :unpaired(_)))
  expect all.row_of(1).analysis.warnings[0]
    == :adjusted_verdicts_changed([Shift { treatment: 2, before: :larger, after: :unclear }])
}

test "two treatments aren't adjusted" { expect surveyed(pilot(), [:dish(7)]).overview() is none }

// The cells are dealt out to four treatments, a day at a time, and a size of 0 leaves a gap.
fn dealt(sizes: [Digit]) -> Study {
  first: List<Digit> = [1, 5, 7, 9, 2]
  var measurements = List<Measurement>()
  for at, size in first + sizes {
    if size > 0 {
      measurements.push(Measurement {
        day: "{at / 4}",
        treatment: "{at % 4}",
        dish: "A",
        size: F64(size),
      })
    }
  }

  Study(measurements)
}

test "both sets of figures are adjusted apart, with the one m" (
  sizes: List<Digit>,
  drawn: DrawnFilter,
) {
  all = overview_of(dealt(sizes), [drawn.filter()])
  m = all.rows.count(row => row.analysis.unfiltered.sample_size() > 1)
  expect all.rows.filter_map(row => F64(try row.adjustment.unfiltered.p))
    == by_sorting(all.rows.filter_map(row => row.analysis.unfiltered.p_value()), m)
  expect all.rows.filter_map(row => F64(try row.adjustment.filtered.p))
    == by_sorting(all.rows.filter_map(row => row.analysis.filtered.p_value()), m)
}
