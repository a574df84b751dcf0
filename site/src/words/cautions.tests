import ../rules/exclusion { Filter }
import ../testing/fixtures { pilot, study_of, three_drugs, two_doses, uneven_tuesday, with_gains }
import ../testing/results { analyzed, under }

fn said(study: Study, filters: [Filter], treated: Size = 1) -> List<Text> {
  found = analyzed(study, filters, treated: treated)
  found.warnings.map(warning => explain(study, found, warning)).map(it => "{it.title}. {it.detail}")
}

test "one large day is named, with what's left without it" {
  study = study_of(["Mon Control A 10", "Mon Drug A 12", "Tue Control A 10", "Tue Drug A 40"])
  expect said(study, [])
    == ["Tue carries the result. Without it, the difference goes from +16.0 to +2.00."]
}

test "the last day standing carries the result" {
  expect said(pilot(), [:day(0), :day(2)]).filter(it => not it.contains("harder on")) == [
    "The exclusions change the conclusion. “No clear difference” has become “Can't be tested”, so report both.",
    "Tue carries the result. No other day has both treatments.",
  ]
}

fn said_of_n(study: Study, filters: [Filter]) -> List<Text> {
  said(study, filters).filter(warning => warning.contains("toward n"))
}

test "a day that's emptied in any way but by excluding it is said not to count" {
  rule = "can't count toward n. A day counts only if it has both Control and Drug cells."
  expect said_of_n(pilot(), [:dish(0), :dish(1), :dish(2), :dish(5)]) == ["Mon and Wed {rule}"]
  expect said_of_n(pilot(), [under(120.0), :day(2)]) == ["Mon {rule}"]
}

test "excluding a day ends the warning that it can't count, whichever came first" {
  var filters: List<Filter> = [:dish(3)]
  expect said_of_n(pilot(), filters).size == 1
  filters.insert(each(0, 1), :day(1))
  expect said_of_n(pilot(), filters) == []
}

test "a lopsided filter is given with both of its shares" {
  expect said(pilot(), [:dish(7)]) == [
    "The exclusions change the conclusion. “No clear difference” has become “Clearly larger”, so report both.",
    "The verdict is one day from being lost. Without Mon or Wed, the difference is no longer clear.",
    "Exclusion 1 falls harder on Drug. It removes 2 of 7 Drug cells (28.6%), but 0 of 7 Control cells (0.0%).",
  ]
}

test "a slight imbalance doesn't stand in for a gross one" {
  study = study_of([
    "Mon Control A" + " 9".repeat(50),
    "Mon Low A 1" + " 9".repeat(49),
    "Mon High A" + " 1".repeat(45) + " 9".repeat(5),
  ])
  expect said(study, [under(2.0)]) == [
    "Exclusion 1 falls harder on High. It removes 45 of 50 High cells (90.0%), but 0 of 50 Control cells (0.0%). "
      + "On the days compared, it removes 1 of 50 Low cells (2.0%), but 0 of 50 Control cells (0.0%).",
  ]
}

test "a filter whose cells had already gone isn't said to remove them" {
  expect said(pilot(), [:day(2), :dish(7)]).has(
    "Exclusion 2 falls harder on Drug. By itself it would remove 2 of 7 Drug cells (28.6%), but 0 of 7 Control cells (0.0%)."
  )
}

fn said_of_cuts(study: Study, filters: [Filter], treated: Size = 1) -> List<Text> {
  said(study, filters, treated: treated).filter(warning => warning.contains("harder on"))
}

test "a day that isn't compared can't even out a lopsided cut" {
  study = study_of([
    "Mon Control A 10×400",
    "Mon Drug A 5×50 5×400",
    "Tue Control A 10×400",
    "Tue Drug A 5×50 5×400",
    "Wed Control A 20×50",
  ])
  expect said_of_cuts(study, [under(100.0)]) == [
    "Exclusion 1 falls harder on Drug. On the days compared, it removes 10 of 20 Drug cells (50.0%), but 0 of 20 Control cells (0.0%).",
  ]
}

test "the pair that's compared is given beside a wider one, and no pair is given twice" {
  study = two_doses()
  widest = "Exclusion 1 falls harder on High. It removes 18 of 20 High cells (90.0%), but 0 of 20 Control cells (0.0%)."
  expect said_of_cuts(study, [under(100.0)]) == [
    "{widest} On the days compared, it removes 6 of 20 Low cells (30.0%), but 0 of 20 Control cells (0.0%).",
  ]
  expect said_of_cuts(study, [under(100.0)], treated: 2) == [widest]
}

fn sliced() -> Study {
  study_of([
    "Mon Control A 100×400", "Mon Drug A 100×400",
    "Tue Control A 7×20 8×60 35×400", "Tue Drug A 11×20 12×60 27×400",
    "Wed Control A 7×20 8×60 35×400", "Wed Drug A 11×20 12×60 27×400",
  ])
}

const sliced_counts = "46 of 100 Drug cells (46.0%), but 30 of 100 Control cells (30.0%)."

test "a cut that's made in slices draws a warning, wherever a day's exclusion comes" {
  var filters: List<Filter> = [under(40.0), under(100.0)]
  filters.insert(each(0..=2), :day(0))
  expect said_of_cuts(sliced(), filters) == [
    "Together, the size ranges fall harder on Drug. In the dishes left on the days compared, they remove {sliced_counts}",
  ]
}

test "a lone size range is warned of once, whether it comes before a day's exclusion or after" {
  expect said_of_cuts(sliced(), [:day(0), under(100.0)])
    == ["Exclusion 2 falls harder on Drug. It removes {sliced_counts}"]
  expect said_of_cuts(sliced(), [under(100.0), :day(0)]) == [
    "The size range falls harder on Drug. In the dishes left on the days compared, it removes {sliced_counts}",
  ]
}

test "ranges for one day are judged together with the other size ranges" {
  filters: List<Filter> = [under(40.0), under(100.0, day: 1), under(100.0, day: 2), :day(0)]
  alone =
    "by itself it would remove 23 of 50 Drug cells (46.0%), but 15 of 50 Control cells (30.0%)."
  expect said_of_cuts(sliced(), filters) == [
    "Exclusion 2 falls harder on Drug. On Tue, {alone}",
    "Exclusion 3 falls harder on Drug. On Wed, {alone}",
    "Together, the size ranges fall harder on Drug. In the dishes left on the days compared, they remove {sliced_counts}",
  ]
}

test "a day that its own range empties is said not to count" {
  expect said_of_n(pilot(), [under(1000.0, day: 1)])
    == ["Tue can't count toward n. A day counts only if it has both Control and Drug cells."]
}

const small_on_tuesday = under(100.0, day: 1)
const tuesdays_counts = "12 of 20 Drug cells (60.0%), but 7 of 20 Control cells (35.0%)."

test "a range for one day is judged on that day, with the same thresholds" {
  expect said_of_cuts(uneven_tuesday(), [small_on_tuesday])
    == ["Exclusion 1 falls harder on Drug. On Tue, it removes {tuesdays_counts}"]
  expect said_of_cuts(uneven_tuesday(drug: "10×50 10×417"), [small_on_tuesday]) == [
    "Exclusion 1 falls harder on Drug. On Tue, it removes 10 of 20 Drug cells (50.0%), but 7 of 20 Control cells (35.0%).",
  ]
  expect said_of_cuts(uneven_tuesday(drug: "9×50 11×417"), [small_on_tuesday]) == []
  expect said_of_cuts(uneven_tuesday(), [under(100.0)]) == []
}

test "a day's finding comes after those for all days, unless it has the same counts" {
  counts = "12 of 20 Drug cells (60.0%), but 2 of 20 Control cells (10.0%)."
  expect said_of_cuts(uneven_tuesday(control: "2×50 18×410"), [small_on_tuesday]) == [
    "Exclusion 1 falls harder on Drug. It removes 12 of 80 Drug cells (15.0%), but 2 of 80 Control cells (2.5%). "
      + "On Tue, it removes {counts}",
  ]

  one_day = study_of(["Tue Control A 2×50 18×410", "Tue Drug A 12×50 8×417"])
  expect said_of_cuts(one_day, [under(100.0, day: 0)])
    == ["Exclusion 1 falls harder on Drug. It removes {counts}"]
}

test "a range for one day can't hide behind an earlier exclusion" {
  study = uneven_tuesday(drug: "5×30 7×50 8×417")
  expect said_of_cuts(study, [under(40.0), small_on_tuesday]) == [
    "Exclusion 1 falls harder on Drug. It removes 5 of 80 Drug cells (6.3%), but 0 of 80 Control cells (0.0%).",
    "Exclusion 2 falls harder on Drug. On Tue, by itself it would remove {tuesdays_counts}",
  ]
}

test "two days' ranges that even each other out are both warned of" {
  study = uneven_tuesday(monday: ("12×50 8×400", "7×50 13×400"))
  expect said_of_cuts(study, [small_on_tuesday, under(100.0, day: 0)]) == [
    "Exclusion 1 falls harder on Drug. On Tue, it removes {tuesdays_counts}",
    "Exclusion 2 falls harder on Control. On Mon, it removes 12 of 20 Control cells (60.0%), but 7 of 20 Drug cells (35.0%).",
  ]
}

test "on a range's own day, the pair that's compared is given beside a wider one" {
  study = uneven_tuesday(more: [
    "Mon Low A 20×405",
    "Tue Low A 13×50 7×405",
    "Wed Low A 20×405",
    "Thu Low A 20×405",
  ])
  widest = "Exclusion 1 falls harder on Low. On Tue, it removes 13 of 20 Low cells (65.0%), but 7 of 20 Control cells (35.0%)."
  expect said_of_cuts(study, [small_on_tuesday])
    == ["{widest} On Tue, it removes {tuesdays_counts}"]
  expect said_of_cuts(study, [small_on_tuesday], treated: 2) == [widest]
}

test "the size ranges' warning doesn't repeat a day's finding" {
  expect said_of_cuts(uneven_tuesday(), [small_on_tuesday, :day(0), :day(2), :day(3)])
    == ["Exclusion 1 falls harder on Drug. On Tue, it removes {tuesdays_counts}"]
}

test "when several days each carry the result, all of them are named" {
  expect said(with_gains([-10, 9, 8]), [])
    == ["The days disagree. Leave out D1 or D2, and at least half of the difference goes."]
}

test "the one day that a verdict rests on is named, whichever way the verdict goes" {
  // It needs a t of 4.30. That's 4.00 without the last day, and 5.20 or 7.00 without any other.
  sign = each(1, -1)
  expect said(with_gains([10, 10, 20, 15].map(gain => sign * gain)), [])
    == ["D3 carries the verdict. Without D3, the difference is no longer clear."]
}

test "every changed adjusted verdict is named, and then the pair that's only clear by itself" {
  expect said(three_drugs(), [:dish(5), :dish(6), :dish(7)], treated: 2)[..2] == [
    "The exclusions change two adjusted verdicts. X goes from “Clearly larger” to “Can't be tested”. "
      + "Y goes from “Clearly larger” to “No clear difference”.",
    "Y is clear by itself, but not once adjusted. Allowing for the other treatments that were tried, p = 0.023 becomes p = 0.068.",
  ]
  expect said(three_drugs(), [:day(3)])[0]
    == "The exclusions change Y's adjusted verdict. Y goes from “Clearly larger” to “No clear difference”."
}

test "a warning about days goes by the pair's own verdict" {
  expect said(three_drugs(y: "103 128 120 145"), [], treated: 2)[1]
    .starts_with("The verdict is one day from being lost.")
}

test "a title goes last in a flag only if every row has it, whatever its details" {
  rows: List<List<Caution>> = ["a b c d", "a b c", "c e a"].map(titles => {
    titles.split(' ').list().map(title => Caution { title, detail: titles })
  })

  expect rows.map(said => own_titles_first(said, shared_titles(rows)).join(" "))
    == ["b d a c", "b a c", "e c a"]
  expect shared_titles(rows + [List<Caution>()]) == []
}
