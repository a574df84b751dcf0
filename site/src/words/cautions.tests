import ../rules/analysis { analyze }
import ../rules/comparison { Contrast }
import ../rules/exclusion { Filter }
import ../rules/fixtures { excluding, study_of, three_days }

fn said(study: Study, filters: [Filter]) -> List<Text> {
  found = analyze(study, excluding(filters), Contrast { control: 0, treated: 1 })
  found.warnings.map(warning => explain(study, found, warning)).map(it => "{it.title}. {it.detail}")
}

test "one large day is named, with what's left without it" {
  study = study_of(["Mon Control A 10", "Mon Drug A 12", "Tue Control A 10", "Tue Drug A 40"])
  expect said(study, [])
    == ["Tue carries the result. Without it, the difference goes from +16.0 to +2.00."]
}

test "the last day standing carries the result" {
  expect said(three_days(), [:day(0), :day(2)]).last_items(3) == [
    "Tue carries the result. No other day has both treatments.",
    "Mon and Wed can't count toward n. A day counts only if it has both Control and Drug cells.",
    "The exclusions change the conclusion. “No clear difference” has become “Can't be tested”, so report both.",
  ]
}

test "a lopsided filter is given with both of its shares" {
  expect said(three_days(), [:dish(7)]) == [
    "Exclusion 1 falls harder on Drug. It removes 2 of 7 Drug cells (28.6%), but 0 of 7 Control cells (0.0%).",
    "The verdict is one day from being lost. Without Mon or Wed, the difference is no longer clear.",
    "The exclusions change the conclusion. “No clear difference” has become “Clearly larger”, so report both.",
  ]
}

test "a filter whose cells had already gone isn't said to remove them" {
  expect said(three_days(), [:day(2), :dish(7)]).has(
    "Exclusion 2 falls harder on Drug. By itself it would remove 2 of 7 Drug cells (28.6%), but 0 of 7 Control cells (0.0%)."
  )
}
