// The wording that the page and the written record share, so that they can't disagree.
import ../rules/analysis { Stage }
import ../rules/balance { Loss }
import ../rules/comparison { Comparison, Contrast }
import ../rules/estimate { Interval, Verdict }
import ../rules/exclusion { Filter, SizeRange }
import ../rules/holm { Adjusted }
import ../rules/study { Study }
import ./numbers { cell_count, counted, exact, p_value, percent, signed, with_unit }

pub fn design(study: Study) -> Text {
  dishes = counted(study.dishes.size, "dish", "dishes")
  days = counted(study.days.size, "independent experiment", "independent experiments")
  "{cell_count(study.cells.size)} in {dishes}, from {days}"
}

pub fn filter(study: Study, rule: Filter) -> Text {
  match rule {
    :sizes(range, none) => size_range(study, range)
    :sizes(range, some(day)) => "{size_range(study, range)} on {study.days[day]}"
    :dish(dish) => study.dish_title(dish)
    :day(day) => "All of {study.days[day]}"
  }
}

fn size_range(study: Study, range: SizeRange) -> Text {
  limits = match range {
    :below(limit) => "under {exact(limit)}"
    :above(limit) => "over {exact(limit)}"
    :between(low, high) => "from {exact(low)} to {exact(high)}"
  }

  with_unit("Sizes {limits}", study.unit)
}

pub fn loss(study: Study, lost: Loss) -> Text {
  require lost.total > 0

  share = percent(F64(lost.removed) / F64(lost.total))
  "{lost.removed.with_commas()} of {lost.total.with_commas()} {study.treatments[lost.treatment]} cells ({share})"
}

pub fn contrast(study: Study, compared: Contrast) -> Text {
  "{study.treatments[compared.treated]} minus {study.treatments[compared.control]}"
}

pub table stage(which: Stage) -> Str {
  :unfiltered => "Unfiltered"
  :filtered   => "After exclusions"
}

pub table verdict(found: Verdict) -> Str {
  :larger     => "Clearly larger"
  :smaller    => "Clearly smaller"
  :unclear    => "No clear difference"
  :untestable => "Can't be tested"
}

pub fn interval(range: Interval) -> Text { "{signed(range.low)} to {signed(range.high)}" }

pub fn why_untestable(found: Comparison) -> Str {
  match found.sample_size() {
    0 => "no day has both treatments"
    1 => "one day gives no interval"
    else => "identical differences give no interval"
  }
}

// Such as "+58.3 µm² (95% CI +42.8 to +73.9, p = 0.001, n = 4)".
pub fn effect(study: Study, found: Comparison) -> Text {
  n = "n = {found.sample_size()}"
  estimate = found.estimate else return "none ({why_untestable(found)}, {n})"
  difference = with_unit(signed(estimate.difference), study.unit)
  range = estimate.interval else return "{difference} ({why_untestable(found)}, {n})"
  "{difference} (95% CI {interval(range)}, {p_value(range.p)}, {n})"
}

pub fn difference_heading(study: Study) -> Text {
  if study.unit.is_empty() { "difference" } else { "difference ({study.unit})" }
}

pub fn adjusted_p(adjusted: Adjusted) -> Text {
  adjusted.p.map(p => "adjusted {p_value(p)}") else "no adjusted p"
}

pub fn holm(study: Study, control: Size, m: Int) -> Text {
  "Holm's method, for m = {counted(m, "comparison", "comparisons")} with {study.treatments[control]}"
}

// Such as "Day 1, Day 2 or Day 4".
pub fn day_list(study: Study, days: [Size], conjunction: Str) -> Text {
  listed(days.map(day => study.days[day]), conjunction)
}

pub fn listed(take names: List<Text>, conjunction: Str) -> Text {
  last = names.pop() else return ""
  if names.is_empty() { last } else { "{names.join(", ")} {conjunction} {last}" }
}
