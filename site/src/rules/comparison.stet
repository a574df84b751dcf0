// Compares two treatments with the experiment as the unit. Cells are averaged into dishes, and
// dishes into days, and only the days are counted.
import ./estimate { Estimate, Probability, Verdict, mean }
import ./study { Cell }

// The two treatments to compare. A difference is `treated` minus `control`.
pub data Contrast { control: Size, treated: Size } where control != treated

// Choosing the treatment that's on the other side swaps the two.
pub fn Contrast.with_control(self, control: Size) -> Contrast {
  Contrast { control, treated: if control == @treated { @control } else { @treated } }
}

pub fn Contrast.with_treated(self, treated: Size) -> Contrast {
  Contrast { control: if treated == @control { @treated } else { @control }, treated }
}

// A day that has both treatments, and its mean under each.
pub data Pair { day: Size, control: F64, treated: F64 }

pub fn Pair.difference(self) -> F64 { @treated - @control }

pub fn Pair.difference_beyond_rounding(self) -> F64 {
  if @difference().abs() <= rounding([self]) { 0.0 } else { @difference() }
}

pub type Comparison { pub readonly pairs: List<Pair>, pub readonly estimate: Estimate? }
  // However a comparison was made, no day counts twice.
  claim has_rising_days(@pairs)
  claim (@estimate is none) == @pairs.is_empty()
  claim if @estimate is some(found) { identical(found.difference, effect_of(@pairs)) }

// What's put down to rounding: a millionth of a millionth of all the means together.
pub spec fn noise_in(pairs: [Pair]) -> F64 {
  pairs.sum(pair => pair.control + pair.treated) * 1e-12
}

// The mean of the days' differences. It's zero if there are none, or if it's only noise.
pub spec fn effect_of(pairs: [Pair]) -> F64 {
  require pairs.size <= Int.max_value()

  if pairs.size == 0 { return 0.0 }
  average = pairs.map(pair => pair.treated - pair.control).sum() / F64(pairs.size)
  if average.abs() <= noise_in(pairs) { 0.0 } else { average }
}

spec fn has_rising_days(pairs: [Pair]) -> Bool {
  every later in 0..pairs.size {
    every earlier in 0..later { pairs[earlier].day < pairs[later].day }
  }
}

pub spec fn is_paired(pairs: [Pair], day: Int) -> Bool {
  any pair in pairs { pair.day == day }
}

pub spec fn other_days(pairs: [Pair], day: Int) -> [Pair] { pairs.filter(pair => pair.day != day) }

spec fn has_treatment(cells: [Cell], day: Int, treatment: Int) -> Bool {
  any cell in cells { cell.day == day and cell.treatment == treatment }
}

spec fn has_both(cells: [Cell], day: Int, contrast: Contrast) -> Bool {
  has_treatment(cells, day, contrast.control) and has_treatment(cells, day, contrast.treated)
}

pub spec fn days_with_both(cells: [Cell], day_count: Int, contrast: Contrast) -> Int {
  range_list(0, day_count).count(day => has_both(cells, day, contrast))
}

// The cells that a comparison rests on: those of its two treatments, on the days that count.
pub spec fn compared_among(cells: [Cell], day_count: Int, contrast: Contrast) -> [Cell] {
  cells.filter(cell => {
    (cell.treatment == contrast.control or cell.treatment == contrast.treated)
      and cell.day < day_count
      and has_both(cells, cell.day, contrast)
  })
}

pub spec fn Comparison.has_the_days_of(
  self,
  cells: [Cell],
  day_count: Int,
  contrast: Contrast,
) -> Bool {
  every day: Size {
    is_paired(@pairs, day) == (day < day_count and has_both(cells, day, contrast))
  }
}

pub fn compare(cells: [Cell], day_count: Size, contrast: Contrast) -> Comparison {
  claim result.sample_size()
    == range_list(0, day_count).count(day => has_both(cells, day, contrast))

  // No number of cells or dishes can pass for one more experiment.
  claim result.sample_size() <= day_count
  claim every pair in result.pairs { has_both(cells, pair.day, contrast) }
  claim result.has_the_days_of(cells, day_count, contrast)

  (controls, treateds) =
    (by_day(cells, day_count, contrast.control), by_day(cells, day_count, contrast.treated))

  var pairs = List<Pair>()
  for day in 0..day_count {
    treated = mean_of_dishes(treateds[day]) else continue
    control = mean_of_dishes(controls[day]) else continue
    pairs.push(Pair { day, control, treated })
  }

  from_pairs(pairs)
}

// A search for each day's cells would be too slow, with a hundred treatments to compare.
fn by_day(cells: [Cell], day_count: Size, treatment: Size) -> List<List<Cell>> {
  claim result.size == day_count
  claim every day, own in result {
    identical(own, cells.filter(cell => cell.day == day and cell.treatment == treatment))
  }

  var days = List.filled(day_count, List<Cell>())
  for cell in cells {
    if cell.treatment == treatment and cell.day < day_count { days[cell.day].push(cell) }
  }

  days
}

pub fn day_mean(cells: [Cell], day: Size, treatment: Size) -> F64? {
  claim (result is not none) == has_treatment(cells, day, treatment)

  mean_of_dishes(cells.filter(cell => cell.day == day and cell.treatment == treatment))
}

// Each dish has one vote, so a crowded dish doesn't drown out a sparse one.
fn mean_of_dishes(own: [Cell]) -> F64? {
  if own.is_empty() { return none }
  mean(own.group_by(cell => cell.dish).map((_, dish) => mean(sizes(dish))))
}

pub fn sizes(cells: [Cell]) -> List<F64> { cells.map(cell => cell.size) }

fn from_pairs(take pairs: List<Pair>) -> Comparison {
  proved require has_rising_days(pairs)

  found = estimate.paired(pairs.map(pair => pair.difference()), rounding(pairs))
  Comparison { pairs, estimate: found }
}

// A generous bound on what floating point can have added to a difference between these means.
pub fn rounding(pairs: [Pair]) -> F64 { pairs.sum(pair => pair.control + pair.treated) * 1e-12 }

pub fn Comparison.sample_size(self) -> Int { @pairs.size }

pub fn Comparison.verdict(self) -> Verdict { @estimate?.verdict() else :untestable }

pub fn Comparison.p_value(self) -> Probability? {
  range = try @estimate?.interval
  Probability.of(range.p) else panic("a p-value is from 0 to 1")
}

pub fn Comparison.has_day(self, day: Size) -> Bool { @pairs.any(pair => pair.day == day) }

pub fn Comparison.without(self, day: Size) -> Comparison {
  claim identical(result.pairs, other_days(@pairs, day))
  claim result.sample_size() == @pairs.size - Int(is_paired(@pairs, day))

  prove every at, pair in @pairs {
    if pair.day == day { @pairs.count(it => it.day != day) == @pairs.size - 1 }
  } by {
    count_differs_at(@pairs, at, it => it.day != day, _ => true)
  }

  from_pairs(@pairs.filter(pair => pair.day != day))
}

// With a day left out, n is the number of other days that have both treatments.
pub proof fn only_other_days_count(cells: [Cell], day_count: Size, contrast: Contrast, day: Size) {
  claim compare(cells, day_count, contrast).without(day).sample_size()
    == range_list(0, day_count).count(other => other != day and has_both(cells, other, contrast))

  if day < day_count {
    count_differs_at(
      range_list(0, day_count),
      day,
      other => has_both(cells, other, contrast),
      other => other != day and has_both(cells, other, contrast),
    )
  }
}

// The difference as a fraction of the control's mean.
pub fn Comparison.relative_difference(self) -> F64? {
  found = try @estimate
  baseline = mean(@pairs.map(pair => pair.control))
  if baseline > 0.0 { found.difference / baseline } else { none }
}

// Those of `cells` that the comparison rests on.
pub fn Comparison.cells_used(self, cells: [Cell], contrast: Contrast) -> List<Cell> {
  claim every day_count: Size {
    if @has_the_days_of(cells, day_count, contrast) {
      identical(result, compared_among(cells, day_count, contrast))
    }
  }

  last = @pairs.last() else return []
  is_counted = List.filled_by(last.day + 1, day => @has_day(day))
  cells.filter(cell => {
    (cell.treatment == contrast.control or cell.treatment == contrast.treated)
      and cell.day <= last.day
      and is_counted[cell.day]
  })
}

// The mistake that the page is about: a test that takes each cell for an experiment.
pub fn Comparison.pooled(self, cells: [Cell], contrast: Contrast) -> Estimate? {
  used = @cells_used(cells, contrast)
  control = sizes(used.filter(cell => cell.treatment == contrast.control))
  treated = sizes(used.filter(cell => cell.treatment == contrast.treated))
  estimate.unpaired(control, treated, rounding(@pairs))
}
