// How numbers are written, on the page and in the record.

// Outside this range, a number is shorter with an exponent.
fn is_ordinary(value: F64) -> Bool { value == 0.0 or 0.001 <= value.abs() < 100_000.0 }

// Returns the digits, to two places, and the exponent that goes with them.
fn scientific(value: F64) -> (F64, Int) {
  exponent = value.abs().log10().floor().to_int_clamped(-300, 300)
  digits = (value / F64.from_decimal(1, exponent)).round_to(2)
  if digits.abs() < 10.0 { (digits, exponent) } else { (digits / 10.0, exponent + 1) }
}

// Three significant figures, though a whole number keeps all of its digits.
pub fn rounded(value: F64) -> Text {
  if value == 0.0 { return "0" }
  if not is_ordinary(value) {
    (digits, exponent) = scientific(value)
    return with_minus("{digits.to_fixed(2)}e{exponent}")
  }

  places = (2.0 - value.abs().log10().floor()).to_int_clamped(0, 100)
  with_minus(value.to_fixed(places))
}

// An axis's label keeps all of its digits, since two neighbors could otherwise read the same.
pub fn tick_label(value: F64) -> Text {
  if is_ordinary(value) { return with_minus(exact(value)) }
  (_, exponent) = scientific(value)
  with_minus("{exact((value / F64.from_decimal(1, exponent)).round_to(12))}e{exponent}")
}

fn with_minus(number: Str) -> Text { number.replace("-", "−") }

pub fn signed(value: F64) -> Text {
  if value > 0.0 { "+{rounded(value)}" } else { rounded(value) }
}

// A filter's limits are written in full, so that a reader can apply the very same filter.
pub fn exact(value: F64) -> Text {
  digits = value.without_exponent()
  digits.strip_suffix(".0") else digits
}

pub fn with_unit(number: Str, unit: Str) -> Text {
  if unit.is_empty() { number } else { "{number} {unit}" }
}

pub fn percent(fraction: F64) -> Text { "{(fraction * 100.0).to_fixed(1)}%" }

pub fn p_value(p: F64) -> Text {
  if p < 0.001 { "p < 0.001" } else { "p = {p.to_fixed(3)}" }
}

pub fn counted(count: Int, one: Str, many: Str) -> Text {
  "{count.with_commas()} {if count == 1 { one } else { many }}"
}

pub fn cell_count(count: Int) -> Text { counted(count, "cell", "cells") }

// Writes rising numbers with their runs shortened, as in "1–3, 7".
pub fn runs(numbers: [Int]) -> Text {
  var parts = List<Text>(), start = 0
  for at, number in numbers {
    if numbers.get(at + 1) == number + 1 { continue }
    parts.push(if start == at { "{number}" } else { "{numbers[start]}–{number}" })
    start = at + 1
  }

  parts.join(", ")
}

const small_numbers = ["no", "one", "two", "three", "four", "five", "six", "seven", "eight", "nine"]

pub fn in_words(count: Int) -> Text { small_numbers.get(count) else count.with_commas() }
