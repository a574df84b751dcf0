// Finds names that may not be read as they were meant. Each result is a list of groups of names.
import unicode
import ../rules/study { Measurement }

// Spellings that are read as one treatment, though they differ in case.
pub fn merged_treatments(rows: [Measurement]) -> List<List<Text>> {
  // An accent looks the same whether it was typed as one character or two, so that's one spelling.
  spellings = distinct(distinct(rows.map(row => row.treatment)).map(name => unicode.nfc(name)))
  spellings.group_by(name => unicode.name_key(name)).values().filter(group => group.size > 1)
}

// Names that are read as different days, though they're the same number.
pub fn split_days(rows: [Measurement]) -> List<List<Text>> {
  numerals = distinct(rows.map(row => row.day)).filter(name => decimal(name) is not none)
  numerals.group_by(name => decimal(name)).values().filter(group => group.size > 1)
}

fn distinct(names: [Text]) -> List<Text> { Set.of(names).keys() }

// This keeps the digits, since two long serial numbers can round to the same float.
data Number { is_negative: Bool, whole: Text, fraction: Text }

fn decimal(name: Str) -> Number? {
  unsigned = name.strip_prefix("-") else name.strip_prefix("+") else name
  plain = unsigned.replace(",", ".")
  (before, after) = plain.cut('.')
  digits = "{before}{after else ""}"
  if digits.is_empty() or not digits.bytes.all(byte => byte.is_digit()) { return none }

  (_, whole) = unicode.split_prefix_where(before, digit => digit == '0')
  (fraction, _) = unicode.split_suffix_where(after else "", digit => digit == '0')
  is_zero = whole.is_empty() and fraction.is_empty()
  Number { is_negative: name.starts_with("-") and not is_zero, whole, fraction }
}
