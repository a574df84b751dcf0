// Makes room for the days' names.
import ../lab

// A longer name, such as a date, needs a wider column for its label.
const longest_short_day = 7

pub live has_long_days = lab.study.days.any(name => name.char_count() > longest_short_day)

data Piece { text: Text, is_day: Bool = false }

// A day's piece runs on to the next space, so that a comma stays with it.
fn pieces(text: Str, days: [Text]) -> List<Piece> {
  var found = List<Piece>(), start = 0, at = 0
  while at < text.size {
    rest = text[at..]
    length = days.filter(day => rest.starts_with(day)).map(day => day.size).max() else 0
    end = at + length + rest[length..].cut(' ').0.size
    if length > 0 {
      found += [Piece { text: text[start..at] }, Piece { text: text[at..end], is_day: true }]
      start = end
    }

    at = end + 1
  }

  found + [Piece { text: text[start..] }]
}

// Text in which a line never ends inside a day's name, as it otherwise would in "2026-11-10".
pub view Dated(text: Str) {
  for i, piece in pieces(text, lab.study.days) key i {
    if piece.is_day { <bdi>{piece.text}</bdi> } else { {piece.text} }
  }
}
