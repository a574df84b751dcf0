import test_tabs { css }
import ../testing/fixtures { pilot_table }
import ../testing/page { open_pasted }

test "the longest day's name that fits is kept whole, with its comma" {
  found = pieces("Without 10 Nov 2026, or 10 Nov.", ["10 Nov", "10 Nov 2026"])
  expect found.filter(piece => piece.is_day).map(piece => piece.text) == ["10 Nov 2026,", "10 Nov."]
}

test "no text is lost or moved" (words: List<Text>, day_count: u8) {
  text = words.join(" ")
  days = words[..min(words.size, Int(day_count % 4))]
  expect pieces(text, days).map(piece => piece.text).join("") == text
}

test "a date stays on one line in every label, on a laptop and on a phone" with test_tabs {
  set_time_limit(120s)
  month = each("2026-11-", "26-Nov-")
  tab = open_pasted(
    pilot_table.replace("Mon", "{month}10").replace("Tue", "{month}11").replace("Wed", "{month}12")
  )
  tab.click("Exclude Drug dish B of {month}12")
  expect tab.texts(css(".omission bdi")) == ["{month}10", "{month}11", "{month}12"]
  expect tab.texts(css("#trail bdi")) == ["{month}12"]
  expect tab.texts(css("#warnings bdi")) == ["{month}10", "{month}12,"]
  for width in [1366, 360] {
    tab.resize(width, 800)

    // Two lines of the smallest of these would be taller.
    expect tab.bounding_boxes(css("bdi, .day-label strong")).all(box => box.height < 26.0)
  }
}
