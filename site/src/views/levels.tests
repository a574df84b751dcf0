import test_tabs { css, open_tab }
import ../testing/page { exclude_under, open_pilot, paste_table }

with test_tabs

test "the variation is divided before and after the exclusions" {
  tab = open_pilot()
  tab.click("Exclude Mon")

  // The weighted sums of squares are 1,600, 1,300, 900 and 350. With Monday they were 2,166,
  // 15,184, 1,476 and 1,527.
  expect tab.texts(css("#levels dd"))
    == ["38.6% was 10.6%", "31.3% was 74.6%", "21.7% was 7.3%", "8.4% was 7.5%"]
  expect tab.has_text(css("#weights"), "Each treatment on each compared day has equal weight")

  whole = tab.bounding_boxes(css("#levels .bar"))[0].width
  widths =
    tab.bounding_boxes(css("#levels .bar i")).map(box => (100.0 * box.width / whole).to_fixed(0))
  expect widths == ["11", "75", "7", "8", "39", "31", "22", "8"]
}

test "an excluded cell adds no variation, though its day still counts" {
  tab = open_pilot()
  exclude_under(tab, "10")

  // The speck made up 1,152 of the 1,527 within dishes, and the total is now 15,025.
  expect tab.texts(css("#levels .level-cell dd")) == ["2.5% was 7.5%"]
}

test "treatments get none of the variation when there's no effect, however uneven the counts" {
  tab = open_tab("/")
  monday = "Mon,Control,100\n".repeat(90) + "Mon,Drug,100\n".repeat(10)
  tuesday = "Tue,Control,200\n".repeat(10) + "Tue,Drug,200\n".repeat(90)
  paste_table(tab, "day,treatment,size\n{monday}{tuesday}")
  expect tab.texts(css("#levels dd")) == ["0.0%", "100.0%", "0.0%", "0.0%"]
}

test "a study with equal counts throughout has the shares that counting cells gives" {
  expect open_tab("/").texts(css("#levels dd")) == ["1.1%", "12.2%", "1.9%", "84.7%"]
}
