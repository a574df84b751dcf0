import test_tabs { css, open_tab }
import ../pilot { exclude_under, open_pilot, paste_table }

with test_tabs

test "the variation is divided before and after the exclusions" {
  tab = open_pilot()
  tab.click("Exclude Mon")

  // The sums of squares are 4,500, 2,500, 2,400 and 800. With Monday they were 12,361, 39,413,
  // 3,936 and 5,458.
  expect tab.texts(css("#levels dd"))
    == ["44.1% was 20.2%", "24.5% was 64.4%", "23.5% was 6.4%", "7.8% was 8.9%"]

  whole = tab.bounding_boxes(css("#levels .bar"))[0].width
  widths =
    tab.bounding_boxes(css("#levels .bar i")).map(box => (100.0 * box.width / whole).to_fixed(0))
  expect widths == ["20", "64", "6", "9", "44", "25", "24", "8"]
}

test "an excluded cell adds no variation, though its day still counts" {
  tab = open_pilot()
  exclude_under(tab, "10")

  // The speck made up 4,608 of the 5,458 within dishes, and the total is now 35,342.
  expect tab.texts(css("#levels .level-cell dd")) == ["2.4% was 8.9%"]
}

test "treatments get none of the variation when there's no effect, however uneven the counts" {
  tab = open_tab("/")
  monday = "Mon,Control,100\n".repeat(90) + "Mon,Drug,100\n".repeat(10)
  tuesday = "Tue,Control,200\n".repeat(10) + "Tue,Drug,200\n".repeat(90)
  paste_table(tab, "day,treatment,size\n{monday}{tuesday}")
  expect tab.texts(css("#levels dd")) == ["0.0%", "100.0%", "0.0%", "0.0%"]
}

test "a study with equal counts throughout has the shares that counting cells gives" {
  expect open_tab("/").texts(css("#levels dd")) == ["1.1%", "12.2%", "1.9%", "84.7%"]
}
