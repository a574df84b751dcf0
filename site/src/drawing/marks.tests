test "a cell of a quarter the size is drawn half as wide" {
  paths =
    dish_picture([Spot { size: 10.0, is_kept: true }, Spot { size: 2.5, is_kept: false }], 10.0)
  expect paths.kept.contains("a4.5 4.5") and paths.excluded.contains("a2.3 2.3")
}

test "a strip puts each cell at its size" {
  spots = [Spot { size: 500.0, is_kept: true }, Spot { size: 0.0, is_kept: false }]
  expect strip(spots, scale.linear([0.0, 1000.0]))
    == Paths { kept: "M500 0h.1", excluded: "M37 62h.1" }
}

test "a histogram's bins hold shares of the total" {
  shares = bin_shares([0.0, 0.0, 1000.0], 4, scale.linear([0.0, 1000.0]))
  expect shares[2] == 0.5 and shares[77] == 0.25 and shares.sum() == 0.75
  expect skyline([0.5, 0.25], 0.5) == "M0 100V0.0h12.5V50.0h12.5V100z"
}
