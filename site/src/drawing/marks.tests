test "a cell of four times the size is drawn twice as wide" {
  paths =
    dish_picture([Spot { size: 10.0, is_kept: true }, Spot { size: 40.0, is_kept: false }], 10.0)
  expect paths.kept.contains("a2.6 2.6") and paths.excluded.contains("a5.2 5.2")
}
