test "the reach of an interval matches the printed tables" {
  for (freedom, reach) in [
    (1, 12.7062), (2, 4.3027), (3, 3.1824), (4, 2.7764), (9, 2.2622), (30, 2.0423), (1000, 1.9623),
  ] {
    expect reach_95(freedom).is_near(reach, 0.00005)
  }
}

test "p matches the printed tables, on both sides" {
  expect two_sided_p(0.0, 3) == 1.0
  expect two_sided_p(1.0, 1).is_near(0.5, 1e-12)
  expect two_sided_p(-5.8409, 3).is_near(0.01, 1e-6)
  expect two_sided_p(1.8125, 10).is_near(0.1, 1e-5)
}
