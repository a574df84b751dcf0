import ../testing/fixtures { study_of }

fn is_far(removed: Int, total: Int, other_removed: Int, other_total: Int) -> Bool {
  other = Loss { treatment: 1, removed: other_removed, total: other_total }
  Loss { treatment: 0, removed, total }.far_exceeds(other)
}

test "twice the share is far more" {
  expect is_far(100, 1000, 50, 1000) and not is_far(99, 1000, 50, 1000)
}

test "fifteen points more is far more, even if both lose most of their cells" {
  expect is_far(850, 1000, 700, 1000) and not is_far(849, 1000, 700, 1000)
}

test "a few stray cells aren't far more, unless the treatment has few to lose" {
  expect is_far(10, 5000, 0, 5000) and not is_far(9, 5000, 0, 5000)
  expect is_far(1, 50, 0, 50) and not is_far(1, 51, 0, 50)
}

test "the cases that README.md says draw no warning aren't far more" {
  expect not is_far(29, 100, 15, 100)
    and not is_far(99, 100, 85, 100)
    and not is_far(9, 600, 0, 600)
}

test "shares are compared, and not counts" {
  expect not is_far(300, 3000, 10, 100)
  expect is_far(30, 100, 30, 3000)
}

test "of three treatments, the two that are far apart are named" {
  // They lose 50%, 60% and 40%, so the first is close to both of the others.
  study = study_of(["Mon Control A 1 9", "Mon Low A 1 1 1 9 9", "Mon High A 1 1 1 1 9 9 9 9 9 9"])
  expect find_imbalance(study.cells.filter(cell => cell.size < 2.0), study.cells, 3) == Imbalance {
    heavier: Loss { treatment: 1, removed: 3, total: 5 },
    lighter: Loss { treatment: 2, removed: 4, total: 10 },
  }
}
