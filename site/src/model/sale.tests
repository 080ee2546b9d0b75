const cattle: Herd = ByClass { cows: 30, older_cows: 10, bulls: 2, yearlings: 5, calves: 36 }

fn asking(older_cows: Count = 0, yearlings: Count = 0, calves: Count = 0) -> ByClass<Count> {
  ByClass { cows: 0, older_cows, bulls: 0, yearlings, calves }
}

test "a sale takes no more than are there" {
  expect pick_for_sale(cattle, cattle, false, asking(yearlings: 9)).yearlings == 5
}

test "cows take their share of the calves with them until weaning" {
  expect pick_for_sale(cattle, cattle, false, asking(older_cows: 10)).calves == 9
  expect pick_for_sale(cattle, cattle, true, asking(older_cows: 10)).calves == 0
}

test "a calf that goes with its mother isn't sold again with the other calves" {
  expect pick_for_sale(cattle, cattle, false, asking(older_cows: 10, calves: 36)).calves == 36
}

test "a share of the calves is rounded down, and the last cows take all that are left" {
  (older_cows, calves) = each((1, 0), (2, 1), (9, 6), (10, 7))
  herd: Herd = ByClass { ..cattle, cows: 0, calves: 7 }
  expect pick_for_sale(herd, herd, false, asking(older_cows: older_cows)).calves == calves
}

test "a cow takes only one calf, however many there are" {
  herd: Herd = ByClass { ..cattle, calves: 100 }
  expect pick_for_sale(herd, herd, false, asking(older_cows: 10)).calves == 10
}
