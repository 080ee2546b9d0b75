// There are 300 spare pounds in the first pasture and 100 in the last. The middle one is already
// under its reserve.
fn three_pastures() -> Forage {
  stands: List<Stand> = [
    Stand { pounds: 500, reserve: 200 },
    Stand { pounds: 50, reserve: 200 },
    Stand { pounds: 200, reserve: 100 },
  ]

  Forage { stands, hay: 250 }
}

test "pastures are grazed in order, and one that's under its reserve is rested" {
  var forage = three_pastures()
  meal = forage.feed(340)
  expect meal == Meal { need: 340, grass: 340, hay: 0, reserve: 0, short: 0 }
  expect forage.stands.map(stand => stand.pounds) == [200, 50, 160]
}

test "hay is fed before the reserve is touched" {
  var forage = three_pastures()
  meal = forage.feed(700)
  expect meal == Meal { need: 700, grass: 400, hay: 250, reserve: 50, short: 0 }
  expect meal.unfed_days() == 0
}

test "a shortage is shown as unfed days, rounded up" {
  (need, days) = each((1000, 0), (1001, 1), (1400, 2), (1401, 3), (1_000_000, 7))
  var forage = three_pastures()
  meal = forage.feed(need)
  expect meal.short == need - 1000 and meal.unfed_days() == days
}

test "no cattle and no feed is no shortage" {
  var forage = Forage { stands: [], hay: 0 }
  meal = forage.feed(0)
  expect meal.unfed_days() == 0
}
