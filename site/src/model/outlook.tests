import ./small_ranch { small_ranch }

test "a level slides while it's dry, and turns from where it was when the rain came" {
  trend = Trend { dry_level: 60, dry_weeks: 4, wet_level: 110, wet_weeks: 3 }
  expect List.filled_by(7, week => level_in(trend, none, week))
    == [1000, 900, 800, 700, 600, 600, 600]
  expect List.filled_by(7, week => level_in(trend, 2, week))
    == [1000, 900, 800, 900, 1000, 1100, 1100]
}

test "the futures are alike until the rain comes" {
  (future, rain) = each((Future.soon, 2), (Future.late, 5))
  weeks = forecast(small_ranch(), future)
  expect weeks[..rain] == forecast(small_ranch(), :dry)[..rain]
  expect weeks.find_where(week => week.has_rained) == rain
}

test "a week grows by the month that it starts in" {
  var ranch = small_ranch()
  ranch.weather.normal_growth[5] = 40
  expect forecast(ranch, :soon).map(week => week.growth / 1000) == [0, 0, 100, 100, 100, 40, 40, 40]
}

test "a price follows the animal's weight, the market and the cost of selling" {
  var ranch = small_ranch()
  ranch.herd.yearlings.daily_gain = 2.5
  ranch.herd.yearlings.gain_price = 200
  ranch.market.selling_cost = 5
  week = forecast(ranch, :dry)[4]

  // That's 500 lb at $3 and 70 lb of gain at $2, in a market at 80%, less 5%.
  expect week.cents_per_head.yearlings == 1246_40
  expect week.hay_cents_per_ton == 280_00
}
