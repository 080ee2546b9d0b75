import ./future { Future }
import ./outlook { forecast }
import ./plan { Decision, Move, orders_for }
import ./small_ranch { small_ranch }

// Lives the third week from the ranch's opening holdings. In it, dry cattle fetch 90%.
fn week_with(
  decisions: List<Decision>,
  ranch: Ranch = small_ranch(),
  future: Future = :dry,
) -> Week {
  orders = orders_for(decisions.map(decision => Move { id: 1, week: 2, decision }), 2, false)
  live_week(ranch, 2, forecast(ranch, future)[2], orders, opening_holdings(ranch))
}

test "the whole herd eats seven tons" { expect week_with([]).meal.need == 14_000 }

test "pairs that are sold are paid for, and eat nothing that week" {
  week = week_with([:sell(:older_cows, 20)])
  expect week.sale_cents == 20 * 900_00 + 20 * 720_00
  expect week.closing.cents == 42_400_00
  expect week.meal.need == 14_000 - 20 * (210 + 28 + 70)
}

test "weaning saves the milk, costs a ration, and comes before that week's sale" {
  week = week_with([:sell(:older_cows, 20), :wean])
  expect week.closing.herd.calves == 40
  expect week.meal.need == 14_000 - 2800 - 4200
  expect week.upkeep_cents == 40 * 7_00
}

test "calves are weaned in the usual week with no move" {
  (usual_after, need) = each((2, 11_200), (3, 14_000))
  var ranch = small_ranch()
  ranch.weaning.usual_after = usual_after
  expect week_with([], ranch: ranch).meal.need == need
}

test "hay is bought at the week's price, and upkeep is paid on the head that stay" {
  var ranch = small_ranch()
  ranch.market.upkeep = 2.5
  week = week_with([:buy_hay(10), :sell(:yearlings, 10)], ranch: ranch)
  expect (week.hay_cents, week.closing.forage.hay) == (2400_00, 24_000)
  expect week.upkeep_cents == 81 * 2_50
}

test "each pasture grows by its vigor, and loses a share of its spare grass" {
  var ranch = small_ranch()
  ranch.weather.weathering = 10
  stands = week_with([], ranch: ranch, future: :soon).closing.forage.stands
  expect stands[0].pounds == 50_000 + 15_000 - 4000 - 14_000
  expect stands[1].pounds == 30_000 + 5000 - 2000
}

test "an animal eats more as it grows" {
  var ranch = small_ranch()
  ranch.herd.yearlings.daily_gain = 2.5

  // At 535 lb, each of the ten eats 149 lb and not 140.
  expect week_with([], ranch: ranch).meal.need == 14_090
}
