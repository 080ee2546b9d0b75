// "Buy enough hay" buys the fewest tons that will do, and is just like typing those tons in.
import ../enough_hay { hay_from, hay_to_finish }
import ../feed { after_grazing, spare_in }
import ../future { Future }
import ../herd { Class }
import ../outlook { Conditions, forecast }
import ../plan { Move, head_due, is_due, is_enough_hay_due, is_weaning_due, orders_for, tons_due }
import ../ranch { Amount, Ranch }
import ../reserve { is_breach, protects_reserve }
import ../season { orders_in, run, season_in }
import ../week { Holdings, appetite, grow }

// Take any `other` plan that gets to the move's week with the same holdings, keeps the same herd
// and makes no later move. In the weather that she can count on, it protects the reserve from then
// on just if it buys at least as much hay as the move's week does.
pub proof fn enough_hay_is_the_fewest_tons_that_will_do(
  ranch: Ranch,
  future: Future,
  moves: [Move],
  other: [Move],
  at: Size,
) {
  require at < ranch.weeks and season_in(ranch, future, moves) returns _

  spec week = season_in(ranch, future, moves)[at]
  spec has_rained = week.conditions.has_rained
  spec expected = if has_rained { future } else { Future.dry }

  require is_enough_hay_due(moves, at, has_rained)
  require season_in(ranch, expected, other) returns _
  require every move in other { move.week <= at }

  spec trial = season_in(ranch, expected, other)

  require trial[at].opening == week.opening and trial[at].closing.herd == week.closing.herd
  require trial[at].closing.is_weaned == week.closing.is_weaned
  require trial[at].hay_bought >= tons_due(moves, at, has_rained) * 2000

  claim protects_reserve(trial[at..]) == (trial[at].hay_bought >= week.hay_bought)

  what_the_move_buys(ranch, forecast(ranch, future), forecast(ranch, expected), moves, at)
  the_hay_lasts_or_falls_short(ranch, forecast(ranch, expected), other, at)
}

// What she relies on. If the weather is as expected and she does nothing more, the herd is fed
// without the reserve, and she hasn't paid for a ton that's still whole when the season ends.
pub proof fn enough_hay_leaves_no_hunger_and_no_waste(
  ranch: Ranch,
  future: Future,
  moves: [Move],
  at: Size,
) {
  require at < ranch.weeks and season_in(ranch, future, moves) returns _
  require every move in moves { move.week <= at }

  spec weeks = season_in(ranch, future, moves)
  spec has_rained = weeks[at].conditions.has_rained

  require is_enough_hay_due(moves, at, has_rained) and (has_rained or future is :dry)

  claim protects_reserve(weeks[at..])
  claim if weeks[at].hay_bought > tons_due(moves, at, has_rained) * 2000 {
    weeks[weeks.size - 1].closing.forage.hay < 2000
  }

  what_the_move_buys(ranch, forecast(ranch, future), forecast(ranch, future), moves, at)
  the_hay_lasts_or_falls_short(ranch, forecast(ranch, future), moves, at)
}

proof fn what_the_move_buys(
  ranch: Ranch,
  actual: [Conditions],
  expected: [Conditions],
  moves: [Move],
  at: Size,
) {
  require at < actual.size and run(ranch, actual, moves) returns _
  require is_enough_hay_due(moves, at, actual[at].has_rained)
  require if actual[at].has_rained {
    expected == actual
  } else {
    forecast(ranch, :dry) returns _ and expected == forecast(ranch, :dry)
  }

  spec week = run(ranch, actual, moves)[at]
  spec over = week.opening.forage.hay + week.hay_bought - hay_to_finish(ranch, expected, at, week)
  claim over >= 0
  claim over < 2000 or week.hay_bought == tons_due(moves, at, actual[at].has_rained) * 2000
}

proof fn the_hay_lasts_or_falls_short(
  ranch: Ranch,
  expected: [Conditions],
  moves: [Move],
  at: Size,
) {
  require at < expected.size and run(ranch, expected, moves) returns _
  require every move in moves { move.week <= at }

  spec weeks = run(ranch, expected, moves)
  spec over = weeks[at].opening.forage.hay
    + weeks[at].hay_bought
    - hay_to_finish(ranch, expected, at, weeks[at])
  claim protects_reserve(weeks[at..]) == (over >= 0)
  claim if over >= 0 { weeks[weeks.size - 1].closing.forage.hay == over }

  decreases expected.size - at

  one_week_of_hay(ranch, expected, moves, at)
  if at + 1 < expected.size {
    the_hay_lasts_or_falls_short(ranch, expected, moves, at + 1)
    a_week_with_no_moves(ranch, expected, moves, at + 1)
  }
}

proof fn one_week_of_hay(ranch: Ranch, expected: [Conditions], moves: [Move], at: Size) {
  require at < expected.size and run(ranch, expected, moves) returns _

  spec week = run(ranch, expected, moves)[at]
  spec end = week.closing
  claim if is_breach(week.meal) {
    hay_to_finish(ranch, expected, at, week) > week.opening.forage.hay + week.hay_bought
  } else {
    hay_to_finish(ranch, expected, at, week)
      == week.meal.hay
        + hay_from(ranch, expected, at + 1, end.herd, end.is_weaned, end.forage.stands)
  }

  spec grown = grow(ranch, expected[at], week.opening.forage.stands).0
  prove week.meal.grass == min(week.meal.need, spare_in(grown))
  prove week.meal.need == appetite(ranch, at, end.herd, end.is_weaned)
  prove end.is_weaned or at < ranch.weaning.usual_after
  prove if week.meal.reserve == 0 { end.forage.stands == after_grazing(grown, week.meal.need) }
}

proof fn a_week_with_no_moves(ranch: Ranch, expected: [Conditions], moves: [Move], at: Size) {
  require at < expected.size and run(ranch, expected, moves) returns _
  require every move in moves { move.week < at }

  spec week = run(ranch, expected, moves)[at]
  claim week.hay_bought == 0 and week.closing.herd == week.opening.herd
  claim week.closing.is_weaned == (week.opening.is_weaned or at >= ranch.weaning.usual_after)
}

// `typed` is the plan with one "Buy enough hay" replaced by the tons that its week added.
pub proof fn typing_in_the_tons_changes_nothing(
  ranch: Ranch,
  forecast: [Conditions],
  plan: [Move],
  typed: [Move],
  index: Size,
  tons: Amount,
  at: Size,
) {
  require is_typed_in(typed, plan, index, tons)
  require at < forecast.size and plan[index].week < forecast.size
  require run(ranch, forecast, plan) returns _ and run(ranch, forecast, typed) returns _

  spec week = plan[index].week

  require run(ranch, forecast, plan)[week].hay_bought
    == (tons_due(plan, week, forecast[week].has_rained) + tons) * 2000

  claim run(ranch, forecast, typed)[at] == run(ranch, forecast, plan)[at]

  if at > 0 {
    typing_in_the_tons_changes_nothing(ranch, forecast, plan, typed, index, tons, at - 1)
  }

  opening = run(ranch, forecast, plan)[at].opening
  prove run(ranch, forecast, typed)[at].opening == opening
  typing_gives_the_same_orders(ranch, forecast, plan, typed, index, tons, at, opening)
}

proof fn typing_gives_the_same_orders(
  ranch: Ranch,
  forecast: [Conditions],
  plan: [Move],
  typed: [Move],
  index: Size,
  tons: Amount,
  at: Size,
  opening: Holdings,
) {
  require is_typed_in(typed, plan, index, tons) and at < forecast.size
  require orders_in(ranch, forecast, plan, at, opening) returns _
  require orders_in(ranch, forecast, typed, at, opening) returns _

  spec orders = orders_in(ranch, forecast, plan, at, opening)

  require if at == plan[index].week {
    orders.tons_to_buy == tons_due(plan, at, forecast[at].has_rained) + tons
  }

  claim orders_in(ranch, forecast, typed, at, opening) == orders

  typing_adds_only_tons(plan, typed, index, tons, at, forecast[at].has_rained)
  prove orders_for(typed, at, forecast[at].has_rained).head_to_sell
    == orders_for(plan, at, forecast[at].has_rained).head_to_sell
}

proof fn typing_adds_only_tons(
  plan: [Move],
  typed: [Move],
  index: Size,
  tons: Amount,
  at: Size,
  has_rained: Bool,
) {
  require is_typed_in(typed, plan, index, tons)
  claim is_weaning_due(typed, at, has_rained) == is_weaning_due(plan, at, has_rained)
  claim every class: Class {
    head_due(typed, at, has_rained, class) == head_due(plan, at, has_rained, class)
  }

  claim if is_due(plan[index], at, has_rained) {
    tons_due(typed, at, has_rained) == tons_due(plan, at, has_rained) + tons
      and is_enough_hay_due(plan, at, has_rained)
  } else {
    tons_due(typed, at, has_rained) == tons_due(plan, at, has_rained)
      and is_enough_hay_due(typed, at, has_rained) == is_enough_hay_due(plan, at, has_rained)
  }
}

spec fn is_typed_in(typed: [Move], plan: [Move], index: Size, tons: Amount) -> Bool {
  index < plan.size
    and plan[index].decision is :buy_enough_hay
    and typed == plan.with_item_at(index, Move { ..plan[index], decision: :buy_hay(tons) })
}
