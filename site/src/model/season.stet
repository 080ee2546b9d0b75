// Runs a plan through one future, a week at a time. The rules that follow for a whole season are
// proved in model/proofs/.
import ./enough_hay { enough_tons }
import ./future { Future }
import ./outlook { Conditions }
import ./plan { Move, Orders, buys_enough_hay, orders_for }
import ./ranch { Ranch }
import ./week { Holdings, Week, live_week, opening_holdings }

// The season that the page shows for a plan.
pub fn season_in(ranch: Ranch, future: Future, moves: [Move]) -> List<Week> {
  claim result.size == ranch.weeks

  run(ranch, outlook.forecast(ranch, future), moves)
}

pub fn run(ranch: Ranch, forecast: [Conditions], moves: [Move]) -> List<Week> {
  claim result.size == forecast.size
  claim follows_on(result)
  claim if result.size > 0 { result[0].opening == opening_holdings(ranch) }
  claim every at in 0..result.size { is_lived_by(result[at], ranch, at, forecast, moves) }

  var weeks = List<Week>(), holdings = opening_holdings(ranch)
  for at, conditions in forecast {
    invariant weeks.size == at and follows_on(weeks)
    invariant if at == 0 {
      holdings == opening_holdings(ranch)
    } else {
      holdings == weeks[at - 1].closing and weeks[0].opening == opening_holdings(ranch)
    }

    orders = orders_in(ranch, forecast, moves, at, holdings)
    week = live_week(ranch, at, conditions, orders, holdings)
    holdings = week.closing
    weeks.push(week)
  }

  weeks
}

// All that a week is to do. "Buy enough hay" comes after its other moves.
pub fn orders_in(
  ranch: Ranch,
  forecast: [Conditions],
  moves: [Move],
  at: Size,
  opening: Holdings,
) -> Orders {
  has_rained = forecast[at].has_rained
  var orders = orders_for(moves, at, has_rained)
  if buys_enough_hay(moves, at, has_rained) {
    // Until it rains she can't tell which future she's in, so she buys for the dry one.
    expected = if has_rained { copy forecast } else { outlook.forecast(ranch, :dry) }
    without_it = live_week(ranch, at, forecast[at], orders, opening)
    orders.tons_to_buy += enough_tons(ranch, expected, at, without_it)
  }

  orders
}

// A week depends on the plan only through its own orders.
spec fn is_lived_by(
  week: Week,
  ranch: Ranch,
  at: Size,
  forecast: [Conditions],
  moves: [Move],
) -> Bool {
  at < forecast.size
    and orders_in(ranch, forecast, moves, at, week.opening) returns _
    and is_lived_with(
      week,
      ranch,
      at,
      forecast[at],
      orders_in(ranch, forecast, moves, at, week.opening),
    )
}

spec fn is_lived_with(
  week: Week,
  ranch: Ranch,
  at: Int,
  conditions: Conditions,
  orders: Orders,
) -> Bool {
  live_week(ranch, at, conditions, orders, week.opening) returns _
    and week == live_week(ranch, at, conditions, orders, week.opening)
}

// Each week opens with just what the one before it closed with.
pub spec fn follows_on(weeks: [Week]) -> Bool {
  every at in 1..weeks.size { weeks[at].opening == weeks[at - 1].closing }
}
