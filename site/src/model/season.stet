// Runs a plan through one future, a week at a time.
import ./enough_hay { enough_tons }
import ./future { Future }
import ./herd { Class }
import ./outlook { Conditions }
import ./plan {
  Move, Orders, buys_enough_hay, head_due, is_due, is_enough_hay_due, is_weaning_due, orders_for,
  tons_due,
}
import ./ranch { Amount, Ranch }
import ./sale { calves_at_side, is_counted_from }
import ./week { Holdings, Week, live_week, opening_holdings }

// The season that the page shows for a plan.
pub fn season_in(ranch: Ranch, future: Future, moves: [Move]) -> List<Week> {
  claim result.size == ranch.weeks

  run(ranch, outlook.forecast(ranch, future), moves)
}

pub fn run(ranch: Ranch, forecast: [Conditions], moves: [Move]) -> List<Week> {
  claim result.size == forecast.size
  claim follows_on(result)
  claim if result.size > 0 { result[0].opening == opening_holdings(ranch) }
  claim every at in 0..result.size { is_lived_by(result[at], ranch, at, forecast, moves) }

  var weeks = List<Week>(), holdings = opening_holdings(ranch)
  for at, conditions in forecast {
    invariant weeks.size == at and follows_on(weeks)
    invariant if at == 0 {
      holdings == opening_holdings(ranch)
    } else {
      holdings == weeks[at - 1].closing and weeks[0].opening == opening_holdings(ranch)
    }

    orders = orders_in(ranch, forecast, moves, at, holdings)
    week = live_week(ranch, at, conditions, orders, holdings)
    holdings = week.closing
    weeks.push(week)
  }

  weeks
}

// All that a week is to do. "Buy enough hay" comes after its other moves.
pub fn orders_in(
  ranch: Ranch,
  forecast: [Conditions],
  moves: [Move],
  at: Size,
  opening: Holdings,
) -> Orders {
  has_rained = forecast[at].has_rained
  var orders = orders_for(moves, at, has_rained)
  if buys_enough_hay(moves, at, has_rained) {
    // Until it rains she can't tell which future she's in, so she buys for the dry one.
    expected = if has_rained { copy forecast } else { outlook.forecast(ranch, :dry) }
    without_it = live_week(ranch, at, forecast[at], orders, opening)
    orders.tons_to_buy += enough_tons(ranch, expected, at, without_it)
  }

  orders
}

// A week depends on the plan only through its own orders.
spec fn is_lived_by(
  week: Week,
  ranch: Ranch,
  at: Size,
  forecast: [Conditions],
  moves: [Move],
) -> Bool {
  at < forecast.size
    and orders_in(ranch, forecast, moves, at, week.opening) returns _
    and is_lived_with(
      week,
      ranch,
      at,
      forecast[at],
      orders_in(ranch, forecast, moves, at, week.opening),
    )
}

spec fn is_lived_with(
  week: Week,
  ranch: Ranch,
  at: Int,
  conditions: Conditions,
  orders: Orders,
) -> Bool {
  live_week(ranch, at, conditions, orders, week.opening) returns _
    and week == live_week(ranch, at, conditions, orders, week.opening)
}

// Each week opens with just what the one before it closed with.
pub spec fn follows_on(weeks: [Week]) -> Bool {
  every at in 1..weeks.size { weeks[at].opening == weeks[at - 1].closing }
}

// Each week does all that the calendar asks of it, and nothing else.
pub proof fn each_week_follows_the_calendar(
  ranch: Ranch,
  forecast: [Conditions],
  moves: [Move],
  at: Size,
  class: Class,
) {
  require at < forecast.size and run(ranch, forecast, moves) returns _

  spec week = run(ranch, forecast, moves)[at]
  spec has_rained = forecast[at].has_rained
  claim week.conditions == forecast[at]

  // Only "Buy enough hay" adds to the tons that were typed in, and all are paid for alike.
  spec tons = week.hay_bought / 2000
  claim week.hay_bought == tons * 2000 and week.hay_cents == tons * forecast[at].hay_cents_per_ton
  claim tons >= tons_due(moves, at, has_rained)
  claim tons == tons_due(moves, at, has_rained) or is_enough_hay_due(moves, at, has_rained)

  claim week.closing.is_weaned
    == (week.opening.is_weaned
      or is_weaning_due(moves, at, has_rained)
      or at >= ranch.weaning.usual_after)

  spec cows_sold = week.sold.cows + week.sold.older_cows
  spec at_side = if class is :calves {
    calves_at_side(week.opening.herd, week.opening.counted_from, week.closing.is_weaned, cows_sold)
  } else {
    0
  }

  claim week.sold.of(class)
    == min(head_due(moves, at, has_rained, class) + at_side, week.opening.herd.of(class))
}

// The calves that have left by the end of week `last` depend on how many cows have, and not on how
// their sales were split up. They're counted from the start, or from the latest sale of calves.
pub proof fn cows_take_their_share_however_they_are_sold(
  ranch: Ranch,
  forecast: [Conditions],
  moves: [Move],
  first: Size,
  last: Size,
) {
  require first <= last < forecast.size and run(ranch, forecast, moves) returns _
  require first == 0 or head_due(moves, first - 1, forecast[first - 1].has_rained, :calves) > 0
  require every at in first..=last { head_due(moves, at, forecast[at].has_rained, :calves) == 0 }
  require not run(ranch, forecast, moves)[last].closing.is_weaned

  spec weeks = run(ranch, forecast, moves)
  claim weeks[last].closing.counted_from == weeks[first].opening.herd
  claim is_counted_from(weeks[last].closing.herd, weeks[first].opening.herd)

  if last > first {
    cows_take_their_share_however_they_are_sold(ranch, forecast, moves, first, last - 1)
  }
}

pub proof fn each_animal_is_sold_once_or_kept(weeks: [Week], class: Class) {
  require weeks.size > 0 and follows_on(weeks)
  claim weeks[0].opening.herd.of(class)
    == weeks.sum(week => week.sold.of(class)) + weeks[weeks.size - 1].closing.herd.of(class)

  if weeks.size > 1 {
    each_animal_is_sold_once_or_kept(weeks[..weeks.size - 1], class)
  }
}

pub proof fn each_sale_is_paid_once(weeks: [Week]) {
  require weeks.size > 0 and follows_on(weeks)
  claim weeks[weeks.size - 1].closing.cents
    == weeks[0].opening.cents
      + weeks.sum(week => week.sale_cents)
      - weeks.sum(week => week.hay_cents)
      - weeks.sum(week => week.upkeep_cents)

  if weeks.size > 1 { each_sale_is_paid_once(weeks[..weeks.size - 1]) }
}

// Two ranches that differ only in their winters have the same season.
pub proof fn no_winter_field_changes_the_season(
  ranch: Ranch,
  other: Ranch,
  future: Future,
  moves: [Move],
  at: Size,
) {
  require identical(other, Ranch { ..ranch, winter: other.winter }) and at < ranch.weeks
  require season_in(ranch, future, moves) returns _ and season_in(other, future, moves) returns _
  claim season_in(other, future, moves)[at] == season_in(ranch, future, moves)[at]

  if at > 0 {
    no_winter_field_changes_the_season(ranch, other, future, moves, at - 1)
  }
}

// No move, not even one that looks ahead, is helped by rain that hasn't come.
pub proof fn a_season_is_the_dry_one_until_it_rains(
  ranch: Ranch,
  future: Future,
  moves: [Move],
  at: Size,
) {
  require at < ranch.weeks
  require season_in(ranch, future, moves) returns _ and season_in(ranch, :dry, moves) returns _
  require not season_in(ranch, future, moves)[at].conditions.has_rained
  claim season_in(ranch, future, moves)[at] == season_in(ranch, :dry, moves)[at]

  outlook.the_futures_are_alike_until_it_rains(ranch, future, at)
  if at > 0 {
    a_season_is_the_dry_one_until_it_rains(ranch, future, moves, at - 1)
  }
}

// The two plans differ only in moves that are at `week` or later in both.
pub spec fn differ_only_from(week: Int, plan: [Move], other: [Move]) -> Bool {
  plan.size == other.size and every i in 0..plan.size {
    plan[i] == other[i] or (plan[i].week >= week and other[i].week >= week)
  }
}

pub proof fn moving_a_decision_keeps_the_past(
  ranch: Ranch,
  forecast: [Conditions],
  plan: [Move],
  other: [Move],
  week: Size,
) {
  require week <= forecast.size and differ_only_from(week, plan, other)
  require run(ranch, forecast, plan) returns _
  require run(ranch, forecast, other) returns _
  claim every at in 0..week {
    run(ranch, forecast, plan)[at] == run(ranch, forecast, other)[at]
  }

  // By induction, the last of these weeks opens alike in both plans. It has the same orders too, so
  // it ends alike.
  if week > 0 {
    moving_a_decision_keeps_the_past(ranch, forecast, plan, other, week - 1)
    (last, has_rained) = (week - 1, forecast[week - 1].has_rained)
    same_moves_are_made(plan, other, last, has_rained)
  }
}

proof fn same_moves_are_made(plan: [Move], other: [Move], week: Size, has_rained: Bool) {
  require differ_only_from(week + 1, plan, other)
  claim plan.filter(move => move.is_made(week, has_rained))
    == other.filter(move => move.is_made(week, has_rained))

  if plan.size > 0 {
    same_moves_are_made(plan[..plan.size - 1], other[..plan.size - 1], week, has_rained)
  }
}
