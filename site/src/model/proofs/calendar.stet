// A season does just what the calendar says.
import ../herd { Class }
import ../outlook { Conditions }
import ../plan { Move, head_due, is_enough_hay_due, is_weaning_due, tons_due }
import ../ranch { Ranch }
import ../sale { calves_at_side }
import ../season { run }

// Each week does all that the calendar asks of it, and nothing else.
pub proof fn each_week_follows_the_calendar(
  ranch: Ranch,
  forecast: [Conditions],
  moves: [Move],
  at: Size,
  class: Class,
) {
  require at < forecast.size and run(ranch, forecast, moves) returns _

  spec week = run(ranch, forecast, moves)[at]
  spec has_rained = forecast[at].has_rained
  claim week.conditions == forecast[at]

  // Only "Buy enough hay" adds to the tons that were typed in, and all are paid for alike.
  spec tons = week.hay_bought / 2000
  claim week.hay_bought == tons * 2000 and week.hay_cents == tons * forecast[at].hay_cents_per_ton
  claim tons >= tons_due(moves, at, has_rained)
  claim tons == tons_due(moves, at, has_rained) or is_enough_hay_due(moves, at, has_rained)

  claim week.closing.is_weaned
    == (week.opening.is_weaned
      or is_weaning_due(moves, at, has_rained)
      or at >= ranch.weaning.usual_after)

  spec cows_sold = week.sold.cows + week.sold.older_cows
  spec at_side = if class is :calves {
    calves_at_side(week.opening.herd, week.opening.counted_from, week.closing.is_weaned, cows_sold)
  } else {
    0
  }

  claim week.sold.of(class)
    == min(head_due(moves, at, has_rained, class) + at_side, week.opening.herd.of(class))
}
