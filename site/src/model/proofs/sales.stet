// Over a whole season, each animal is sold once and paid for once, and cows take their share of the
// calves.
import ../herd { Class }
import ../outlook { Conditions }
import ../plan { Move, head_due }
import ../ranch { Ranch }
import ../sale { is_counted_from }
import ../season { follows_on, run }
import ../week { Week }

pub proof fn each_animal_is_sold_once_or_kept(weeks: [Week], class: Class) {
  require weeks.size > 0 and follows_on(weeks)
  claim weeks[0].opening.herd.of(class)
    == weeks.sum(week => week.sold.of(class)) + weeks[weeks.size - 1].closing.herd.of(class)

  if weeks.size > 1 {
    each_animal_is_sold_once_or_kept(weeks[..weeks.size - 1], class)
  }
}

pub proof fn each_sale_is_paid_once(weeks: [Week]) {
  require weeks.size > 0 and follows_on(weeks)
  claim weeks[weeks.size - 1].closing.cents
    == weeks[0].opening.cents
      + weeks.sum(week => week.sale_cents)
      - weeks.sum(week => week.hay_cents)
      - weeks.sum(week => week.upkeep_cents)

  if weeks.size > 1 { each_sale_is_paid_once(weeks[..weeks.size - 1]) }
}

// The calves that have left by the end of week `last` depend on how many cows have, and not on how
// their sales were split up. They're counted from the start, or from the latest sale of calves.
pub proof fn cows_take_their_share_however_they_are_sold(
  ranch: Ranch,
  forecast: [Conditions],
  moves: [Move],
  first: Size,
  last: Size,
) {
  require first <= last < forecast.size and run(ranch, forecast, moves) returns _
  require first == 0 or head_due(moves, first - 1, forecast[first - 1].has_rained, :calves) > 0
  require every at in first..=last { head_due(moves, at, forecast[at].has_rained, :calves) == 0 }
  require not run(ranch, forecast, moves)[last].closing.is_weaned

  spec weeks = run(ranch, forecast, moves)
  claim weeks[last].closing.counted_from == weeks[first].opening.herd
  claim is_counted_from(weeks[last].closing.herd, weeks[first].opening.herd)

  if last > first {
    cows_take_their_share_however_they_are_sold(ranch, forecast, moves, first, last - 1)
  }
}
