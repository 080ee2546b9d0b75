// What became of one move in one future.
import ./herd { Class }
import ./plan { Move }
import ./sale { calves_at_side, nursing_calves }
import ./week { Week }

pub type Outcome =
  | after_the_season
  | called_off
  | weaned(calves: Int)
  | sold(head: Int, as_pairs: Bool)
  | bought(cents: Int)

pub fn outcome_of(move: Move, moves: [Move], weeks: [Week]) -> Outcome {
  week = weeks.get(move.week) else return :after_the_season
  if not move.is_made(move.week, week.conditions.has_rained) { return :called_off }
  match move.decision {
    :wean => :weaned(nursing_calves(week.opening.herd, week.opening.is_weaned))
    :buy_hay(tons) => :bought(tons * week.conditions.hay_cents_per_ton)
    :sell(class, _) => {
      head = share_of_sale(move, class, moves, week)
      cows_sold = week.sold.cows + week.sold.older_cows
      has_calves = calves_at_side(week.opening.herd, week.closing.is_weaned, cows_sold) > 0
      :sold(head, head > 0 and has_calves and class is :cows | :older_cows)
    }
  }
}

// If several moves sell one class in one week, the animals go to those that are first in the plan.
fn share_of_sale(move: Move, class: Class, moves: [Move], week: Week) -> Int {
  var left: Int = week.sold.of(class)
  for other in moves {
    if other.id == move.id { break }
    if other.is_made(move.week, week.conditions.has_rained) { left -= other.head_to_sell(class) }
  }

  left.clamp(0, move.head_to_sell(class))
}
