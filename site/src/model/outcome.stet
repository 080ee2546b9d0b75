// What became of one move in one future.
import ./feed { pounds_per_ton }
import ./herd { Class }
import ./plan { Count, Move, Orders, buys_enough_hay, orders_for }
import ./sale { calves_at_side, nursing_calves }
import ./week { Week }

pub type Outcome =
  | after_the_season
  | called_off
  | weaned(calves: Int)
  | sold(head: Int, as_pairs: Bool)
  | bought(cents: Int)
  | bought_enough(tons: Int)

pub fn outcome_of(move: Move, moves: [Move], weeks: [Week]) -> Outcome {
  week = weeks.get(move.week) else return :after_the_season
  has_rained = week.conditions.has_rained
  if not move.is_made(move.week, has_rained) { return :called_off }

  // If several moves want the same animals in one week, they go to the first in the plan. So a move
  // gets the credit for what it adds to those before it.
  at = moves.find_where(other => other.id == move.id) else panic("the move is in the plan")
  before = orders_for(moves[..at], move.week, has_rained)
  after = orders_for(moves[..at + 1], move.week, has_rained)
  match move.decision {
    :wean if before.weans => :weaned(0)
    :wean => :weaned(nursing_calves(week.opening.herd, week.opening.is_weaned))
    :buy_hay(tons) => :bought(tons * week.conditions.hay_cents_per_ton)
    :buy_enough_hay if buys_enough_hay(moves[..at], move.week, has_rained) => :bought_enough(0)
    :buy_enough_hay => :bought_enough(
      week.hay_bought / pounds_per_ton - orders_for(moves, move.week, has_rained).tons_to_buy
    )
    :sell(class, _) => :sold(
      head_sold(after, class, week) - head_sold(before, class, week),
      pairs_sold(after, week) > pairs_sold(before, week),
    )
  }
}

// The head that these orders get from the week's sales, apart from calves that leave with a cow.
fn head_sold(orders: Orders, class: Class, week: Week) -> Count {
  at_side = if class is :calves {
    calves_with(week.sold.cows + week.sold.older_cows, week)
  } else {
    0
  }

  min(orders.head_to_sell.of(class), week.sold.of(class) - at_side)
}

fn pairs_sold(orders: Orders, week: Week) -> Count {
  calves_with(head_sold(orders, :cows, week) + head_sold(orders, :older_cows, week), week)
}

fn calves_with(cows: Count, week: Week) -> Count {
  calves_at_side(week.opening.herd, week.opening.counted_from, week.closing.is_weaned, cows)
}
