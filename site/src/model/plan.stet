// The moves on the calendar, and what they ask for in any one week.
import json { Json }
import ./herd { ByClass, Class, Head, by_class }
import ./ranch { Amount, Weeks }

pub type Decision = wean | sell(class: Class, head: Head) | buy_hay(tons: Amount)

// A move that's `only_if_dry` is called off if the rain has come by its week.
pub data Move { key id: Int, week: Weeks, decision: Decision, only_if_dry: Bool = true }
pub Move is Json

pub fn Move.is_made(self, week: Int, has_rained: Bool) -> Bool {
  @week == week and not (@only_if_dry and has_rained)
}

pub fn Move.head_to_sell(self, class: Class) -> Head {
  if @decision is :sell(sold, head) and sold == class { head } else { 0 }
}

pub fn Move.tons_to_buy(self) -> Amount {
  if @decision is :buy_hay(tons) { tons } else { 0 }
}

pub type Count = Int where it >= 0

// One week's moves added together, so that their order in the plan can't matter.
pub data Orders { weans: Bool, head_to_sell: ByClass<Count>, tons_to_buy: Count }

pub fn orders_for(moves: [Move], week: Int, has_rained: Bool) -> Orders {
  add_up(moves.filter(move => move.is_made(week, has_rained)))
}

fn add_up(moves: [Move]) -> Orders {
  Orders {
    weans: moves.any(move => move.decision is :wean),
    head_to_sell: by_class<Count>(class => moves.sum(move => move.head_to_sell(class))),
    tons_to_buy: moves.sum(move => move.tons_to_buy()),
  }
}
