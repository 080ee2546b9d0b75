// The moves on the calendar, and what they ask for in any one week.
import json { Json }
import ./herd { ByClass, Class, Head, by_class }
import ./ranch { Amount, Weeks }

pub type Decision = wean | sell(class: Class, head: Head) | buy_hay(tons: Amount) | buy_enough_hay

// A move that's `only_if_dry` is called off if the rain has come by its week.
pub data Move { key id: Int, week: Weeks, decision: Decision, only_if_dry: Bool = true }
pub Move is Json

pub fn Move.is_made(self, week: Int, has_rained: Bool) -> Bool {
  @week == week and not (@only_if_dry and has_rained)
}

pub fn Move.head_to_sell(self, class: Class) -> Head {
  if @decision is :sell(sold, head) and sold == class { head } else { 0 }
}

pub fn Move.tons_to_buy(self) -> Amount {
  if @decision is :buy_hay(tons) { tons } else { 0 }
}

// Takes just what an edit changed, since the rest may have been changed elsewhere meanwhile.
pub fn Move.apply_edit(edit self, before: Move, after: Move) {
  claim @id == old @id
  claim @week == if after.week == before.week { old @week } else { after.week }
  claim @only_if_dry
    == if after.only_if_dry == before.only_if_dry { old @only_if_dry } else { after.only_if_dry }

  // A sale's form has two more fields. How much hay to buy is one choice, whether ticked or typed.
  claim match (old @decision, before.decision, after.decision) {
    (:sell(class, head), :sell(class_before, head_before), :sell(class_after, head_after)) =>
      @decision is :sell(saved_class, saved_head)
        and saved_class == (if class_after == class_before { class } else { class_after })
        and saved_head == (if head_after == head_before { head } else { head_after })
    else => @decision
      == if after.decision == before.decision { old @decision } else { after.decision }
  }

  if after.week != before.week { @week = after.week }
  if after.only_if_dry != before.only_if_dry { @only_if_dry = after.only_if_dry }
  if edit @decision is :sell(class, head)
      and before.decision is :sell(class_before, head_before)
      and after.decision is :sell(class_after, head_after) {
    if class_after != class_before { class = class_after }
    if head_after != head_before { head = head_after }
  } else if after.decision != before.decision {
    @decision = after.decision
  }
}

pub type Count = Int where it >= 0

// One week's moves added together, so that their order in the plan can't matter.
pub data Orders { weans: Bool, head_to_sell: ByClass<Count>, tons_to_buy: Count }

// What the calendar asks of one week. These use none of the methods above, so that a slip in one of
// those can't change the claims along with the code.
pub spec fn is_due(move: Move, week: Int, has_rained: Bool) -> Bool {
  move.week == week and if has_rained { not move.only_if_dry }
}

pub spec fn is_weaning_due(moves: [Move], week: Int, has_rained: Bool) -> Bool {
  any move in moves { is_due(move, week, has_rained) and move.decision is :wean }
}

pub spec fn head_due(moves: [Move], week: Int, has_rained: Bool, class: Class) -> Int {
  moves.sum(move => match move.decision {
    :sell(sold, head) if sold == class and is_due(move, week, has_rained) => head
    else => 0
  })
}

pub spec fn tons_due(moves: [Move], week: Int, has_rained: Bool) -> Int {
  moves.sum(move => match move.decision {
    :buy_hay(tons) if is_due(move, week, has_rained) => tons
    else => 0
  })
}

pub spec fn is_enough_hay_due(moves: [Move], week: Int, has_rained: Bool) -> Bool {
  any move in moves {
    is_due(move, week, has_rained) and move.decision is :buy_enough_hay
  }
}

pub fn buys_enough_hay(moves: [Move], week: Int, has_rained: Bool) -> Bool {
  claim result == is_enough_hay_due(moves, week, has_rained)

  moves.any(move => move.decision is :buy_enough_hay and move.is_made(week, has_rained))
}

// These have just the tons that were typed in. The season adds those of "Buy enough hay".
pub fn orders_for(moves: [Move], week: Int, has_rained: Bool) -> Orders {
  claim result.weans == is_weaning_due(moves, week, has_rained)
  claim every class: Class {
    result.head_to_sell.of(class) == head_due(moves, week, has_rained, class)
  }

  claim result.tons_to_buy == tons_due(moves, week, has_rained)

  prove every class: Class {
    moves.filter(move => move.is_made(week, has_rained)).sum(move => move.head_to_sell(class))
      == head_due(moves, week, has_rained, class)
  } by {
    what_is_made_is_due(moves, week, has_rained, class)
  }

  proof what_is_made_is_due(moves, week, has_rained, :cows)
  add_up(moves.filter(move => move.is_made(week, has_rained)))
}

fn add_up(moves: [Move]) -> Orders {
  Orders {
    weans: moves.any(move => move.decision is :wean),
    head_to_sell: by_class<Count>(class => moves.sum(move => move.head_to_sell(class))),
    tons_to_buy: moves.sum(move => move.tons_to_buy()),
  }
}

proof fn what_is_made_is_due(moves: [Move], week: Int, has_rained: Bool, class: Class) {
  spec made = moves.filter(move => move.is_made(week, has_rained))
  claim made.sum(move => move.head_to_sell(class)) == head_due(moves, week, has_rained, class)
  claim made.sum(move => move.tons_to_buy()) == tons_due(moves, week, has_rained)

  if moves.size > 0 {
    what_is_made_is_due(moves[..moves.size - 1], week, has_rained, class)
  }
}
