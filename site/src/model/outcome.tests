import ./future { Future }
import ./plan { Decision }
import ./season { season_in }
import ./small_ranch { small_ranch }

test "a cow isn't said to take calves that another move sold" {
  // With 30 calves on 40 cows, one cow's share is none, and two cows' is one.
  (cows, takes_calves) = each((1, false), (2, true))
  var ranch = small_ranch()
  ranch.herd.calves.head = 30
  moves = [
    Move { id: 1, week: 0, decision: :sell(:cows, cows) },
    Move { id: 2, week: 0, decision: :sell(:calves, 5) },
    Move { id: 3, week: 0, decision: :sell(:bulls, 1) },
  ]

  weeks = season_in(ranch, :dry, moves)
  expect moves.map(move => outcome_of(move, moves, weeks))
    == [:sold(cows, takes_calves), :sold(5, false), :sold(1, false)]
}

test "a weaning counts the calves that were nursing as its week began" {
  moves = [
    Move { id: 1, week: 1, decision: :sell(:cows, 20) },
    Move { id: 2, week: 1, decision: :wean },
    Move { id: 3, week: 2, decision: :wean },
  ]

  weeks = season_in(small_ranch(), :dry, moves)
  expect moves.map(move => outcome_of(move, moves, weeks))
    == [:sold(20, false), :weaned(40), :weaned(0)]
}

// These are small, so that moves often share a week and run out of animals. Rain soon is in week 2.
type NearTheRain = Int where 1 <= it <= 2
type Lot = Int where 0 <= it <= 25
type Step = sell(Class, Lot) | buy_hay(Lot) | wean

test "the calendar's lanes add up to the head that were sold and the hay that was bought" (
  steps: List<(Step, NearTheRain, Bool)>,
  future: Future,
) {
  var moves = List<Move>()
  for id, (step, week, only_if_dry) in steps {
    decision: Decision = match step {
      :sell(class, head) => :sell(class, head)
      :buy_hay(tons) => :buy_hay(tons)
      :wean => :wean
    }

    moves.push(Move { id, week, decision, only_if_dry })
  }

  weeks = season_in(small_ranch(), future, moves)
  for at, week in weeks {
    var unexplained = Class.all.map(class => Int(week.sold.of(class))), cents = 0, has_pairs = false
    for move in moves.filter(move => move.week == at) {
      match (move.decision, outcome_of(move, moves, weeks)) {
        (:sell(class, asked), :sold(head, as_pairs)) => {
          expect head <= asked
          unexplained[Int(class)] -= head
          has_pairs = has_pairs or as_pairs
        }
        (_, :bought(cost)) => cents += cost
        else => {}
      }
    }

    expect cents == week.hay_cents
    for class in Class.all {
      left = unexplained[Int(class)]
      expect left == 0 or (left > 0 and class is :calves and has_pairs)
    }
  }
}
