import ./future { Future }
import ./plan { Decision }
import ./season { season_in }
import ./small_ranch { small_ranch }

test "a cow isn't said to take calves that another move sold" {
  // With 30 calves on 40 cows, one cow's share is none, and two cows' is one.
  (cows, takes_calves) = each((1, false), (2, true))
  var ranch = small_ranch()
  ranch.herd.calves.head = 30
  moves = [
    Move { id: 1, week: 0, decision: :sell(:cows, cows) },
    Move { id: 2, week: 0, decision: :sell(:calves, 5) },
    Move { id: 3, week: 0, decision: :sell(:bulls, 1) },
  ]

  weeks = season_in(ranch, :dry, moves)
  expect moves.map(move => outcome_of(move, moves, weeks))
    == [:sold(cows, takes_calves), :sold(5, false), :sold(1, false)]
}

test "a weaning counts the calves that were nursing as its week began" {
  moves = [
    Move { id: 1, week: 1, decision: :sell(:cows, 20) },
    Move { id: 2, week: 1, decision: :wean },
    Move { id: 3, week: 2, decision: :wean },
  ]

  weeks = season_in(small_ranch(), :dry, moves)
  expect moves.map(move => outcome_of(move, moves, weeks))
    == [:sold(20, false), :weaned(40), :weaned(0)]
}

// These are small, so that moves often share a week and run out of animals. Rain soon is in week 2.
type NearTheRain = Int where 1 <= it <= 2
type Lot = Int where 0 <= it <= 25
type Calves = Int where 0 <= it <= 45
type Step = sell(Class, Lot) | buy_hay(Lot) | buy_enough_hay | wean

test "the calendar's lanes add up to the cattle that were sold or weaned and the hay that was bought" (
  steps: List<(Step, NearTheRain, Bool)>,
  future: Future,
  calves: Calves,
) {
  var moves = List<Move>()
  for id, (step, week, only_if_dry) in steps {
    decision: Decision = match step {
      :sell(class, head) => :sell(class, head)
      :buy_hay(tons) => :buy_hay(tons)
      :buy_enough_hay => :buy_enough_hay
      :wean => :wean
    }

    moves.push(Move { id, week, decision, only_if_dry })
  }

  var ranch = small_ranch()
  ranch.herd.calves.head = calves
  weeks = season_in(ranch, future, moves)
  var counted = copy weeks[0].opening.herd
  for at, week in weeks {
    var unexplained = Class.all.map(class => Int(week.sold.of(class)))
    var cents = 0, weaned = 0, has_weaning = false, lanes_with_pairs = 0, cows_in_pairs = 0
    for move in moves.filter(move => move.week == at) {
      match (move.decision, outcome_of(move, moves, weeks)) {
        (:sell(class, asked), :sold(head, as_pairs)) => {
          expect head <= asked
          unexplained[Int(class)] -= head
          if as_pairs {
            lanes_with_pairs += 1
            cows_in_pairs += head
          }
        }
        (_, :weaned(count)) => {
          weaned += count
          has_weaning = true
        }
        (_, :bought(cost)) => cents += cost
        (_, :bought_enough(tons)) => cents += tons * week.conditions.hay_cents_per_ton
        else => {}
      }
    }

    expect cents == week.hay_cents

    herd = week.opening.herd
    mothers = herd.cows + herd.older_cows
    nursing = if week.opening.is_weaned { 0 } else { min(herd.calves, mothers) }
    expect weaned == if has_weaning { nursing } else { 0 }

    // No lane counts the calves that left with their cows, and each "+calves" means at least one.
    cows_sold = week.sold.cows + week.sold.older_cows
    at_side = if week.closing.is_weaned or cows_sold == 0 {
      0
    } else {
      at_start = counted.cows + counted.older_cows
      min(counted.calves, at_start) * (at_start - mothers + cows_sold) / at_start
        - (counted.calves - herd.calves)
    }

    expect unexplained == Class.all.map(class => if class is :calves { at_side } else { 0 })
    expect lanes_with_pairs <= at_side <= cows_in_pairs
    if week.sold.calves > at_side { counted = week.closing.herd }
  }
}
