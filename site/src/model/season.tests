import ./future { Future }
import ./outlook { forecast }
import ./plan { Decision }
import ./small_ranch { small_ranch }

fn run_small(future: Future, moves: [Move]) -> List<Week> {
  run(small_ranch(), forecast(small_ranch(), future), moves)
}

test "with no rain and no moves, the spare grass goes, then the hay, then the reserve" {
  meals = run_small(:dry, []).map(week => week.meal)
  expect meals.map(meal => meal.grass / 2000) == [7, 7, 7, 7, 2, 0, 0, 0]
  expect meals.map(meal => meal.hay / 2000) == [0, 0, 0, 0, 2, 0, 0, 0]
  expect meals.map(meal => meal.reserve / 2000) == [0, 0, 0, 0, 3, 7, 0, 0]
  expect meals.map(meal => meal.unfed_days()) == [0, 0, 0, 0, 0, 0, 7, 7]
}

test "a second sale of the same animals gets only those that the first left" {
  weeks = run_small(:dry, [
    Move { id: 1, week: 4, decision: :sell(:yearlings, 10) },
    Move { id: 2, week: 0, decision: :sell(:yearlings, 7) },
  ])

  expect weeks.map(week => week.sold.yearlings) == [7, 0, 0, 0, 3, 0, 0, 0]
  expect weeks[7].closing.cents == 10_000_00 + 7 * 1500_00 + 3 * 1200_00
}

fn tons_bought(future: Future, moves: [Move]) -> List<Int> {
  run_small(future, moves).map(week => week.hay_bought / 2000)
}

const purchase = Move { id: 1, week: 1, decision: :buy_enough_hay, only_if_dry: false }

test "enough hay counts on rain only from the week that it falls" {
  expect tons_bought(:soon, [purchase]) == [0, 24, 0, 0, 0, 0, 0, 0]
  expect tons_bought(:soon, [Move { ..purchase, week: 2 }]).sum() == 0
}

test "enough hay doesn't count on the moves of a later week" {
  decision = each(Decision.wean, :sell(:cows, 20), :buy_hay(10), :buy_enough_hay)
  expect tons_bought(:dry, [purchase, Move { id: 2, week: 2, decision }])[1] == 24
}

test "adding a move leaves the weeks before it alone" (
  moves: List<Move>,
  added: Move,
  future: Future,
) {
  week = added.week % 8
  with_move = run_small(future, moves + [Move { ..added, week }])
  expect with_move[..week] == run_small(future, moves)[..week]
}
