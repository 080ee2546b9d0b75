import ./future { Future }
import ./outlook { forecast }
import ./small_ranch { small_ranch }

fn run_small(future: Future, moves: [Move]) -> List<Week> {
  run(small_ranch(), forecast(small_ranch(), future), moves)
}

test "with no rain and no moves, the spare grass goes, then the hay, then the reserve" {
  meals = run_small(:dry, []).map(week => week.meal)
  expect meals.map(meal => meal.grass / 2000) == [7, 7, 7, 7, 2, 0, 0, 0]
  expect meals.map(meal => meal.hay / 2000) == [0, 0, 0, 0, 2, 0, 0, 0]
  expect meals.map(meal => meal.reserve / 2000) == [0, 0, 0, 0, 3, 7, 0, 0]
  expect meals.map(meal => meal.unfed_days()) == [0, 0, 0, 0, 0, 0, 7, 7]
}

test "a second sale of the same animals gets only those that the first left" {
  weeks = run_small(:dry, [
    Move { id: 1, week: 4, decision: :sell(:yearlings, 10) },
    Move { id: 2, week: 0, decision: :sell(:yearlings, 7) },
  ])

  expect weeks.map(week => week.sold.yearlings) == [7, 0, 0, 0, 3, 0, 0, 0]
  expect weeks[7].closing.cents == 10_000_00 + 7 * 1500_00 + 3 * 1200_00
}

test "adding a move leaves the weeks before it alone" (
  moves: List<Move>,
  added: Move,
  future: Future,
) {
  week = added.week % 8
  with_move = run_small(future, moves + [Move { ..added, week }])
  expect with_move[..week] == run_small(future, moves)[..week]
}
