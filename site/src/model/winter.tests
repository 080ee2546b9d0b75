import ./future { Future }
import ./plan { Move }
import ./ranch { Wintering }
import ./season { season_in }
import ./small_ranch { small_ranch_with_winter }

fn winter_of(ranch: Ranch, future: Future, moves: List<Move> = []) -> Winter {
  winter_after(ranch, season_in(ranch, future, moves))
}

test "the herd grazes its share of the spare grass, and then eats the stack and what's bought" {
  winter = winter_of(small_ranch_with_winter(100), :soon)
  expect winter.meals.map(meal => meal.grass) == [8680, 8320, 0, 0]
  expect winter.meals.map(meal => meal.hay) == [0, 360, 8680, 8680]
  expect (winter.head, winter.tons_bought, winter.hay_cents) == (41, 7, 1400_00)
  expect (winter.hay_left, winter.spare_left) == (280, 51_000)
}

test "once there's no more hay to be had, the herd goes unfed and the reserve stays" {
  winter = winter_of(small_ranch_with_winter(2), :soon)
  expect winter.meals.map(meal => meal.short) == [0, 0, 1040, 8680]
  expect winter.meals.map(meal => meal.unfed_days()) == [0, 0, 1, 7]
  expect (winter.tons_bought, winter.hay_left, winter.spare_left) == (2, 0, 51_000)
}

test "a need of whole tons buys just those, at the last week's price" {
  // Without the bull, five weeks take 42,000 lb. Hay has reached $340.
  var ranch = small_ranch_with_winter(100)
  (ranch.herd.bulls.head, ranch.winter.weeks) = (0, 5)
  winter = winter_of(ranch, :dry)
  expect (winter.tons_bought, winter.hay_cents, winter.hay_left) == (21, 7140_00, 0)
}

test "hay from a move doesn't count against the limit, and a move in winter does nothing" {
  // The last week eats 7 of the 15 tons.
  moves: List<Move> = [
    Move { id: 1, week: 7, decision: :buy_hay(15) },
    Move { id: 2, week: 8, decision: :buy_hay(50) },
    Move { id: 3, week: 9, decision: :sell(:cows, 20) },
  ]

  winter = winter_of(small_ranch_with_winter(10), :dry, moves: moves)
  expect (winter.head, winter.tons_bought, winter.hay_left) == (41, 10, 1280)
}

test "an animal that's growing eats what it did in the last week, all winter" {
  // The bull is then 2,490 lb, and eats 348.
  var ranch = small_ranch_with_winter(100)
  ranch.herd.bulls.daily_gain = 10
  expect winter_of(ranch, :dry).meals.map(meal => meal.need) == [8748; 4]
}

test "no winter field changes a week of the season" (
  ranch: Ranch,
  winter: Wintering,
  future: Future,
  moves: List<Move>,
) {
  expect season_in(Ranch { ..ranch, winter }, future, moves) == season_in(ranch, future, moves)
}
