import ./future { Future }
import ./outcome { outcome_of }
import ./outlook { forecast }
import ./plain_model { random_ranch_and_plan }
import ./plan { Decision, Move, orders_for }
import ./ranch { Weeks }
import ./season { season_in }
import ./small_ranch { small_ranch, small_ranch_with_winter }
import ./week { live_week, opening_holdings }

// The tons that are needed in the first week, after these decisions.
fn tons_after(decisions: [Decision], ranch: Ranch = small_ranch(), future: Future = :dry) -> Int {
  orders = orders_for(decisions.map(decision => Move { id: 1, week: 0, decision }), 0, false)
  expected = forecast(ranch, future)
  enough_tons(ranch, expected, 0, live_week(ranch, 0, expected[0], orders, opening_holdings(ranch)))
}

test "the herd needs 56 tons until the season ends, and has 30 of spare grass and 2 of hay" {
  expect tons_after([]) == 24
  expect tons_after([], ranch: small_ranch_with_winter(0)) == 24
}

test "the week's other moves count" {
  expect tons_after([:buy_hay(10)]) == 14
  expect tons_after([:buy_hay(each(24, 25))]) == 0

  // These save 11.2 tons and 5.6, and part of a ton is bought as a whole one.
  expect tons_after([:wean]) == 13
  expect tons_after([:sell(:yearlings, 10)]) == 19
}

test "the usual weaning counts, from its own week on" {
  var ranch = small_ranch()
  ranch.weaning.usual_after = 3
  expect tons_after([], ranch: ranch) == 24 - 7
}

test "the animals' gain counts" {
  var ranch = small_ranch()
  ranch.herd.yearlings.daily_gain = 25

  // Each of the ten eats 49 lb more than it did the week before, which comes to 6.86 tons.
  expect tons_after([], ranch: ranch) == 24 + 7
}

test "grass that grows later can't feed the herd sooner" {
  // Rain late grows 30 tons, but the herd has eaten 35 before it comes.
  expect tons_after([], future: :late) == 3
}

test "typing in the tons that the lanes give changes nothing" (
  seed: u64,
  future: Future,
  purchases: List<(Weeks, Bool)>,
) {
  (ranch, others) = random_ranch_and_plan(seed)
  var moves = others
  for (week, only_if_dry) in purchases {
    moves.push(Move { id: moves.size, week, decision: :buy_enough_hay, only_if_dry })
  }

  weeks = season_in(ranch, future, moves)
  typed = moves.map(move => match outcome_of(move, moves, weeks) {
    :bought_enough(tons) => Move { ..move, decision: :buy_hay(tons) }
    else => move
  })

  expect season_in(ranch, future, typed) == weeks
}

test "no later move makes enough hay run out" (seed: u64, drawn: Weeks) {
  (ranch, others) = random_ranch_and_plan(seed)
  week = drawn % ranch.weeks
  weeks = season_in(ranch, :dry, others + [Move { id: -1, week, decision: :buy_enough_hay }])
  expect weeks[week..].all(it => it.meal.reserve + it.meal.short == 0)
}
