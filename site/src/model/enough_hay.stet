// How many tons "Buy enough hay" buys.
import ./feed { Pounds, Stand, after_grazing, graze_spare, pounds_per_ton, spare_in }
import ./future { Future }
import ./herd { Herd }
import ./outlook { Conditions, forecast }
import ./plan { Count, Move, is_enough_hay_due, tons_due }
import ./ranch { Ranch }
import ./reserve { is_breach, protects_reserve }
import ./season { run, season_in }
import ./week { Week, appetite, grow }

// The fewest whole tons that, added to this week, carry the herd to the end of the `expected`
// season. `week` is what its other moves make of it. No later move is passed in, so moving one
// can't change this week.
pub fn enough_tons(ranch: Ranch, expected: [Conditions], first: Size, week: Week) -> Count {
  spec short =
    hay_to_finish(ranch, expected, first, week) - week.opening.forage.hay - week.hay_bought
  claim result * 2000 >= short and (result == 0 or (result - 1) * 2000 < short)

  // With enough hay the reserve is never grazed, so the grass can be followed on its own.
  var stands = copy week.opening.forage.stands, is_weaned = week.closing.is_weaned
  var hay_needed: Pounds = 0
  for at in first..expected.size {
    invariant hay_needed + hay_from(ranch, expected, at, week.closing.herd, is_weaned, stands)
      == hay_to_finish(ranch, expected, first, week)

    is_weaned = is_weaned or at >= ranch.weaning.usual_after
    need = appetite(ranch, at, week.closing.herd, is_weaned)
    stands = grow(ranch, expected[at], stands).0
    hay_needed += need - graze_spare(edit stands, need)
  }

  max(hay_needed - week.opening.forage.hay - week.hay_bought, 0).ceil_div(pounds_per_ton)
}

// The pounds of hay that this herd eats from week `at` on, if it never runs out.
spec fn hay_from(
  ranch: Ranch,
  expected: [Conditions],
  at: Size,
  herd: Herd,
  was_weaned: Bool,
  stands: List<Stand>,
) -> Int {
  claim result >= 0
  decreases expected.size - at

  if at >= expected.size { return 0 }
  is_weaned = was_weaned or at >= ranch.weaning.usual_after
  need = appetite(ranch, at, herd, is_weaned)
  grown = grow(ranch, expected[at], stands).0
  max(need - spare_in(grown), 0)
    + hay_from(ranch, expected, at + 1, herd, is_weaned, after_grazing(grown, need))
}

// The hay that's needed from this week on, if the herd stays as this week's moves leave it.
spec fn hay_to_finish(ranch: Ranch, expected: [Conditions], at: Size, week: Week) -> Int {
  hay_from(
    ranch, expected, at, week.closing.herd, week.closing.is_weaned, week.opening.forage.stands,
  )
}

// Take any `other` plan that gets to the move's week with the same holdings, keeps the same herd
// and makes no later move. In the weather that she can count on, it protects the reserve from then
// on just if it buys at least as much hay as the move's week does.
pub proof fn enough_hay_is_the_fewest_tons_that_will_do(
  ranch: Ranch,
  future: Future,
  moves: [Move],
  other: [Move],
  at: Size,
) {
  require at < ranch.weeks and season_in(ranch, future, moves) returns _

  spec week = season_in(ranch, future, moves)[at]
  spec has_rained = week.conditions.has_rained
  spec expected = if has_rained { future } else { Future.dry }

  require is_enough_hay_due(moves, at, has_rained)
  require season_in(ranch, expected, other) returns _
  require every move in other { move.week <= at }

  spec trial = season_in(ranch, expected, other)

  require trial[at].opening == week.opening and trial[at].closing.herd == week.closing.herd
  require trial[at].closing.is_weaned == week.closing.is_weaned
  require trial[at].hay_bought >= tons_due(moves, at, has_rained) * 2000

  claim protects_reserve(trial[at..]) == (trial[at].hay_bought >= week.hay_bought)

  what_the_move_buys(ranch, forecast(ranch, future), forecast(ranch, expected), moves, at)
  the_hay_lasts_or_falls_short(ranch, forecast(ranch, expected), other, at)
}

// What she relies on. If the weather is as expected and she does nothing more, the herd is fed
// without the reserve, and she hasn't paid for a ton that's still whole when the season ends.
pub proof fn enough_hay_leaves_no_hunger_and_no_waste(
  ranch: Ranch,
  future: Future,
  moves: [Move],
  at: Size,
) {
  require at < ranch.weeks and season_in(ranch, future, moves) returns _
  require every move in moves { move.week <= at }

  spec weeks = season_in(ranch, future, moves)
  spec has_rained = weeks[at].conditions.has_rained

  require is_enough_hay_due(moves, at, has_rained) and (has_rained or future is :dry)

  claim protects_reserve(weeks[at..])
  claim if weeks[at].hay_bought > tons_due(moves, at, has_rained) * 2000 {
    weeks[weeks.size - 1].closing.forage.hay < 2000
  }

  what_the_move_buys(ranch, forecast(ranch, future), forecast(ranch, future), moves, at)
  the_hay_lasts_or_falls_short(ranch, forecast(ranch, future), moves, at)
}

proof fn what_the_move_buys(
  ranch: Ranch,
  actual: [Conditions],
  expected: [Conditions],
  moves: [Move],
  at: Size,
) {
  require at < actual.size and run(ranch, actual, moves) returns _
  require is_enough_hay_due(moves, at, actual[at].has_rained)
  require if actual[at].has_rained {
    expected == actual
  } else {
    forecast(ranch, :dry) returns _ and expected == forecast(ranch, :dry)
  }

  spec week = run(ranch, actual, moves)[at]
  spec over = week.opening.forage.hay + week.hay_bought - hay_to_finish(ranch, expected, at, week)
  claim over >= 0
  claim over < 2000 or week.hay_bought == tons_due(moves, at, actual[at].has_rained) * 2000
}

proof fn the_hay_lasts_or_falls_short(
  ranch: Ranch,
  expected: [Conditions],
  moves: [Move],
  at: Size,
) {
  require at < expected.size and run(ranch, expected, moves) returns _
  require every move in moves { move.week <= at }

  spec weeks = run(ranch, expected, moves)
  spec over = weeks[at].opening.forage.hay
    + weeks[at].hay_bought
    - hay_to_finish(ranch, expected, at, weeks[at])
  claim protects_reserve(weeks[at..]) == (over >= 0)
  claim if over >= 0 { weeks[weeks.size - 1].closing.forage.hay == over }

  decreases expected.size - at

  one_week_of_hay(ranch, expected, moves, at)
  if at + 1 < expected.size {
    the_hay_lasts_or_falls_short(ranch, expected, moves, at + 1)
    a_week_with_no_moves(ranch, expected, moves, at + 1)
  }
}

proof fn one_week_of_hay(ranch: Ranch, expected: [Conditions], moves: [Move], at: Size) {
  require at < expected.size and run(ranch, expected, moves) returns _

  spec week = run(ranch, expected, moves)[at]
  spec end = week.closing
  claim if is_breach(week.meal) {
    hay_to_finish(ranch, expected, at, week) > week.opening.forage.hay + week.hay_bought
  } else {
    hay_to_finish(ranch, expected, at, week)
      == week.meal.hay
        + hay_from(ranch, expected, at + 1, end.herd, end.is_weaned, end.forage.stands)
  }

  spec grown = grow(ranch, expected[at], week.opening.forage.stands).0
  prove week.meal.grass == min(week.meal.need, spare_in(grown))
  prove week.meal.need == appetite(ranch, at, end.herd, end.is_weaned)
  prove end.is_weaned or at < ranch.weaning.usual_after
  prove if week.meal.reserve == 0 { end.forage.stands == after_grazing(grown, week.meal.need) }
}

proof fn a_week_with_no_moves(ranch: Ranch, expected: [Conditions], moves: [Move], at: Size) {
  require at < expected.size and run(ranch, expected, moves) returns _
  require every move in moves { move.week < at }

  spec week = run(ranch, expected, moves)[at]
  claim week.hay_bought == 0 and week.closing.herd == week.opening.herd
  claim week.closing.is_weaned == (week.opening.is_weaned or at >= ranch.weaning.usual_after)
}
