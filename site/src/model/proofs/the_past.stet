// A week isn't changed by what comes after it, whether that's a move, the rain or the winter.
import ../future { Future }
import ../outlook { Conditions }
import ../plan { Move }
import ../ranch { Ranch }
import ../season { run, season_in }

// The two plans differ only in moves that are at `week` or later in both.
pub spec fn differ_only_from(week: Int, plan: [Move], other: [Move]) -> Bool {
  plan.size == other.size and every i in 0..plan.size {
    plan[i] == other[i] or (plan[i].week >= week and other[i].week >= week)
  }
}

pub proof fn moving_a_decision_keeps_the_past(
  ranch: Ranch,
  forecast: [Conditions],
  plan: [Move],
  other: [Move],
  week: Size,
) {
  require week <= forecast.size and differ_only_from(week, plan, other)
  require run(ranch, forecast, plan) returns _
  require run(ranch, forecast, other) returns _
  claim every at in 0..week {
    run(ranch, forecast, plan)[at] == run(ranch, forecast, other)[at]
  }

  // By induction, the last of these weeks opens alike in both plans. It has the same orders too, so
  // it ends alike.
  if week > 0 {
    moving_a_decision_keeps_the_past(ranch, forecast, plan, other, week - 1)
    (last, has_rained) = (week - 1, forecast[week - 1].has_rained)
    same_moves_are_made(plan, other, last, has_rained)
  }
}

proof fn same_moves_are_made(plan: [Move], other: [Move], week: Size, has_rained: Bool) {
  require differ_only_from(week + 1, plan, other)
  claim plan.filter(move => move.is_made(week, has_rained))
    == other.filter(move => move.is_made(week, has_rained))

  if plan.size > 0 {
    same_moves_are_made(plan[..plan.size - 1], other[..plan.size - 1], week, has_rained)
  }
}

// No move, not even one that looks ahead, is helped by rain that hasn't come.
pub proof fn a_season_is_the_dry_one_until_it_rains(
  ranch: Ranch,
  future: Future,
  moves: [Move],
  at: Size,
) {
  require at < ranch.weeks
  require season_in(ranch, future, moves) returns _ and season_in(ranch, :dry, moves) returns _
  require not season_in(ranch, future, moves)[at].conditions.has_rained
  claim season_in(ranch, future, moves)[at] == season_in(ranch, :dry, moves)[at]

  outlook.the_futures_are_alike_until_it_rains(ranch, future, at)
  if at > 0 {
    a_season_is_the_dry_one_until_it_rains(ranch, future, moves, at - 1)
  }
}

// Two ranches that differ only in their winters have the same season.
pub proof fn no_winter_field_changes_the_season(
  ranch: Ranch,
  other: Ranch,
  future: Future,
  moves: [Move],
  at: Size,
) {
  require identical(other, Ranch { ..ranch, winter: other.winter }) and at < ranch.weeks
  require season_in(ranch, future, moves) returns _ and season_in(other, future, moves) returns _
  claim season_in(other, future, moves)[at] == season_in(ranch, future, moves)[at]

  if at > 0 {
    no_winter_field_changes_the_season(ranch, other, future, moves, at - 1)
  }
}
