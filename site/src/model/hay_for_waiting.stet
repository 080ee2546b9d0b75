// How much more hay waiting takes than the calendar shows, for the sentence under the headline. It
// can take more because "Buy enough hay" is worked out afresh for each week that's tried.
import ./future { Future, by_future, driest_with_most }
import ./outcome { outcome_of }
import ./plan { Move }
import ./ranch { Ranch, Weeks }
import ./season { season_in }
import ./waiting { Subject, rescheduled }

// The tons that it buys in one future, as planned and after waiting.
pub data ExtraHay { future: Future, planned: Int, waiting: Int }

// The future that buys the most extra tons once the decision is moved to this week. Where they tie,
// it's the driest, and if none buys more, it's none.
pub fn extra_hay(ranch: Ranch, moves: [Move], subject: Subject, week: Weeks) -> ExtraHay? {
  spec moved = rescheduled(moves, subject, week)
  claim (result is none) == every future: Future {
    tons_in_lanes(ranch, future, moved) <= tons_in_lanes(ranch, future, moves)
  }

  claim if result is some(extra) {
    extra.planned == tons_in_lanes(ranch, extra.future, moves)
      and extra.waiting == tons_in_lanes(ranch, extra.future, moved)
  }

  claim if result is some(extra) {
    every other: Future {
      increase = tons_in_lanes(ranch, other, moved) - tons_in_lanes(ranch, other, moves)
      increase <= extra.waiting - extra.planned
        and if Int(other) > Int(extra.future) { increase < extra.waiting - extra.planned }
    }
  }

  plan = rescheduled(moves, subject, week)
  planned = by_future(future => tons_in_lanes(ranch, future, moves))
  waiting = by_future(future => tons_in_lanes(ranch, future, plan))
  worst = driest_with_most(by_future(future => waiting.of(future) - planned.of(future)))
  if waiting.of(worst) <= planned.of(worst) { return none }
  ExtraHay { future: worst, planned: planned.of(worst), waiting: waiting.of(worst) }
}

// What the lanes of "Buy enough hay" show for one future, added together.
fn tons_in_lanes(ranch: Ranch, future: Future, moves: [Move]) -> Int {
  weeks = season_in(ranch, future, moves)
  moves.sum(move => if outcome_of(move, moves, weeks) is :bought_enough(tons) { tons } else { 0 })
}
