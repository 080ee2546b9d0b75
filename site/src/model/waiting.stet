// What waiting is worth. The whole plan is run again with one decision in each week of the season.
import ./future { ByFuture, Future, by_future }
import ./outlook { Conditions, forecast }
import ./plan { Move }
import ./proofs/the_past { differ_only_from, moving_a_decision_keeps_the_past }
import ./ranch { Ranch, Weeks }
import ./reserve { first_breach, protects_reserve }
import ./season { run, season_in }
import ./tally { result_of, season_result }
import ./winter { is_fed_until_turnout, winter_after }

// The decision that's being weighed.
pub type Subject = one_move(id: Int) | all_sales

pub fn Subject.covers(self, move: Move) -> Bool {
  match self {
    :one_move(id) => move.id == id
    :all_sales => move.decision is :sell(_, _)
  }
}

// The subject that was chosen, for as long as it's in the plan. Otherwise it's the move that's
// hardest to take back: the last sale of breeding stock, or else of anything.
pub fn subject_in(moves: [Move], chosen: Subject?) -> Subject? {
  if chosen is some(subject) and moves.any(move => subject.covers(move)) { return subject }
  sales = moves.filter(move => move.decision is :sell(_, _))
  breeding_sale = sales.last_where(move => move.decision is :sell(class, _) and class.is_breeding)
  :one_move((try (breeding_sale else sales.last() else moves.last())).id)
}

// The calendar and the chart both move a decision with this, so that they can't disagree.
pub fn rescheduled(moves: [Move], subject: Subject, week: Weeks) -> List<Move> {
  claim result.size == moves.size
  claim every i in 0..moves.size {
    result[i] == if subject.covers(moves[i]) { Move { ..moves[i], week } } else { moves[i] }
  }

  // This is what `moving_a_decision_keeps_the_past` asks for.
  claim every first in 0..=week {
    if every move in moves { not subject.covers(move) or move.week >= first } {
      differ_only_from(first, moves, result)
    }
  }

  moves.map(move => if subject.covers(move) { Move { ..move, week } } else { move })
}

// Every figure stays as it was in a week that's before both the old date and the new one.
pub proof fn rescheduling_keeps_the_past(
  ranch: Ranch,
  future: Future,
  moves: [Move],
  subject: Subject,
  week: Weeks,
  earlier: Size,
) {
  require earlier < ranch.weeks and earlier < week
  require every move in moves {
    if subject.covers(move) { earlier < move.week }
  }

  require season_in(ranch, future, moves) returns _
  require rescheduled(moves, subject, week) returns _
  require season_in(ranch, future, rescheduled(moves, subject, week)) returns _

  spec moved = rescheduled(moves, subject, week)
  claim season_in(ranch, future, moved)[earlier] == season_in(ranch, future, moves)[earlier]

  moving_a_decision_keeps_the_past(ranch, forecast(ranch, future), moves, moved, earlier + 1)
}

// How a plan ends in one future.
pub data Ending { dollars: Int, is_protected: Bool, is_fed_in_winter: Bool }

pub fn Ending.holds(self) -> Bool { @is_protected and @is_fed_in_winter }

pub type Trial = ByFuture<Ending>

pub fn is_safe(trial: Trial) -> Bool {
  claim result == every future: Future {
    trial.of(future).is_protected and trial.of(future).is_fed_in_winter
  }

  trial.soon.holds() and trial.late.holds() and trial.dry.holds()
}

// This trial would be safe if there were no winter, and isn't.
pub fn fails_only_in_winter(trial: Trial) -> Bool {
  spec is_protected = every future: Future { trial.of(future).is_protected }
  claim result == (is_protected and any future: Future { not trial.of(future).is_fed_in_winter })

  Future.all.all(future => trial.of(future).is_protected) and not is_safe(trial)
}

fn ending_of(ranch: Ranch, future: Future, conditions: [Conditions], moves: [Move]) -> Ending {
  proved require forecast(ranch, future) returns _ and conditions == forecast(ranch, future)
  claim is_ending_of(result, ranch, future, moves)

  weeks = run(ranch, conditions, moves)
  winter = winter_after(ranch, weeks)
  Ending {
    dollars: result_of(ranch, future, weeks, winter),
    is_protected: first_breach(weeks.map(week => week.meal)) is none,
    is_fed_in_winter: winter.unfed_days() == 0,
  }
}

spec fn is_ending_of(ending: Ending, ranch: Ranch, future: Future, moves: [Move]) -> Bool {
  season_in(ranch, future, moves) returns _
    and winter_after(ranch, season_in(ranch, future, moves)) returns _
    and ending.dollars == plan_result(ranch, future, moves)
    and ending.is_protected == protects_reserve(season_in(ranch, future, moves))
    and ending.is_fed_in_winter
      == is_fed_until_turnout(winter_after(ranch, season_in(ranch, future, moves)))
}

spec fn plan_result(ranch: Ranch, future: Future, moves: [Move]) -> Int {
  weeks = season_in(ranch, future, moves)
  season_result(ranch, future, weeks, winter_after(ranch, weeks))
}

// Returns a trial for each week of the season.
pub fn try_every_week(ranch: Ranch, moves: [Move], subject: Subject) -> List<Trial> {
  claim result.size == ranch.weeks
  claim every week in 0..ranch.weeks {
    every future: Future {
      is_ending_of(result[week].of(future), ranch, future, rescheduled(moves, subject, week))
    }
  }

  forecasts = by_future(future => forecast(ranch, future))
  List.filled_by(ranch.weeks, week => {
    plan = rescheduled(moves, subject, week)
    by_future(future => ending_of(ranch, future, forecasts.of(future), plan))
  })
}

pub fn last_safe_week(trials: [Trial]) -> Size? {
  claim if result is some(week) { week < trials.size and is_safe(trials[week]) }
  claim every week in 0..trials.size {
    if is_safe(trials[week]) { result is some(last) and week <= last }
  }

  trials.find_last_where(is_safe)
}

// For each week, the dollars that are gained by waiting until then and not acting in the first.
pub fn gains(trials: [Trial], future: Future) -> List<Int> {
  claim result.size == trials.size
  claim every week in 0..trials.size {
    trials[0].of(future).dollars + result[week] == trials[week].of(future).dollars
  }

  trials.map(trial => trial.of(future).dollars - trials[0].of(future).dollars)
}

// Once the decision is moved to this week, the page shows three seasons that protect the reserve,
// and three winters in which the herd is fed.
spec fn can_wait_until(week: Weeks, ranch: Ranch, moves: [Move], subject: Subject) -> Bool {
  every future: Future {
    weeks = season_in(ranch, future, rescheduled(moves, subject, week))
    protects_reserve(weeks) and is_fed_until_turnout(winter_after(ranch, weeks))
  }
}

// The page's main answer. Moving the decision to the marked week protects the reserve and feeds the
// herd until turnout, and moving it to any later week doesn't. If none is marked, no week does.
pub proof fn the_marked_week_is_the_last_safe_one(ranch: Ranch, moves: [Move], subject: Subject) {
  require try_every_week(ranch, moves, subject) returns _

  spec marked = last_safe_week(try_every_week(ranch, moves, subject))
  claim if marked is some(week) {
    week < ranch.weeks and can_wait_until(week, ranch, moves, subject)
  }

  claim every week in 0..ranch.weeks {
    if can_wait_until(week, ranch, moves, subject) { marked is some(last) and week <= last }
  }
}

// A column's shading and its bars tell what she'd really get by moving the decision to its week.
pub proof fn each_column_is_what_waiting_does(
  ranch: Ranch,
  moves: [Move],
  subject: Subject,
  week: Weeks,
  future: Future,
) {
  require week < ranch.weeks and try_every_week(ranch, moves, subject) returns _

  spec trials = try_every_week(ranch, moves, subject)
  claim is_safe(trials[week]) == can_wait_until(week, ranch, moves, subject)

  spec at_once = plan_result(ranch, future, rescheduled(moves, subject, 0))
  spec after_waiting = plan_result(ranch, future, rescheduled(moves, subject, week))
  claim if gains(trials, future) returns gained { gained[week] == after_waiting - at_once }
}
