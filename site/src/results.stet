// What the model makes of the ranch and its plan, and the week that's being looked at.
import ./model/future { ByFuture, by_future }
import ./model/hay_for_waiting { extra_hay }
import ./model/season { season_in }
import ./model/waiting { Subject, last_safe_week, subject_in, try_every_week }
import ./model/week { Week }
import ./model/winter { meals_until_turnout, winter_after }
import ./store
import ./words

var pointed_week: Int? = none
var chosen_subject: Subject? = none

pub live seasons = by_future(future => season_in(store.ranch, future, store.moves))
pub live winters = by_future(future => winter_after(store.ranch, @seasons.of(future)))
pub live meals = by_future(future => meals_until_turnout(@seasons.of(future), @winters.of(future)))

// With an empty plan there's no subject, and so there are no trials.
pub live subject = subject_in(store.moves, @chosen_subject)

pub live trials = match @subject {
  some(weighed) => try_every_week(store.ranch, store.moves, weighed)
  none => []
}

pub live last_safe = last_safe_week(@trials)

pub live hay_for_waiting = match (@subject, @last_safe) {
  (some(weighed), some(week)) => extra_hay(store.ranch, store.moves, weighed, week)
  else => none
}

// The one cursor that all the charts share.
pub live cursor = (@pointed_week else @last_safe else 0).clamp(0, store.ranch.weeks - 1)

pub fn weigh(chosen: Subject) { @chosen_subject = chosen }

pub fn point_at(week: Int) { @pointed_week = week }

// One figure from each week of each future.
pub fn series(figure: fn(Week) -> Int) -> ByFuture<List<Int>> {
  by_future(future => @seasons.of(future).map(week => figure(week)))
}

// Without its year, a date that's past the season could be taken for one that's before it.
pub fn date_of(week: Int) -> Text {
  day = store.ranch.date_of(week)
  needs_year = week >= store.ranch.weeks and day.year > store.ranch.start.year
  if needs_year { "{words.date(day)}, {day.year}" } else { words.date(day) }
}
