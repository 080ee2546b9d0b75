// What the model makes of the ranch and its plan, and the week that's being looked at.
import ./model/future { ByFuture, by_future }
import ./model/outlook { forecast }
import ./model/season { run }
import ./model/week { Week }
import ./store
import ./words

var pointed_week = 0

live forecasts = by_future(future => forecast(store.ranch, future))
pub live seasons = by_future(future => run(store.ranch, @forecasts.of(future), store.moves))

// The one cursor that all the charts share.
pub live cursor = @pointed_week.clamp(0, store.ranch.weeks - 1)

pub fn point_at(week: Int) { @pointed_week = week }

// One figure from each week of each future.
pub fn series(figure: fn(Week) -> Int) -> ByFuture<List<Int>> {
  by_future(future => @seasons.of(future).map(week => figure(week)))
}

pub fn date_of(week: Int) -> Text { words.date(store.ranch.date_of(week)) }
