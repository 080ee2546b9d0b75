// Grass, hay, hunger, head and cash through the season, as the plan stands.
import ../drawing { Scale, height, scale_for }
import ../model/feed { pounds_per_ton }
import ../model/future { ByFuture, Future, by_future }
import ../model/herd { head_in }
import ../model/short_pastures { pounds_short }
import ../model/tally { to_dollars }
import ../results
import ../store
import ../words
import ./band { Bars, Gridlines, Lines, Picture, Plot, Readout, Title }

pub view SeasonCharts() {
  live reserve = store.ranch.pastures.sum(pasture => pasture.acres * store.ranch.reserve_per_acre)
  live short = pounds_short(store.ranch)
  live short_note = if @short > 0 { ",\n{words.tons(@short)} short at the start" } else { "" }

  <LineChart
    id="grass"
    name="Grass"
    note="reserve of {words.tons(@reserve)}{@short_note}"
    series={results.series(week => week.closing.forage.grass())}
    write={words.tons}
    unit={pounds_per_ton}
    floor={@reserve}
  />
  <LineChart
    id="hay"
    name="Hay"
    note="in the stack"
    series={results.series(week => week.closing.forage.hay)}
    write={words.tons}
    unit={pounds_per_ton}
  />
  <UnfedDays/>
  <LineChart
    id="head"
    name="Head"
    note="with calves"
    series={results.series(week => head_in(week.closing.herd))}
    write={words.count}
  />
  <LineChart
    id="cash"
    name="Cash"
    note="before buy-back"
    series={results.series(week => to_dollars(week.closing.cents))}
    write={words.short_dollars}
  />
}

// Everything below `floor` is shaded.
view LineChart(
  name: Str,
  note: Str,
  series: ByFuture<List<Int>>,
  write: fn(Int) -> Text,
  unit: Int = 1,
  floor: Int = 0,
  ...div,
) {
  live scale = scale_for(series.soon + series.late + series.dry + [floor], 3, unit: unit)

  <div class="band" ...>
    <Title name={name} note={note}/>
    <Plot>
      <Gridlines scale={@scale} write={write}/>
      <Picture label="{name} at the end of each week, in each future">
        if floor > 0 {
          <rect class="reserve" y={@scale.y(floor)} width="100%" height={height - @scale.y(floor)}/>
        }
        <Lines scale={@scale} series={series}/>
      </Picture>
    </Plot>
    <Readout texts={by_future(future => write(series.of(future)[results.cursor]))}/>
  </div>
}

view UnfedDays() {
  live days = results.series(week => week.meal.unfed_days())

  <div class="band" id="unfed">
    <Title name="Unfed days"/>
    <Plot>
      if Future.all.all(future => @days.of(future).sum() == 0) {
        <p class="plot-note">
          if Future.all.any(future => results.winters.of(future).unfed_days() > 0) {
            "None in the season, but the herd can go unfed in winter."
          } else {
            "None. The herd is fed every day in all three futures."
          }
        </p>
      }
      <Picture label="Unfed days in each week, in each future">
        <Bars scale={Scale { low: 0, high: 8, step: 7 }} series={@days}/>
      </Picture>
    </Plot>
    <Readout texts={by_future(future => words.count(@days.of(future)[results.cursor]))}/>
  </div>
}
