// The figures behind the charts: how each future's season adds up, and where each week's feed came
// from.
import fields
import extra/data_table { Column, Query }
import ../model/future { Future }
import ../model/herd { head_in }
import ../model/tally { Line, result_of }
import ../model/week { Week }
import ../results
import ../store
import ../words
import ./future_picker { FuturePicker }

pub view Books() {
  <div class="books"><SeasonBook/><FeedBook/></div>
}

fn column(field: Str, label: Str, numeric: Bool = true) -> Column {
  data_table.column(field, label, sortable: false, numeric: numeric)
}

data TallyRow { label: Text, soon: Text, late: Text, dry: Text }
TallyRow is fields.Fields

fn tally_row(label: Str, dollars_in: fn(Future) -> Int) -> TallyRow {
  TallyRow {
    label,
    soon: words.dollars(dollars_in(:soon)),
    late: words.dollars(dollars_in(:late)),
    dry: words.dollars(dollars_in(:dry)),
  }
}

view SeasonBook() {
  live lines = Line.all.map(line => {
    tally_row(line.label, future => {
      line.dollars(store.ranch, future, results.seasons.of(future), results.winters.of(future))
    })
  })

  live total = tally_row("Where you end up", future => {
    result_of(store.ranch, future, results.seasons.of(future), results.winters.of(future))
  })

  live columns = [column("label", "As planned", numeric: false)]
    + Future.all.map(future => column(future.name, future.label))
  live table = data_table.table(@lines + [@total], row => row.label, @columns)

  <section id="season-book">
    <h2>"How the season adds up"</h2>
    <p>
      "Gains and losses from waiting are changes in the last line. The hay and grass are what's left at turnout. The breeding herd is then bought back to its first size, so every plan ends with as many cows."
    </p>
    <data_table.Table table={@table} label="How the season adds up" cards={false}/>
  </section>
}

data FeedRow {
  week: Text,
  head: Text,
  need: Text,
  grass: Text,
  hay: Text,
  reserve: Text,
  short: Text,
  unfed: Text,
}

FeedRow is fields.Fields

fn feed_row(date: Str, week: Week) -> FeedRow {
  meal = week.meal
  FeedRow {
    week: date,
    head: words.count(head_in(week.closing.herd)),
    need: words.count(meal.need),
    grass: words.count(meal.grass),
    hay: words.count(meal.hay),
    reserve: words.count(meal.reserve),
    short: words.count(meal.short),
    unfed: words.count(meal.unfed_days()),
  }
}

const feed_columns = [
  column("week", "Week", numeric: false),
  column("head", "Head"),
  column("need", "Needed"),
  column("grass", "Grass"),
  column("hay", "Hay"),
  column("reserve", "Reserve"),
  column("short", "Missing"),
  column("unfed", "Unfed days"),
]

const whole_season = Query { page_size: 52 }

view FeedBook() {
  var future = Future.dry

  live weeks = results.seasons.of(@future)
  live rows = List.filled_by(@weeks.size, at => feed_row(results.date_of(at), @weeks[at]))
  live table = data_table.table(@rows, row => row.week, feed_columns, whole_season)

  <section id="feed-book">
    <header>
      <h2>"Feed, week by week"</h2>
      <FuturePicker label="Feed" chosen={edit @future}/>
    </header>
    <p>
      "Every pound that the herd needs comes from spare grass, hay or the reserve, or is missing. Part of a day with no feed counts as an unfed day."
    </p>
    <data_table.Table
      table={@table}
      label="Feed, week by week"
      cards={false}
      style.max-height="350px"
    />
  </section>
}
