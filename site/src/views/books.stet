// The figures behind the charts: how each future's season adds up, what its winter takes, and where
// each week's feed came from.
import fields
import extra/data_table { Column, Query }
import ../model/feed { pounds_per_ton }
import ../model/future { Future }
import ../model/herd { head_in }
import ../model/tally { Line, result_of }
import ../model/winter { Winter }
import ../results
import ../store
import ../words
import ./future_picker { FuturePicker }

pub view Books() {
  <div class="books"><SeasonBook/><WinterBook/><FeedBook/></div>
}

fn column(field: Str, label: Str, numeric: Bool = true) -> Column {
  data_table.column(field, label, sortable: false, numeric: numeric)
}

data FuturesRow { label: Text, soon: Text, late: Text, dry: Text }
FuturesRow is fields.Fields

const futures_columns = [column("label", "As planned", numeric: false)]
  + Future.all.map(future => column(future.name, future.label))

fn futures_row(label: Str, text_in: fn(Future) -> Text) -> FuturesRow {
  FuturesRow { label, soon: text_in(:soon), late: text_in(:late), dry: text_in(:dry) }
}

fn tally_row(label: Str, dollars_in: fn(Future) -> Int) -> FuturesRow {
  futures_row(label, future => words.dollars(dollars_in(future)))
}

view SeasonBook() {
  live lines = Line.all.map(line => {
    tally_row(line.label, future => {
      line.dollars(store.ranch, future, results.seasons.of(future), results.winters.of(future))
    })
  })

  live total = tally_row("Where you end up", future => {
    result_of(store.ranch, future, results.seasons.of(future), results.winters.of(future))
  })

  live table = data_table.table(@lines + [@total], row => row.label, futures_columns)

  <section id="season-book">
    <h2>"How the season adds up"</h2>
    <p>
      "Gains and losses from waiting are changes in the last line. The hay and grass are what's left at turnout. The breeding herd is then bought back to its first size, so every plan ends with as many cows."
    </p>
    <data_table.Table table={@table} label="How the season adds up" cards={false}/>
  </section>
}

fn winter_row(label: Str, text_for: fn(Winter) -> Text) -> FuturesRow {
  futures_row(label, future => text_for(results.winters.of(future)))
}

view WinterBook() {
  live rows = [
    winter_row("Head wintered", winter => words.count(winter.head)),
    winter_row("Feed needed", winter => words.tons(winter.meals.sum(meal => meal.need))),
    winter_row("Grass grazed", winter => words.tons(winter.meals.sum(meal => meal.grass))),
    winter_row("Hay bought", winter => words.tons(winter.tons_bought * pounds_per_ton)),
    winter_row("Feed missing", winter => words.tons(winter.meals.sum(meal => meal.short))),
    winter_row("Unfed days", winter => words.count(winter.unfed_days())),
  ]

  live table = data_table.table(@rows, row => row.label, futures_columns)
  live turnout = store.ranch.weeks + store.ranch.winter.weeks

  if store.ranch.winter.weeks == 0 { return }

  <section id="winter-book">
    <h2>"The winter"</h2>
    <p>
      "It runs from {results.date_of(store.ranch.weeks)} until turnout on {results.date_of(@turnout)}. The herd also has any hay that's left from the season."
    </p>
    <data_table.Table table={@table} label="The winter" cards={false}/>
  </section>
}

data FeedRow {
  week: Text,
  head: Text,
  need: Text,
  grass: Text,
  hay: Text,
  reserve: Text,
  short: Text,
  unfed: Text,
}

FeedRow is fields.Fields

fn feed_row(future: Future, at: Int) -> FeedRow {
  meal = results.meals.of(future)[at]
  head = match results.seasons.of(future).get(at) {
    some(week) => head_in(week.closing.herd)
    none => results.winters.of(future).head
  }

  FeedRow {
    week: results.date_of(at),
    head: words.count(head),
    need: words.count(meal.need),
    grass: words.count(meal.grass),
    hay: words.count(meal.hay),
    reserve: words.count(meal.reserve),
    short: words.count(meal.short),
    unfed: words.count(meal.unfed_days()),
  }
}

const feed_columns = [
  column("week", "Week", numeric: false),
  column("head", "Head"),
  column("need", "Needed"),
  column("grass", "Grass"),
  column("hay", "Hay"),
  column("reserve", "Reserve"),
  column("short", "Missing"),
  column("unfed", "Unfed days"),
]

// This has room for the longest season and the longest winter.
const every_week = Query { page_size: 44 + 30 }

view FeedBook() {
  var future = Future.dry

  live rows = List.filled_by(results.meals.of(@future).size, at => feed_row(@future, at))
  live table = data_table.table(@rows, row => row.week, feed_columns, every_week)
  live winter_begins = results.date_of(store.ranch.weeks)

  <section id="feed-book">
    <header>
      <h2>"Feed, week by week"</h2>
      <FuturePicker label="Feed" chosen={edit @future}/>
    </header>
    <p>
      "Every pound that the herd needs comes from spare grass, hay or the reserve, or is missing. Part of a day with no feed counts as an unfed day."
    </p>
    <data_table.Table
      table={@table}
      label="Feed, week by week"
      cards={false}
      style.max-height="350px"
    >
      view cell(row, field) {
        if field == "week" and row.week == @winter_begins {
          <small class="winter-begins">"Winter begins "</small>
        }
        {@table.cell_text(row, field)}
      }
    </data_table.Table>
  </section>
}
