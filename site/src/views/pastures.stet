// A strip for each pasture, which fades from green to straw to bare ground as it's grazed.
import ../drawing { height, week_width }
import ../model/feed { Stand }
import ../model/future { Future, by_future }
import ../model/ranch { Pasture }
import ../results
import ../store
import ../words
import ./band { Picture, Plot, Readout, Title }
import ./future_picker { FuturePicker }

table Cover  | label: Str {
  ample      | "twice the reserve"
  spare      | "above it"
  at_reserve | "at it"
  below      | "under it"
  bare       | "bare"
}

fn cover_of(stand: Stand) -> Cover {
  if stand.pounds == 0 { return :bare }
  if stand.pounds < stand.reserve { return :below }
  if stand.pounds == stand.reserve { return :at_reserve }
  if stand.pounds < 2 * stand.reserve { :spare } else { :ample }
}

pub view Pastures() {
  var future = Future.dry

  <div id="pastures">
    <div class="toolbar">
      <Title name="Pastures" note="pounds an acre"/>
      <FuturePicker label="Pastures" chosen={edit @future}/>
      <p class="covers">
        for cover in Cover.all { <span class="cover-{cover.name}">{cover.label}</span> }
      </p>
    </div>
    for index, pasture in store.ranch.pastures {
      if pasture.acres > 0 {
        <Strip index={index} pasture={pasture} shown={@future}/>
      }
    }
  </div>
}

view Strip(index: Int, pasture: Pasture, shown: Future) {
  pounds = results.series(week => week.closing.forage.stands[index].pounds)

  <div class="band strip" data-pasture={pasture.id}>
    <p class="band-title">{pasture.name}</p>
    <Plot>
      <Picture label="The grass in {pasture.name} each week, {shown.condition}">
        for at, week in results.seasons.of(shown) key at {
          <rect
            class="cover-{cover_of(week.closing.forage.stands[index]).name}"
            x={at * week_width + 4}
            y={height / 10}
            width={week_width - 8}
            height={height * 8 / 10}
          />
        }
      </Picture>
    </Plot>
    <Readout
      texts={by_future(future => words.count(pounds.of(future)[results.cursor] / pasture.acres))}
    />
  </div>
}
