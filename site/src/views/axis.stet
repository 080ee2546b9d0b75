// The months along the top of the charts, with the cursor's handle and the key to the colors.
import icons { Icon }
import ../model/future { Future }
import ../model/outlook { first_rain }
import ../results
import ../store
import ../words
import ./band { Plot, across }

pub view Axis() {
  <div class="band" id="axis">
    <p class="band-title">
      <b>"Week of {results.date_of(results.cursor)}"</b>
      <small>"{results.cursor + 1} of {store.ranch.weeks}"</small>
    </p>
    <Plot>
      <Months/>
      <RainClouds/>
      <input
        type="range"
        class="week-slider"
        aria-label="Cursor"
        aria-valuetext="Week of {results.date_of(results.cursor)}"
        min="0"
        max={store.ranch.weeks - 1}
        value={results.cursor}
        on.input={results.point_at(value)}
      />
    </Plot>
    <div class="readout">
      for future in Future.all {
        <p class="key future-{future.name}">
          <b>{future.label}</b>
          <small>
            {first_rain(store.ranch, future).map(week => results.date_of(week)) else "all season"}
          </small>
        </p>
      }
    </div>
  </div>
}

view RainClouds() {
  for future in Future.all {
    if first_rain(store.ranch, future) is some(week) and week < store.ranch.weeks {
      <span class="rain-cloud future-{future.name}" style.left="{across(F64(week))}%">
        <Icon name={icons.cloud_rain}/>
      </span>
    }
  }
}

view Months() {
  // A month that begins in the last week has no room for its name.
  for week in 0..store.ranch.weeks - 1 {
    day = store.ranch.date_of(week)
    if day.day > 7 or (week == 0 and day.day > 1) { continue }
    <span class="month" style.left="{across(F64(week) - F64(day.day - 1) / 7.0)}%">
      {words.month_names[day.month - 1]}
    </span>
  }
}
