// The pieces that the charts are made of. A band is one row of the stack, with its title, its plot,
// and what it reads under the cursor in each future.
import ../drawing { Scale, height, week_width }
import ../model/future { ByFuture, Future }
import ../model/outlook { first_rain }
import ../results
import ../store

pub view Title(name: Str, note: Str = "") {
  <h3 class="band-title">
    {name}
    if not note.is_empty() { <small>{note}</small> }
  </h3>
}

// The box that a band draws in. It shows the two rains, and a cursor that follows the pointer.
pub view Plot(children: view()) {
  fn follow(pointer: PointerEvent) {
    weeks = store.ranch.weeks
    results.point_at((pointer.x / pointer.width * F64(weeks)).floor().to_int_clamped(0, weeks - 1))
  }

  <div
    class="plot"
    on.pointermove={if not may_be_scrolling(event) { follow(event) }}
    on.pointerup={follow(event)}
  >
    <Column week={results.cursor} class="cursor"/>
    for future in Future.all {
      if first_rain(store.ranch, future) is some(week) and week < store.ranch.weeks {
        <Column week={week} class="rain future-{future.name}"/>
      }
    }
    children()
  </div>
}

// The page hears the start of a swipe, before the browser takes it over.
fn may_be_scrolling(pointer: PointerEvent) -> Bool {
  pointer.touch and pointer.dy.abs() >= pointer.dx.abs()
}

// A box as wide as one week, and as tall as the plot.
pub view Column(week: Int, children: view(), ...div) {
  <div style.left="{across(F64(week))}%" style.width="{across(1.0)}%" ...>children()</div>
}

// How far across a plot this many weeks reach, as a percentage.
pub fn across(weeks: F64) -> F64 { 100.0 * weeks / F64(store.ranch.weeks) }

pub view Picture(label: Str, children: view()) {
  <svg
    viewBox="0 0 {store.ranch.weeks * week_width} {height}"
    preserveAspectRatio="none"
    role="img"
    aria-label={label}
  >
    children()
  </svg>
}

pub view Gridlines(scale: Scale, write: fn(Int) -> Text) {
  for tick in scale.ticks() {
    <div
      class="gridline"
      class.zero={tick == 0}
      style.--depth={F64(scale.y(tick)) / F64(height)}
      aria-hidden="true"
    >
      <span>{write(tick)}</span>
    </div>
  }
}

pub view Readout(texts: ByFuture<Text>) {
  <dl class="readout">
    for future in Future.all {
      <dt class="sr-only">{future.label}</dt>
      <dd class="future-{future.name}">{texts.of(future)}</dd>
    }
  </dl>
}

// The dry future is drawn first, since its line is solid and would hide the others.
pub view Lines(scale: Scale, series: ByFuture<List<Int>>) {
  for future in Future.all.reversed() {
    <path class="line future-{future.name}" d={scale.line(series.of(future))}/>
  }
}

// Three bars in each week's column, one for each future.
pub view Bars(scale: Scale, series: ByFuture<List<Int>>) {
  for future in Future.all {
    <path
      class="bars future-{future.name}"
      d={scale.bars(series.of(future), 11 + 26 * Int(future), 26)}
    />
  }
}
