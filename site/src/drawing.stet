// The geometry of the charts. Each is drawn with a column for each week, and stretched to fit.

pub const week_width = 100
pub const height = 1000

// The values at the bottom and the top of a chart, and the gap between its gridlines.
pub data Scale { low: Int, high: Int, step: Int } where low < high and step > 0

// Returns a scale that has room for zero and for every value, with at most `most_steps` round steps
// between its gridlines. A step is a whole number of `unit`s.
pub fn scale_for(values: [Int], most_steps: Int, unit: Int = 1) -> Scale {
  low = min(values.min() else 0, 0)
  high = max(max(values.max() else 0, 0), low + unit)
  margin = (high - low) / 10
  step = round_up((high - low).ceil_div(most_steps * unit)) * unit
  Scale { low: if low < 0 { low - margin } else { 0 }, high: high + margin, step }
}

// Returns the first of 1, 2, 5, 10, 20 and so on that's at least this large.
fn round_up(least: Int) -> Int {
  var power = 1
  while 5 * power < least { power *= 10 }
  if least <= power { power } else if least <= 2 * power { 2 * power } else { 5 * power }
}

pub fn Scale.ticks(self) -> List<Int> {
  var ticks = List<Int>()
  for multiple in @low.ceil_div(@step)..=@high.floor_div(@step) { ticks.push(multiple * @step) }
  ticks
}

// How far down the chart a value is.
pub fn Scale.y(self, value: Int) -> Int {
  (F64(@high - value) / F64(@high - @low) * F64(height)).round().to_int_clamped(0, height)
}

// An SVG path through the middle of each week's column.
pub fn Scale.line(self, values: [Int]) -> Text {
  var path = ""
  for week, value in values {
    path.add(if week == 0 { "M" } else { " L" })
    path.add("{week * week_width + week_width / 2},{@y(value)}")
  }

  path
}

// An SVG path with a bar for each week that isn't zero, which starts `offset` into its column.
pub fn Scale.bars(self, values: [Int], offset: Int, width: Int) -> Text {
  var bars = List<Text>()
  for week, value in values {
    if value != 0 {
      bars.push("M{week * week_width + offset},{@y(0)}V{@y(value)}h{width}V{@y(0)}z")
    }
  }

  bars.join(" ")
}

expect scale_for([-30, 70], 4).ticks() == [0, 50]
expect scale_for([9000], 3, unit: 2000).ticks() == [0, 4000, 8000]
expect scale_for([], 3).ticks() == [0, 1]

test "a scale has room for every value" (values: List<i32>) {
  scale = scale_for(values.map(value => Int(value)), 3)
  expect values.all(value => scale.low <= value <= scale.high) and scale.ticks().has(0)
}
