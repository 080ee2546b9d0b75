// The growth and prices that each future brings. Nothing here depends on the plan.
import ./future { Future }
import ./herd { ByClass, by_class }
import ./ranch { Percent, Ranch, Stock, Trend }

// Levels are in thousandths, so this is 100%.
pub const full_level = 1000

// What one week is like in one future.
pub data Conditions {
  has_rained: Bool,
  growth: Int,  // Thousandths of a pound an acre.
  cattle_level: Int,
  cents_per_head: ByClass<Int>,  // After the cost of selling.
  hay_cents_per_ton: Int,
}

// The rain falls as this week begins, before any move is made.
pub fn first_rain(ranch: Ranch, future: Future) -> Int? {
  match future {
    :soon => ranch.weather.soon_after
    :late => ranch.weather.late_after
    :dry => none
  }
}

// Returns the conditions for each week of the season.
pub fn forecast(ranch: Ranch, future: Future) -> List<Conditions> {
  List.filled_by(ranch.weeks, week => conditions_in(ranch, first_rain(ranch, future), week))
}

fn conditions_in(ranch: Ranch, rain_week: Int?, week: Int) -> Conditions {
  normal_growth = ranch.weather.normal_growth[ranch.date_of(week).month - 1]
  cattle_level = level_in(ranch.market.cattle, rain_week, week)
  Conditions {
    has_rained: rain_week is some(rain) and rain <= week,
    growth: normal_growth * level_in(ranch.weather.growth, rain_week, week),
    cattle_level,
    cents_per_head: by_class(class => net_price(ranch, ranch.herd.of(class), cattle_level, week)),
    hay_cents_per_ton: ranch.market.hay_price * 100 * level_in(ranch.market.hay, rain_week, week)
      / full_level,
  }
}

fn net_price(ranch: Ranch, stock: Stock, level: Int, week: Int) -> Int {
  gained = stock.weight_in(week) - stock.weight
  gross = (stock.weight * stock.price + gained * stock.gain_price) * level / full_level
  gross - gross * ranch.market.selling_cost.units / 1000
}

fn level_in(trend: Trend, rain_week: Int?, week: Int) -> Int {
  rain = rain_week else week + 1
  dry_level = slide(full_level, trend.dry_level * 10, min(week, rain), trend.dry_weeks)
  if week < rain { return dry_level }
  slide(dry_level, trend.wet_level * 10, week - rain, trend.wet_weeks)
}

// Goes in a straight line from one level to another, and then stays there.
fn slide(from: Int, to: Int, weeks_gone: Int, weeks: Int) -> Int {
  if weeks_gone >= weeks { to } else { from + (to - from) * weeks_gone / weeks }
}
