// The growth and prices that each future brings. Nothing here depends on the plan.
import ./future { Future }
import ./herd { ByClass, Class, by_class }
import ./ranch { Percent, Ranch, Stock, Trend }

// Levels are in thousandths, so this is 100%.
pub const full_level = 1000

// What one week is like in one future.
pub data Conditions {
  has_rained: Bool,
  growth: Int,  // Thousandths of a pound an acre.
  cattle_level: Int,
  cents_per_head: ByClass<Int>,  // After the cost of selling.
  hay_cents_per_ton: Int,
}

// The rain falls as this week begins, before any move is made.
pub fn first_rain(ranch: Ranch, future: Future) -> Int? {
  match future {
    :soon => ranch.weather.soon_after
    :late => ranch.weather.late_after
    :dry => none
  }
}

// Returns the conditions for each week of the season.
pub fn forecast(ranch: Ranch, future: Future) -> List<Conditions> {
  claim result.size == ranch.weeks
  claim every week in 0..ranch.weeks {
    result[week].has_rained == has_rained_by(week, ranch, future)
  }

  // Grass never grows backward, and she never pays to sell an animal or is paid to take hay.
  claim every week in result {
    week.growth >= 0
      and week.hay_cents_per_ton >= 0
      and every class: Class { week.cents_per_head.of(class) >= 0 }
  }

  List.filled_by(ranch.weeks, week => conditions_in(ranch, first_rain(ranch, future), week))
}

spec fn has_rained_by(week: Int, ranch: Ranch, future: Future) -> Bool {
  (future is :soon and week >= ranch.weather.soon_after)
    or (future is :late and week >= ranch.weather.late_after)
}

// Nothing gives away which future she's in before its rain falls.
pub proof fn the_futures_are_alike_until_it_rains(ranch: Ranch, future: Future, week: Size) {
  require week < ranch.weeks and not has_rained_by(week, ranch, future)
  require forecast(ranch, future) returns _ and forecast(ranch, :dry) returns _
  claim forecast(ranch, future)[week] == forecast(ranch, :dry)[week]
}

fn conditions_in(ranch: Ranch, rain_week: Int?, week: Int) -> Conditions {
  normal_growth = ranch.weather.normal_growth[ranch.date_of(week).month - 1]
  cattle_level = level_in(ranch.market.cattle, rain_week, week)
  Conditions {
    has_rained: rain_week is some(rain) and rain <= week,
    growth: normal_growth * level_in(ranch.weather.growth, rain_week, week),
    cattle_level,
    cents_per_head: by_class(class => net_price(ranch, ranch.herd.of(class), cattle_level, week)),
    hay_cents_per_ton: ranch.market.hay_price * 100 * level_in(ranch.market.hay, rain_week, week)
      / full_level,
  }
}

// The cents that one animal brings at this price level, at its weight as this week begins.
pub fn net_price(ranch: Ranch, stock: Stock, level: Int, week: Int) -> Int {
  gained = stock.weight_in(week) - stock.weight
  gross = (stock.weight * stock.price + gained * stock.gain_price) * level / full_level
  gross - gross * ranch.market.selling_cost.units / 1000
}

fn level_in(trend: Trend, rain_week: Int?, week: Int) -> Int {
  rain = rain_week else week + 1
  dry_level = slide(full_level, trend.dry_level * 10, min(week, rain), trend.dry_weeks)
  if week < rain { return dry_level }
  slide(dry_level, trend.wet_level * 10, week - rain, trend.wet_weeks)
}

// Goes in a straight line from one level to another, and then stays there.
fn slide(from: Int, to: Int, weeks_gone: Int, weeks: Int) -> Int {
  claim if weeks_gone >= 0 { min(from, to) <= result <= max(from, to) }
  claim if weeks_gone >= weeks { result == to } else if weeks_gone == 0 { result == from }

  if weeks_gone >= weeks { to } else { from + (to - from) * weeks_gone / weeks }
}
