// Puts one figure on a season and its winter, so that two plans can be compared. Cash alone would
// flatter a plan that sells the cows or eats the reserve, so the breeding herd is bought back to
// its first size, and all that's left or owed is priced.
import ./feed { pounds_per_ton }
import ./future { Future }
import ./herd { Class, Herd }
import ./outlook { Conditions, net_price }
import ./plan { Move }
import ./proofs/sales { each_animal_is_sold_once_or_kept, each_sale_is_paid_once }
import ./ranch { Ranch, Stock }
import ./season { follows_on, run }
import ./week { Week }
import ./winter { Winter }

pub table Line  | label: Str {
  opening_cash  | "Cash at the start"
  sales         | "Cattle sold"
  hay_bought    | "Hay bought"
  upkeep        | "Upkeep and calf ration"
  winter_hay    | "Winter hay"
  winter_upkeep | "Winter upkeep"
  market_stock  | "Calves and yearlings on hand"
  hay_left      | "Hay on hand"
  grass_left    | "Grass above the reserve"
  buy_back      | "Buying cows and bulls back"
  reserve_eaten | "Reserve grazed"
  shortage      | "Feed that was missing"
}

// The season's result in whole dollars, which is the sum of its lines as they're shown.
pub fn result_of(ranch: Ranch, future: Future, weeks: [Week], winter: Winter) -> Int {
  require weeks.size > 0
  claim result == season_result(ranch, future, weeks, winter)

  Line.all.sum(line => line.dollars(ranch, future, weeks, winter))
}

pub fn Line.dollars(self, ranch: Ranch, future: Future, weeks: [Week], winter: Winter) -> Int {
  require weeks.size > 0
  claim result == nearest_dollar(cents_on(self, ranch, future, weeks, winter))

  last = weeks[weeks.size - 1]
  market = ranch.market
  to_dollars(match self {
    :opening_cash => weeks[0].opening.cents
    :sales => weeks.sum(week => week.sale_cents)
    :hay_bought => -weeks.sum(week => week.hay_cents)
    :upkeep => -weeks.sum(week => week.upkeep_cents)
    :winter_hay => -winter.hay_cents
    :winter_upkeep => -winter.upkeep_cents
    :market_stock => market_stock_cents(ranch, last, weeks.size)
    :hay_left => feed_cents(winter.hay_left, market.hay_value)
    :grass_left => feed_cents(winter.spare_left, market.grass_value)
    :buy_back => -buy_back_cents(ranch, future, last)
    :reserve_eaten => -feed_cents(weeks.sum(week => week.meal.reserve), market.reserve_cost)
    :shortage => -feed_cents(
      weeks.sum(week => week.meal.short) + winter.meals.sum(meal => meal.short),
      market.shortage_cost,
    )
  })
}

// They're fed through the last week, so they're weighed after it.
fn market_stock_cents(ranch: Ranch, last: Week, weeks_fed: Size) -> Int {
  claim result == worth_of_young(ranch, last, weeks_fed)

  classes = Class.all.filter(class => not class.is_breeding)
  classes.sum(class => {
    price = net_price(ranch, ranch.herd.of(class), last.conditions.cattle_level, weeks_fed)
    last.closing.herd.of(class) * price
  })
}

fn buy_back_cents(ranch: Ranch, future: Future, last: Week) -> Int {
  claim result == cost_to_restock(ranch, last.closing.herd) * ranch.market.buy_back.of(future)

  dollars = Class.all.filter(class => class.is_breeding).sum(class => {
    stock = ranch.herd.of(class)
    (stock.head - last.closing.herd.of(class)) * stock.buy_back
  })

  // A percentage of a dollar is a cent.
  dollars * ranch.market.buy_back.of(future)
}

fn feed_cents(pounds: Int, dollars_per_ton: Int) -> Int {
  Int(i128(pounds) * dollars_per_ton / (pounds_per_ton / 100))
}

// Rounds half away from zero.
pub fn to_dollars(cents: Int) -> Int {
  claim result == nearest_dollar(cents)
  claim -50 <= result * 100 - cents <= 50

  if cents < 0 { (cents - 50) / 100 } else { (cents + 50) / 100 }
}

// The rest of this file says what the tally has to come to. It names each class and shares no
// helper with the code above, so that one slip can't change both.

pub spec fn season_result(ranch: Ranch, future: Future, weeks: [Week], winter: Winter) -> Int {
  require weeks.size > 0

  Line.all.sum(line => nearest_dollar(cents_on(line, ranch, future, weeks, winter)))
}

spec fn cents_on(line: Line, ranch: Ranch, future: Future, weeks: [Week], winter: Winter) -> Int {
  require weeks.size > 0

  market = ranch.market
  end = weeks[weeks.size - 1].closing
  match line {
    :opening_cash => weeks[0].opening.cents
    :sales => weeks.sum(week => week.sale_cents)
    :hay_bought => -weeks.sum(week => week.hay_cents)
    :upkeep => -weeks.sum(week => week.upkeep_cents)
    :winter_hay => -winter.hay_cents
    :winter_upkeep => -winter.upkeep_cents
    :market_stock => worth_of_young(ranch, weeks[weeks.size - 1], weeks.size)
    :hay_left => by_the_ton(winter.hay_left, market.hay_value)
    :grass_left => by_the_ton(winter.spare_left, market.grass_value)
    :buy_back => -cost_to_restock(ranch, end.herd) * market.buy_back.of(future)
    :reserve_eaten => -by_the_ton(weeks.sum(week => week.meal.reserve), market.reserve_cost)
    :shortage => -by_the_ton(
      weeks.sum(week => week.meal.short) + winter.meals.sum(meal => meal.short),
      market.shortage_cost,
    )
  }
}

spec fn worth_of_young(ranch: Ranch, last: Week, weeks_fed: Int) -> Int {
  last.closing.herd.yearlings * worth_of_one(ranch.herd.yearlings, ranch, last, weeks_fed)
    + last.closing.herd.calves * worth_of_one(ranch.herd.calves, ranch, last, weeks_fed)
}

spec fn worth_of_one(stock: Stock, ranch: Ranch, last: Week, weeks_fed: Int) -> Int {
  gain = stock.daily_gain.units * 7 * weeks_fed / 10
  bid = (stock.weight * stock.price + gain * stock.gain_price) * last.conditions.cattle_level / 1000
  bid - bid * ranch.market.selling_cost.units / 1000
}

spec fn cost_to_restock(ranch: Ranch, left: Herd) -> Int {
  (ranch.herd.cows.head - left.cows) * ranch.herd.cows.buy_back
    + (ranch.herd.older_cows.head - left.older_cows) * ranch.herd.older_cows.buy_back
    + (ranch.herd.bulls.head - left.bulls) * ranch.herd.bulls.buy_back
}

spec fn by_the_ton(pounds: Int, dollars: Int) -> Int { pounds * dollars * 100 / 2000 }

spec fn nearest_dollar(cents: Int) -> Int {
  if cents < 0 { -((50 - cents) / 100) } else { (50 + cents) / 100 }
}

// The tally and the cash chart tell the same story, so no sale or cost is left out or counted
// twice.
pub proof fn the_cash_lines_come_to_the_closing_cash(
  ranch: Ranch,
  future: Future,
  weeks: [Week],
  winter: Winter,
) {
  require weeks.size > 0 and follows_on(weeks)
  claim weeks[weeks.size - 1].closing.cents
    == [Line.opening_cash, :sales, :hay_bought, :upkeep].sum(
      line => cents_on(line, ranch, future, weeks, winter)
    )

  each_sale_is_paid_once(weeks)
}

// Selling the breeding herd can't pass for income.
pub proof fn each_cow_and_bull_that_is_sold_is_bought_back(
  ranch: Ranch,
  future: Future,
  forecast: [Conditions],
  moves: [Move],
  winter: Winter,
) {
  require forecast.size > 0 and run(ranch, forecast, moves) returns _

  spec weeks = run(ranch, forecast, moves)
  spec dollars = weeks.sum(week => week.sold.of(:cows)) * ranch.herd.cows.buy_back
    + weeks.sum(week => week.sold.of(:older_cows)) * ranch.herd.older_cows.buy_back
    + weeks.sum(week => week.sold.of(:bulls)) * ranch.herd.bulls.buy_back
  claim cents_on(:buy_back, ranch, future, weeks, winter)
    == -(dollars * ranch.market.buy_back.of(future))

  each_animal_is_sold_once_or_kept(weeks, :cows)
  each_animal_is_sold_once_or_kept(weeks, :older_cows)
  each_animal_is_sold_once_or_kept(weeks, :bulls)
}
