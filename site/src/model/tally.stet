// Puts one figure on a season, so that two plans can be compared. Cash alone would flatter a plan
// that sells the cows or eats the reserve, so the breeding herd is bought back to its first size,
// and all that's left or owed is priced.
import ./feed { pounds_per_ton }
import ./future { Future }
import ./herd { Class }
import ./ranch { Ranch }
import ./week { Week }

pub table Line  | label: Str {
  opening_cash  | "Cash at the start"
  sales         | "Cattle sold"
  hay_bought    | "Hay bought"
  upkeep        | "Upkeep and calf ration"
  market_stock  | "Calves and yearlings on hand"
  hay_left      | "Hay on hand"
  grass_left    | "Grass above the reserve"
  buy_back      | "Buying cows and bulls back"
  reserve_eaten | "Reserve grazed"
  shortage      | "Feed that was missing"
}

// The season's result in whole dollars, which is the sum of its lines as they're shown.
pub fn result_of(ranch: Ranch, future: Future, weeks: [Week]) -> Int {
  Line.all.sum(line => line.dollars(ranch, future, weeks))
}

pub fn Line.dollars(self, ranch: Ranch, future: Future, weeks: [Week]) -> Int {
  require weeks.size > 0

  last = weeks[weeks.size - 1]
  market = ranch.market
  to_dollars(match self {
    :opening_cash => weeks[0].opening.cents
    :sales => weeks.sum(week => week.sale_cents)
    :hay_bought => -weeks.sum(week => week.hay_cents)
    :upkeep => -weeks.sum(week => week.upkeep_cents)
    :market_stock => market_stock_cents(last)
    :hay_left => feed_cents(last.closing.forage.hay, market.hay_value)
    :grass_left => feed_cents(last.closing.forage.spare_grass(), market.grass_value)
    :buy_back => -buy_back_cents(ranch, future, last)
    :reserve_eaten => -feed_cents(weeks.sum(week => week.meal.reserve), market.reserve_cost)
    :shortage => -feed_cents(weeks.sum(week => week.meal.short), market.shortage_cost)
  })
}

fn market_stock_cents(last: Week) -> Int {
  classes = Class.all.filter(class => not class.is_breeding)
  classes.sum(class => last.closing.herd.of(class) * last.conditions.cents_per_head.of(class))
}

fn buy_back_cents(ranch: Ranch, future: Future, last: Week) -> Int {
  dollars = Class.all.filter(class => class.is_breeding).sum(class => {
    stock = ranch.herd.of(class)
    (stock.head - last.closing.herd.of(class)) * stock.buy_back
  })

  // A percentage of a dollar is a cent.
  dollars * ranch.market.buy_back.of(future)
}

fn feed_cents(pounds: Int, dollars_per_ton: Int) -> Int {
  pounds * dollars_per_ton / (pounds_per_ton / 100)
}

// Rounds half away from zero.
pub fn to_dollars(cents: Int) -> Int {
  if cents < 0 { (cents - 50) / 100 } else { (cents + 50) / 100 }
}
