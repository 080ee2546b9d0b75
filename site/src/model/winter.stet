// Carries the cows and bulls from the season's end until turnout. Nothing grows and no move is
// made, so all that happens follows from the season's last week.
import ./feed { Meal, Pounds, feed_from, pounds_per_ton, spare_in }
import ./future { ByFuture, Future, by_future, driest_with_most }
import ./herd { Herd, by_class, head_in, total }
import ./plan { Count }
import ./ranch { Ranch }
import ./week { Week }

pub type Winter {
  pub readonly head: Int,
  pub readonly meals: List<Meal>,  // One for each week.
  pub readonly tons_bought: Count,
  pub readonly hay_cents: Int,
  pub readonly upkeep_cents: Int,
  pub readonly hay_left: Pounds,
  pub readonly spare_left: Int,  // This includes the spare grass that couldn't be grazed.
}
  claim every meal in @meals { meal.reserve == 0 }

pub spec fn is_fed_until_turnout(winter: Winter) -> Bool {
  every meal in winter.meals { meal.short == 0 }
}

pub fn Winter.unfed_days(self) -> Int {
  claim (result == 0) == is_fed_until_turnout(self)

  @meals.sum(meal => meal.unfed_days())
}

pub fn winter_after(ranch: Ranch, season: [Week]) -> Winter {
  require season.size > 0

  spec end = season[season.size - 1].closing
  spec weekly = weekly_need(ranch, end.herd, season.size - 1)
  spec grazable = spare_in(end.forage.stands) * ranch.winter.grazable / 100
  spec supply = grazable + end.forage.hay + result.tons_bought * 2000

  // Just the cows and bulls that are left are fed and kept.
  claim result.head == end.herd.cows + end.herd.older_cows + end.herd.bulls
  claim result.upkeep_cents == result.head * ranch.market.upkeep.units * ranch.winter.weeks
  claim result.meals.size == ranch.winter.weeks
  claim every meal in result.meals { meal.need == weekly }

  // Each week takes the grass that the weeks before it have left, and then the hay.
  claim every at, meal in result.meals {
    meal.grass == min(max(grazable - at * weekly, 0), weekly)
      and meal.grass + meal.hay == min(max(supply - at * weekly, 0), weekly)
  }

  // No pound is both eaten and left, or neither.
  claim result.meals.sum(meal => meal.grass) + result.spare_left == spare_in(end.forage.stands)
  claim result.meals.sum(meal => meal.hay) + result.hay_left
    == end.forage.hay + result.tons_bought * 2000
  claim result.spare_left >= spare_in(end.forage.stands) - grazable >= 0

  // She buys enough or all that she can get, and a ton less wouldn't do.
  claim result.tons_bought <= ranch.winter.most_hay_tons
  claim supply >= ranch.winter.weeks * weekly or result.tons_bought == ranch.winter.most_hay_tons
  claim if result.tons_bought > 0 { supply - 2000 < ranch.winter.weeks * weekly }
  claim result.hay_cents
    == result.tons_bought * season[season.size - 1].conditions.hay_cents_per_ton

  // The herd never goes hungry while there's hay to be had, and she never pays for a ton that's
  // still whole at turnout.
  claim every meal in result.meals {
    if meal.short > 0 {
      result.hay_left == 0 and result.tons_bought == ranch.winter.most_hay_tons
    }
  }

  claim if result.tons_bought > 0 { result.hay_left < 2000 }

  last = season[season.size - 1]
  herd: Herd = by_class(class => if class.is_breeding { last.closing.herd.of(class) } else { 0 })
  need: Pounds = total(herd, by_class(class => ranch.herd.of(class).appetite_in(season.size - 1)))
  spare = last.closing.forage.spare_grass()
  in_reach: Pounds = Int(i128(spare) * ranch.winter.grazable / 100)
  lacking = max(ranch.winter.weeks * need - in_reach - last.closing.forage.hay, 0)
  tons_bought: Count = min(lacking.ceil_div(pounds_per_ton), ranch.winter.most_hay_tons)

  var grass: Pounds = in_reach
  var hay: Pounds = last.closing.forage.hay + tons_bought * pounds_per_ton
  var meals = List<Meal>()
  spec at_first = grass + hay
  for week in 0..ranch.winter.weeks {
    invariant grass == max(in_reach - week * need, 0)
    invariant grass + hay == max(at_first - week * need, 0)

    meals.push(feed_from(edit grass, edit hay, need))
  }

  Winter {
    head: head_in(herd),
    meals,
    tons_bought,
    hay_cents: tons_bought * last.conditions.hay_cents_per_ton,
    upkeep_cents: head_in(herd) * ranch.market.upkeep.units * ranch.winter.weeks,
    hay_left: hay,
    spare_left: spare - in_reach + grass,
  }
}

spec fn weekly_need(ranch: Ranch, herd: Herd, last_week: Size) -> Int {
  herd.cows * ranch.herd.cows.appetite_in(last_week)
    + herd.older_cows * ranch.herd.older_cows.appetite_in(last_week)
    + herd.bulls * ranch.herd.bulls.appetite_in(last_week)
}

// With no weeks of winter, the tally gets the season's own figures, and no plan is made unsafe.
pub proof fn no_winter_changes_nothing(ranch: Ranch, season: [Week]) {
  require ranch.winter.weeks == 0 and season.size > 0 and winter_after(ranch, season) returns _

  spec winter = winter_after(ranch, season)
  spec left = season[season.size - 1].closing.forage
  claim winter.meals.size == 0 and is_fed_until_turnout(winter)
  claim winter.hay_cents == 0 and winter.upkeep_cents == 0
  claim winter.hay_left == left.hay and winter.spare_left == spare_in(left.stands)
}

// One meal for each week, from the season's first.
pub fn meals_until_turnout(season: [Week], winter: Winter) -> List<Meal> {
  claim result.size == season.size + winter.meals.size
  claim every at, week in season { result[at] == week.meal }
  claim every at, meal in winter.meals { result[season.size + at] == meal }

  season.map(week => week.meal) + winter.meals
}

// The future that buys the most tons. Where they tie, it's the driest.
pub fn biggest_buyer(winters: ByFuture<Winter>) -> Future {
  claim every other: Future {
    winters.of(other).tons_bought <= winters.of(result).tons_bought
  }

  claim every drier: Future {
    if Int(drier) > Int(result) {
      winters.of(drier).tons_bought < winters.of(result).tons_bought
    }
  }

  driest_with_most(by_future<Int>(future => winters.of(future).tons_bought))
}
