// One week on the ranch. The moves are made on its first morning, then the grass grows, and then
// the animals that are left eat.
import ./feed {
  Forage, Meal, Pounds, Stand, after_grazing, grass_in, keeps_reserves, pounds_per_ton, spare_in,
}
import ./herd { ByClass, Class, Herd, by_class, head_in, total, worth }
import ./outlook { Conditions, full_level }
import ./plan { Orders }
import ./ranch { Ranch }
import ./sale { is_counted_from, nursing_calves, pick_for_sale }

// What the ranch has between one week and the next.
pub type Holdings {
  pub readonly herd: Herd,
  pub readonly counted_from: Herd,  // The herd at the start, or after the latest sale of calves.
  pub readonly is_weaned: Bool,
  pub readonly forage: Forage,
  pub readonly cents: Int,
}
  claim @is_weaned or is_counted_from(@herd, @counted_from)

pub fn opening_holdings(ranch: Ranch) -> Holdings {
  claim every class: Class { result.herd.of(class) == ranch.herd.of(class).head }
  claim not result.is_weaned and result.counted_from == result.herd
  claim result.forage.hay == ranch.hay_tons * 2000 and result.cents == ranch.cash * 100
  claim result.forage.stands.size == ranch.pastures.size
  claim every at, pasture in ranch.pastures {
    result.forage.stands[at].pounds == pasture.acres * pasture.standing_per_acre
      and result.forage.stands[at].reserve == pasture.acres * ranch.reserve_per_acre
  }

  stands = ranch.pastures.map(pasture => Stand {
    pounds: pasture.acres * pasture.standing_per_acre,
    reserve: pasture.acres * ranch.reserve_per_acre,
  })

  herd: Herd = by_class(class => ranch.herd.of(class).head)
  Holdings {
    herd,
    counted_from: herd,
    is_weaned: false,
    forage: Forage { stands, hay: ranch.hay_tons * pounds_per_ton },
    cents: ranch.cash * 100,
  }
}

// A week's books. Only this file can make one, so every Week that the page shows balances.
pub type Week {
  pub readonly opening: Holdings,
  pub readonly closing: Holdings,
  pub readonly conditions: Conditions,
  pub readonly sold: Herd,
  pub readonly growth: Int,  // Pounds, less what was lost to weathering.
  pub readonly hay_bought: Pounds,
  pub readonly meal: Meal,
  pub readonly sale_cents: Int,
  pub readonly hay_cents: Int,
  pub readonly upkeep_cents: Int,
}
  // Every pound of grass and hay is accounted for.
  claim grass_in(@closing.forage.stands)
    == grass_in(@opening.forage.stands) + @growth - @meal.grass - @meal.reserve
  claim @closing.forage.hay == @opening.forage.hay + @hay_bought - @meal.hay
  claim if @meal.short > 0 {
    grass_in(@closing.forage.stands) == 0 and @closing.forage.hay == 0
  }
  // Hay is fed only when the spare grass is gone, and the reserve only when the hay is too.
  claim if @meal.hay > 0 or @meal.reserve > 0 { spare_in(@closing.forage.stands) == 0 }
  claim if @meal.reserve > 0 { @closing.forage.hay == 0 }
  // A week that reports no use of the reserve has taken none from any pasture.
  claim if @meal.reserve == 0 {
    keeps_reserves(@opening.forage.stands, @closing.forage.stands)
  }
  // The animals that leave are just those that are paid for, at this week's prices.
  claim every class: Class {
    @closing.herd.of(class) + @sold.of(class) == @opening.herd.of(class)
  }
  claim @sale_cents == worth(@sold, @conditions.cents_per_head)
  claim @closing.cents == @opening.cents + @sale_cents - @hay_cents - @upkeep_cents

pub fn live_week(
  ranch: Ranch,
  week: Int,
  conditions: Conditions,
  orders: Orders,
  opening: Holdings,
) -> Week {
  claim result.opening == opening and result.conditions == conditions
  claim result.sold == pick_for_sale(
    opening.herd, opening.counted_from, result.closing.is_weaned, orders.head_to_sell,
  )
  claim result.hay_bought == orders.tons_to_buy * 2000
  claim result.hay_cents == orders.tons_to_buy * conditions.hay_cents_per_ton

  // Calves stay on their cows until they're ordered off or the usual week comes, and never go back.
  claim (not result.closing.is_weaned)
    == (not opening.is_weaned and not orders.weans and week < ranch.weaning.usual_after)

  // Only a sale of calves on their own starts the count of their share afresh.
  claim result.closing.counted_from
    == if orders.head_to_sell.calves > 0 { result.closing.herd } else { opening.counted_from }

  // Upkeep is paid on just the animals that stay, and the ration on just the weaned calves.
  spec rationed = if result.closing.is_weaned { result.closing.herd.calves } else { 0 }
  claim result.upkeep_cents
    == head_in(result.closing.herd) * ranch.market.upkeep.units
      + 7 * rationed * ranch.weaning.ration_cost.units

  // Only the animals that stay are fed, so one that's sold eats nothing from that week on.
  claim result.meal.need == appetite(ranch, week, result.closing.herd, result.closing.is_weaned)

  // So long as the reserve isn't grazed, the hay makes no difference to the grass.
  spec grown = grow(ranch, conditions, opening.forage.stands).0
  claim result.meal.grass == min(result.meal.need, spare_in(grown))
  claim if result.meal.reserve == 0 {
    result.closing.forage.stands == after_grazing(grown, result.meal.need)
  }

  is_weaned = opening.is_weaned or orders.weans or week >= ranch.weaning.usual_after
  sold = pick_for_sale(opening.herd, opening.counted_from, is_weaned, orders.head_to_sell)
  herd: Herd = by_class(class => opening.herd.of(class) - sold.of(class))
  counted_from = if orders.head_to_sell.calves > 0 { herd } else { opening.counted_from }

  hay_bought = orders.tons_to_buy * pounds_per_ton
  (stands, growth) = grow(ranch, conditions, opening.forage.stands)
  var forage = Forage { stands, hay: opening.forage.hay + hay_bought }
  meal = forage.feed(appetite(ranch, week, herd, is_weaned))

  sale_cents = total(sold, conditions.cents_per_head)
  hay_cents = orders.tons_to_buy * conditions.hay_cents_per_ton
  upkeep_cents = upkeep(ranch, herd, is_weaned)
  cents = opening.cents + sale_cents - hay_cents - upkeep_cents
  closing = Holdings { herd, counted_from, is_weaned, forage, cents }
  Week {
    opening,
    closing,
    conditions,
    sold,
    growth,
    hay_bought,
    meal,
    sale_cents,
    hay_cents,
    upkeep_cents,
  }
}

// The pounds that a herd eats in this week.
pub fn appetite(ranch: Ranch, week: Int, herd: Herd, is_weaned: Bool) -> Pounds {
  claim if head_in(herd) == 0 { result == 0 }
  claim result
    == Class.all.sum(class => herd.of(class) * ranch.herd.of(class).appetite_in(week))
      + nursing_calves(herd, is_weaned) * (ranch.weaning.milk_pounds.units * 7 / 10)

  milk = nursing_calves(herd, is_weaned) * (ranch.weaning.milk_pounds.units * 7 / 10)
  total(herd, by_class(class => ranch.herd.of(class).appetite_in(week))) + milk
}

fn upkeep(ranch: Ranch, herd: Herd, is_weaned: Bool) -> Int {
  ration = if is_weaned { herd.calves * ranch.weaning.ration_cost.units * 7 } else { 0 }
  head_in(herd) * ranch.market.upkeep.units + ration
}

// Returns the pastures after a week's growth and weathering, and the pounds that they gained.
pub fn grow(ranch: Ranch, conditions: Conditions, stands: [Stand]) -> (List<Stand>, Int) {
  claim grass_in(result.0) == grass_in(stands) + result.1
  claim keeps_reserves(stands, result.0)

  var grown = List<Stand>(), gained = 0
  for at, stand in stands {
    pasture = ranch.pastures[at]
    growth: Pounds = pasture.acres * conditions.growth / full_level * pasture.vigor / 100
    change = growth - stand.spare() * ranch.weather.weathering.units / 1000
    grown.push(Stand { ..stand, pounds: stand.pounds + change })
    gained += change
  }

  (grown, gained)
}
