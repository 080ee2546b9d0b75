// A second model of the ranch, as one plain loop that rounds where the real one does. It checks the
// growth, prices, appetites and order of grazing, which no claim gives exactly. It must share no
// code with the real model, or one slip would change both.
import random
import time
import ./future { Future, by_future }
import ./herd { Class, by_class }
import ./plan { Decision, Move }
import ./ranch {
  Hundredths, Market, Pasture, Ranch, Stock, Tenths, Trend, Weaning, Weather, Weeks, Wintering,
}
import ./season { season_in }
import ./tally { Line }
import ./waiting { Subject, fails_only_in_winter, last_safe_week, try_every_week }
import ./winter { winter_after }

test "every week of a random ranch agrees with the plain model" (seed: u64, future: Future) {
  (ranch, moves) = random_ranch_and_plan(seed)
  expect_agreement(ranch, future, moves)
}

test "a random ranch that buys enough hay agrees too" (
  seed: u64,
  future: Future,
  purchases: [(Weeks, Bool); 3],
) {
  (ranch, others) = random_ranch_and_plan(seed)
  var moves = others
  for (week, only_if_dry) in purchases {
    moves.push(Move {
      id: moves.size,
      week: week % ranch.weeks,
      decision: :buy_enough_hay,
      only_if_dry,
    })

    expect_agreement(ranch, future, moves)
  }
}

test "a ranch with odd or extreme numbers agrees too, and can be tallied" (
  ranch: Ranch,
  moves: List<Move>,
  future: Future,
) {
  expect_agreement(ranch, future, moves)
  expect try_every_week(ranch, moves, :all_sales).size == ranch.weeks
}

fn expect_agreement(ranch: Ranch, future: Future, moves: [Move]) {
  weeks = season_in(ranch, future, moves)
  winter = winter_after(ranch, weeks)
  plain_weeks = plain_season(ranch, future, moves)
  for at, expected in plain_weeks {
    (closing, meal) = (weeks[at].closing, weeks[at].meal)
    actual = PlainWeek {
      head: Class.all.map(class => Int(closing.herd.of(class))),
      grass: closing.forage.stands.map(stand => Int(stand.pounds)),
      hay: closing.forage.hay,
      cents: closing.cents,
      kept_dollars: Line.market_stock.dollars(ranch, future, weeks[..at + 1], winter),
      missing: meal.short,
      is_safe: meal.reserve + meal.short == 0,
    }

    expect actual == expected
  }

  expect plain_winter(ranch, future, plain_weeks) == PlainWinter {
    meals: winter.meals.map(meal => (Int(meal.grass), Int(meal.hay), Int(meal.short))),
    tons: winter.tons_bought,
    hay_cents: winter.hay_cents,
    upkeep_cents: winter.upkeep_cents,
    hay: winter.hay_left,
    spare: winter.spare_left,
  }
}

test "the last safe week of a random ranch is the one that the plain model finds" {
  var deadlines_in_mid_season = 0, weeks_lost_to_winter = 0
  for seed in 0..100 {
    (ranch, moves) = random_ranch_and_plan(u64(seed))
    trials = try_every_week(ranch, moves, Subject.all_sales)
    var expected: Int? = none
    for week in 0..ranch.weeks {
      plan =
        moves.map(move => if move.decision is :sell(_, _) { Move { ..move, week } } else { move })
      seasons = by_future(future => plain_season(ranch, future, plan))
      is_protected = Future.all.all(future => seasons.of(future).all(it => it.is_safe))
      is_fed = Future.all.all(future => {
        plain_winter(ranch, future, seasons.of(future)).meals.all(((_, _, missing)) => missing == 0)
      })

      expect fails_only_in_winter(trials[week]) == (is_protected and not is_fed)
      if is_protected and is_fed { expected = week }
      if is_protected and not is_fed { weeks_lost_to_winter += 1 }
    }

    expect last_safe_week(trials) == expected
    if expected is some(week) and 0 < week < ranch.weeks - 1 { deadlines_in_mid_season += 1 }
  }

  // Ranches that are always safe, or never, would show little.
  expect deadlines_in_mid_season >= 5 and weeks_lost_to_winter >= 5
}

data PlainWeek {
  head: List<Int>,
  grass: List<Int>,
  hay: Int,
  cents: Int,
  kept_dollars: Int,  // What the calves and yearlings are worth, if the season ends with this week.
  missing: Int,
  is_safe: Bool,
}

// This finds enough hay as she used to, by trying tons until the warning goes.
fn plain_season(ranch: Ranch, future: Future, moves: [Move]) -> List<PlainWeek> {
  var enough = List.filled(ranch.weeks, 0)
  for week in 0..ranch.weeks {
    is_dry = week < rain_week(ranch, future)
    made = moves.filter(move => move.week == week and (is_dry or not move.only_if_dry))
    if not made.any(move => move.decision is :buy_enough_hay) { continue }

    so_far = moves.filter(move => move.week <= week)
    var too_few = -1, will_do: Int? = none
    while will_do != too_few + 1 {
      tons = if will_do is some(most) { (too_few + most) / 2 } else { 2 * (too_few + 1) }
      enough[week] = tons
      trial = plain_run(ranch, if is_dry { :dry } else { future }, so_far, enough)
      if trial[week..].all(it => it.is_safe) { will_do = tons } else { too_few = tons }
    }

    enough[week] = too_few + 1
  }

  plain_run(ranch, future, moves, enough)
}

// `enough` has the tons that "Buy enough hay" buys in each week.
fn plain_run(ranch: Ranch, future: Future, moves: [Move], enough: [Int]) -> List<PlainWeek> {
  (weather, market) = (ranch.weather, ranch.market)
  (cows, older_cows, calves) = (Int(Class.cows), Int(Class.older_cows), Int(Class.calves))
  herd = ranch.herd
  stocks = [herd.cows, herd.older_cows, herd.bulls, herd.yearlings, herd.calves]
  reserves = ranch.pastures.map(pasture => pasture.acres * ranch.reserve_per_acre)
  rain = rain_week(ranch, future)

  var head = stocks.map(stock => Int(stock.head))
  var grass = ranch.pastures.map(pasture => pasture.acres * pasture.standing_per_acre)
  var hay = ranch.hay_tons * 2000, cents = ranch.cash * 100, is_weaned = false
  var counted = head, cows_gone = 0, calves_gone = 0
  var weeks = List<PlainWeek>()
  for week in 0..ranch.weeks {
    // The moves come first.
    var asked = [0; 5], bought = enough[week]
    if week == ranch.weaning.usual_after { is_weaned = true }
    for move in moves {
      if move.week != week or (move.only_if_dry and week >= rain) { continue }
      match move.decision {
        :wean => is_weaned = true
        :sell(class, count) => asked[Int(class)] += count
        :buy_hay(tons) => bought += tons
        :buy_enough_hay => {}
      }
    }

    hay += bought * 2000
    cents -= bought * (market.hay_price * level(market.hay, rain, week) / 10)

    mothers = counted[cows] + counted[older_cows]
    leaving = min(asked[cows], head[cows]) + min(asked[older_cows], head[older_cows])
    var with_cows = 0
    if leaving > 0 and not is_weaned {
      cows_gone += leaving
      with_cows = min(counted[calves], mothers) * cows_gone / mothers - calves_gone
      calves_gone += with_cows
    }

    sells_calves_alone = asked[calves] > 0 and head[calves] > with_cows
    asked[calves] += with_cows
    var need = 0, kept_cents = 0
    for class, stock in stocks {
      gained = 7 * week * stock.daily_gain.units / 10
      price_level = level(market.cattle, rain, week)
      sold = min(asked[class], head[class])
      head[class] -= sold
      cents += sold * takings(market, stock, gained, price_level)
      cents -= head[class] * market.upkeep.units
      need += head[class] * (7 * (stock.weight + gained) * stock.intake.units / 1000)
      if class == calves or class == Int(Class.yearlings) {
        gained_by_the_end = 7 * (week + 1) * stock.daily_gain.units / 10
        kept_cents += head[class] * takings(market, stock, gained_by_the_end, price_level)
      }
    }

    if sells_calves_alone { (counted, cows_gone, calves_gone) = (head, 0, 0) }

    if is_weaned {
      cents -= 7 * head[calves] * ranch.weaning.ration_cost.units
    } else {
      nursing = min(head[calves], head[cows] + head[older_cows])
      need += nursing * (7 * ranch.weaning.milk_pounds.units / 10)
    }

    // Then the grass grows.
    day = ranch.start.plus_days(7 * week) else panic("no such date")
    growth = weather.normal_growth[day.month - 1] * level(weather.growth, rain, week)
    for at, pasture in ranch.pastures {
      grass[at] -= max(grass[at] - reserves[at], 0) * weather.weathering.units / 1000
      grass[at] += pasture.acres * growth / 1000 * pasture.vigor / 100
    }

    // Then the herd eats.
    for at in 0..grass.size { eat(edit need, edit grass[at], down_to: reserves[at]) }
    eat(edit need, edit hay)
    is_safe = need == 0
    for edit pounds in grass { eat(edit need, edit pounds) }
    kept_dollars = (kept_cents + 50) / 100
    weeks.push(PlainWeek { head, grass, hay, cents, kept_dollars, missing: need, is_safe })
  }

  weeks
}

data PlainWinter {
  meals: List<(Int, Int, Int)>,  // Each week's grass, hay and missing feed.
  tons: Int,
  hay_cents: Int,
  upkeep_cents: Int,
  hay: Int,
  spare: Int,
}

// This sends for hay as each week needs it, where the real model works out the tons beforehand.
fn plain_winter(ranch: Ranch, future: Future, season: [PlainWeek]) -> PlainWinter {
  (market, last) = (ranch.market, ranch.weeks - 1)
  var spare = 0
  for at, pasture in ranch.pastures {
    spare += max(season[last].grass[at] - pasture.acres * ranch.reserve_per_acre, 0)
  }

  out_of_reach = spare - spare * ranch.winter.grazable / 100
  var meals = List<(Int, Int, Int)>(), hay = season[last].hay, tons = 0, upkeep_cents = 0
  for _ in 0..ranch.winter.weeks {
    var need = 0
    for class, stock in [ranch.herd.cows, ranch.herd.older_cows, ranch.herd.bulls] {
      weight = stock.weight + 7 * last * stock.daily_gain.units / 10
      need += season[last].head[class] * (7 * weight * stock.intake.units / 1000)
      upkeep_cents += season[last].head[class] * market.upkeep.units
    }

    at_first = need
    eat(edit need, edit spare, down_to: out_of_reach)
    after_grass = need
    sent_for = min((max(need - hay, 0) + 1999) / 2000, ranch.winter.most_hay_tons - tons)
    tons += sent_for
    hay += sent_for * 2000
    eat(edit need, edit hay)
    meals.push((at_first - after_grass, after_grass - need, need))
  }

  hay_cents = tons * (market.hay_price * level(market.hay, rain_week(ranch, future), last) / 10)
  PlainWinter { meals, tons, hay_cents, upkeep_cents, hay, spare }
}

fn rain_week(ranch: Ranch, future: Future) -> Int {
  match future {
    :soon => ranch.weather.soon_after
    :late => ranch.weather.late_after
    :dry => ranch.weeks
  }
}

fn takings(market: Market, stock: Stock, gained: Int, price_level: Int) -> Int {
  bid = (stock.weight * stock.price + gained * stock.gain_price) * price_level / 1000
  bid - bid * market.selling_cost.units / 1000
}

fn eat(edit need: Int, edit pounds: Int, down_to: Int = 0) {
  bite = (pounds - down_to).clamp(0, need)
  need -= bite
  pounds -= bite
}

// Where a trend stands, in thousandths.
fn level(trend: Trend, rain: Int, week: Int) -> Int {
  if week < rain { return toward(1000, trend.dry_level, week, trend.dry_weeks) }
  at_rain = toward(1000, trend.dry_level, rain, trend.dry_weeks)
  toward(at_rain, trend.wet_level, week - rain, trend.wet_weeks)
}

fn toward(from: Int, percent: Int, gone: Int, weeks: Int) -> Int {
  if weeks == 0 { 10 * percent } else { from + (10 * percent - from) * min(gone, weeks) / weeks }
}

// A generated Ranch leans to the ends of its ranges, so it's seldom near the edge of its feed.
// These are of a real ranch's size.
pub fn random_ranch_and_plan(seed: u64) -> (Ranch, List<Move>) {
  var dice = random.new(seed)
  trends = List.filled_by(3, _ => Trend {
    dry_level: dice.below(150),
    dry_weeks: dice.below(20),
    wet_level: dice.below(200),
    wet_weeks: dice.below(10),
  })

  var normal_growth: [ranch.Rate; 12] = [0; 12]
  for edit pounds in normal_growth { pounds = dice.below(40) }
  made = Ranch {
    name: "Random",
    start: time.Date { year: 2027, month: 1 + dice.below(12), day: 1 + dice.below(28) },
    weeks: 8 + dice.below(37),
    cash: dice.below(100_000) - 20_000,
    hay_tons: dice.below(60),
    herd: by_class(_ => Stock {
      head: dice.below(60),
      weight: dice.below(1500),
      daily_gain: Tenths.units(dice.below(30)),
      intake: Tenths.units(dice.below(40)),
      price: dice.below(500),
      gain_price: dice.below(200),
      buy_back: dice.below(5000),
    }),
    weaning: Weaning {
      usual_after: dice.below(40),
      milk_pounds: Tenths.units(dice.below(120)),
      ration_cost: Hundredths.units(dice.below(200)),
    },
    pastures: List.filled_by(dice.below(5), id => Pasture {
      id,
      name: "Pasture",
      acres: dice.below(600),
      standing_per_acre: dice.below(700),
      vigor: dice.below(200),
    }),
    reserve_per_acre: dice.below(300),
    weather: Weather {
      soon_after: dice.below(20),
      late_after: dice.below(53),
      normal_growth,
      growth: trends[0],
      weathering: Tenths.units(dice.below(30)),
    },
    market: Market {
      cattle: trends[1],
      hay: trends[2],
      hay_price: dice.below(300),
      hay_value: dice.below(300),
      grass_value: dice.below(100),
      reserve_cost: dice.below(500),
      shortage_cost: dice.below(1000),
      selling_cost: Tenths.units(dice.below(100)),
      upkeep: Hundredths.units(dice.below(500)),
      buy_back: by_future(_ => dice.below(150)),
    },
  }

  moves = List.filled_by(dice.below(12), id => {
    decision: Decision = match dice.below(6) {
      0 => :wean
      1 => :buy_hay(dice.below(50))
      else => :sell(Class.all[dice.below(5)], dice.below(60))
    }

    Move { id, week: dice.below(made.weeks + 2), decision, only_if_dry: dice.below(2) == 0 }
  })

  winter = Wintering {
    weeks: dice.below(31),
    grazable: dice.below(101),
    most_hay_tons: dice.below(150),
  }

  (Ranch { ..made, winter }, moves)
}
