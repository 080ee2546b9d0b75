// A ranch whose numbers are round enough to work through by hand.
import time
import ./future { ByFuture }
import ./herd { ByClass }
import ./plan { Move }
import ./ranch { Amount, Market, Pasture, Ranch, Stock, Trend, Weaning, Weather, Wintering }

// The herd eats 14,000 lb a week, which is 7 tons:
//
//     20 cows at 210       4,200
//     20 older cows at 210 4,200
//     1 bull at 280          280
//     10 yearlings at 140  1,400
//     40 calves at 28      1,120
//     their milk at 70     2,800
//
// There are 30 tons of spare grass over a reserve of 10, and 2 tons of hay. Nothing grows while
// it's dry, and 10 tons a week grow once it has rained. Each dry week takes 5% off the price of
// cattle, and adds 10% to the price of hay. Rain puts both straight back.
pub fn small_ranch() -> Ranch {
  Ranch {
    name: "Test Ranch",
    start: time.Date { year: 2027, month: 5, day: 3 },
    weeks: 8,
    cash: 10_000,
    hay_tons: 2,
    herd: ByClass {
      cows: Stock { head: 20, weight: 1000, daily_gain: 0, intake: 3, price: 200, buy_back: 3000 },
      older_cows: Stock {
        head: 20,
        weight: 1000,
        daily_gain: 0,
        intake: 3,
        price: 100,
        buy_back: 1500,
      },
      bulls: Stock { head: 1, weight: 2000, daily_gain: 0, intake: 2, price: 150, buy_back: 5000 },
      yearlings: Stock { head: 10, weight: 500, daily_gain: 0, intake: 4, price: 300 },
      calves: Stock { head: 40, weight: 200, daily_gain: 0, intake: 2, price: 400 },
    },
    weaning: Weaning { usual_after: 30, milk_pounds: 10, ration_cost: 1 },
    pastures: [
      Pasture { id: 1, name: "East", acres: 100, standing_per_acre: 500, vigor: 150 },
      Pasture { id: 2, name: "West", acres: 100, standing_per_acre: 300, vigor: 50 },
    ],
    reserve_per_acre: 100,
    weather: Weather {
      soon_after: 2,
      late_after: 5,
      normal_growth: [100; 12],
      growth: Trend { dry_level: 0, dry_weeks: 0, wet_level: 100, wet_weeks: 0 },
      weathering: 0,
    },
    market: Market {
      cattle: Trend { dry_level: 50, dry_weeks: 10, wet_level: 100, wet_weeks: 0 },
      hay: Trend { dry_level: 200, dry_weeks: 10, wet_level: 100, wet_weeks: 0 },
      hay_price: 200,
      hay_value: 100,
      grass_value: 10,
      reserve_cost: 300,
      shortage_cost: 1000,
      selling_cost: 0,
      upkeep: 0,
      buy_back: ByFuture { soon: 120, late: 110, dry: 100 },
    },
  }
}

// The 40 cows and the bull eat 8,680 lb in each of four weeks, which is 34,720. With no moves, rain
// soon leaves them 68,000 lb of spare grass and 4,000 of hay. Rain late leaves 12,000 lb of grass,
// and no rain leaves nothing.
pub fn small_ranch_with_winter(most_hay_tons: Amount) -> Ranch {
  Ranch { ..small_ranch(), winter: Wintering { weeks: 4, grazable: 25, most_hay_tons } }
}

// Each of these saves 6,160 lb a week, and the ranch has to save 48,000 if the rain fails. Together
// they leave only the bull and the yearlings, who eat 1,680 lb a week.
pub const cow_sales: List<Move> = [
  Move { id: 1, week: 3, decision: :sell(:older_cows, 20) },
  Move { id: 2, week: 6, decision: :sell(:cows, 20) },
]
