// An invented ranch on the northern plains, and a plan that leaves its cow sale a little too late.
import time
import ./future { ByFuture }
import ./herd { ByClass }
import ./plan { Move }
import ./ranch { Market, Pasture, Ranch, Stock, Trend, Weaning, Weather, Wintering }

pub const sample_moves: List<Move> = [
  Move { id: 1, week: 3, decision: :sell(:yearlings, 80) },
  Move { id: 2, week: 7, decision: :buy_hay(60) },
  Move { id: 3, week: 9, decision: :wean },
  Move { id: 4, week: 20, decision: :sell(:older_cows, 70) },
]

pub const sample_ranch = Ranch {
  name: "Dry Fork Ranch",
  start: time.Date { year: 2027, month: 4, day: 19 },
  weeks: 30,
  cash: 60_000,
  hay_tons: 40,
  herd: sample_herd,
  weaning: Weaning { usual_after: 25, milk_pounds: 8, ration_cost: 0.9 },
  pastures: [
    Pasture { id: 1, name: "Creek Bottom", acres: 400, standing_per_acre: 520, vigor: 140 },
    Pasture { id: 2, name: "Home Section", acres: 640, standing_per_acre: 360, vigor: 100 },
    Pasture { id: 3, name: "North Bench", acres: 1100, standing_per_acre: 370, vigor: 95 },
    Pasture { id: 4, name: "The Breaks", acres: 860, standing_per_acre: 380, vigor: 75 },
  ],
  reserve_per_acre: 200,
  weather: Weather {
    soon_after: 5,
    late_after: 12,
    normal_growth: [0, 0, 5, 30, 60, 65, 35, 18, 16, 6, 0, 0],
    growth: Trend { dry_level: 20, dry_weeks: 3, wet_level: 100, wet_weeks: 2 },
    weathering: 0.5,
  },
  market: Market {
    cattle: Trend { dry_level: 75, dry_weeks: 20, wet_level: 95, wet_weeks: 8 },
    hay: Trend { dry_level: 165, dry_weeks: 22, wet_level: 100, wet_weeks: 10 },
    hay_price: 190,
    hay_value: 150,
    grass_value: 40,
    reserve_cost: 350,
    shortage_cost: 700,
    selling_cost: 4,
    upkeep: 2.5,
    buy_back: ByFuture { soon: 115, late: 105, dry: 100 },
  },
  winter: Wintering { weeks: 22, grazable: 80, most_hay_tons: 350 },
}

const sample_herd = ByClass {
  cows: Stock {
    head: 130,
    weight: 1250,
    daily_gain: 0,
    intake: 2.3,
    price: 210,
    gain_price: 150,
    buy_back: 3100,
  },
  older_cows: Stock {
    head: 70,
    weight: 1300,
    daily_gain: 0,
    intake: 2.3,
    price: 155,
    gain_price: 150,
    buy_back: 2100,
  },
  bulls: Stock {
    head: 8,
    weight: 1900,
    daily_gain: 0,
    intake: 2,
    price: 180,
    gain_price: 150,
    buy_back: 6000,
  },
  yearlings: Stock {
    head: 80,
    weight: 650,
    daily_gain: 1.5,
    intake: 2.7,
    price: 320,
    gain_price: 150,
  },
  calves: Stock {
    head: 186,
    weight: 200,
    daily_gain: 1.8,
    intake: 1.6,
    price: 540,
    gain_price: 190,
  },
}
