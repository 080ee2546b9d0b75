// All that the rancher tells the model. The model has no numbers of its own, so each assumption is
// a field here. The limits are far past any real ranch, and keep the arithmetic from overflowing.
import json { Json }
import time
import ./future { ByFuture }
import ./herd { ByClass, Head }

pub type Tenths = Decimal(1)
pub type Hundredths = Decimal(2)

pub type Amount = Int where 0 <= it <= 1_000_000
pub type Rate = Int where 0 <= it <= 10_000
pub type Percent = Int where 0 <= it <= 500
pub type Fine = Tenths where 0 <= it <= 100
pub type Fee = Hundredths where 0 <= it <= 1000
pub type Weeks = Int where 0 <= it <= 52

pub type Balance = Int where -100_000_000 <= it <= 100_000_000

// The model has no calving, so a season stops short of next spring's.
pub type SeasonLength = Int where 8 <= it <= 44

pub type WinterLength = Int where 0 <= it <= 30
pub type Share = Int where 0 <= it <= 100

pub type StartDate = time.Date where 1900 <= it.year <= 2999

pub data Ranch {
  name: Text,
  start: StartDate,
  weeks: SeasonLength,
  cash: Balance,
  hay_tons: Amount,
  herd: ByClass<Stock>,
  weaning: Weaning,
  pastures: List<Pasture>,
  reserve_per_acre: Rate,
  weather: Weather,
  market: Market,

  // A ranch that was saved before the page had a winter opens with this, and so keeps its figures.
  winter: Wintering = Wintering { weeks: 0, grazable: 80, most_hay_tons: 350 },
}

pub Ranch is Json

pub data Stock {
  head: Head,
  weight: Rate,          // Pounds, at the start of the season.
  daily_gain: Fine,      // Pounds.
  intake: Fine,          // A day's forage, as a percentage of body weight.
  price: Rate,           // Dollars a hundredweight, which is also cents a pound.
  gain_price: Rate = 0,  // The same for weight that it puts on, which is worth less.
  buy_back: Amount = 0,  // Dollars a head, for breeding stock.
}

pub data Weaning {
  usual_after: Weeks,
  milk_pounds: Fine,  // The extra forage that a cow eats each day while she has a calf on her.
  ration_cost: Fee,   // Dollars a day, for what a weaned calf gets in place of milk.
}

pub data Pasture {
  key id: Int,
  name: Text,
  acres: Amount,
  standing_per_acre: Rate,
  vigor: Percent,  // Its growth, against the ranch's normal curve.
}

pub data Weather {
  soon_after: Weeks,
  late_after: Weeks,
  normal_growth: [Rate; 12],  // Pounds an acre each week, from January on.
  growth: Trend,
  weathering: Fine,  // The percentage of spare grass that's trampled or blown away each week.
}

// A level that starts at 100%, slides one way while it's dry, and another once it has rained.
pub data Trend { dry_level: Percent, dry_weeks: Weeks, wet_level: Percent, wet_weeks: Weeks }

pub data Market {
  cattle: Trend,
  hay: Trend,
  hay_price: Rate,  // Dollars a ton, as are the next four.
  hay_value: Rate,
  grass_value: Rate,
  reserve_cost: Rate,
  shortage_cost: Rate,
  selling_cost: Fine,  // A percentage of the sale.
  upkeep: Fee,         // Dollars a head each week.
  buy_back: ByFuture<Percent>,
}

pub data Wintering {
  weeks: WinterLength,    // From the season's end until turnout.
  grazable: Share,        // The percentage of the spare grass that the herd can get at.
  most_hay_tons: Amount,  // What can be bought as the season ends, whatever the moves have bought.
}

// Weeks are counted from 0, and each is known by its first day.
pub fn Ranch.date_of(self, week: Int) -> time.Date {
  @start.plus_days(7 * week) else panic("the season runs past the end of the calendar")
}

pub fn Stock.weight_in(self, week: Int) -> Int { @weight + @daily_gain.units * 7 * week / 10 }

// The pounds of forage that one animal eats in this week.
pub fn Stock.appetite_in(self, week: Int) -> Int { @weight_in(week) * @intake.units * 7 / 1000 }
