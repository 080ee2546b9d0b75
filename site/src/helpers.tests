// Opens the page on the small ranch, whose figures can be worked out by hand.
import json
import test_tabs { BrowserTab, css, open_tab }
import ./model/future { by_future }
import ./model/herd { by_class }
import ./model/plan { Move }
import ./model/ranch { Market, Pasture, Ranch, Stock, Trend }
import ./model/small_ranch { small_ranch }
import ./store { Saved, storage_key }

pub fn open_ranch(moves: List<Move>, ranch: Ranch = small_ranch()) -> BrowserTab {
  tab = open_tab("/")
  tab.store(:local, storage_key, json.encode(Saved { ranch, moves }))
  tab.reload()
  tab
}

// What a band reads under the cursor, for rain soon, rain late and no rain.
pub fn readout(tab: BrowserTab, band: Str) -> List<Text> { tab.texts(css("{band} .readout dd")) }

pub fn lane(tab: BrowserTab, id: Int) -> List<Text> { readout(tab, "[data-move='{id}']") }

// Each of these saves 6,160 lb a week, and the ranch has to save 48,000 if the rain fails.
pub const cow_sales: List<Move> = [
  Move { id: 1, week: 3, decision: :sell(:older_cows, 20) },
  Move { id: 2, week: 6, decision: :sell(:cows, 20) },
]

// Here rain calls a move off and grows nothing, so a wet future can be worse than the dry one.
pub fn ranch_with_useless_rain() -> Ranch {
  var ranch = small_ranch()
  ranch.weather.growth.wet_level = 0
  ranch
}

pub fn enter(tab: BrowserTab, field: Str, text: Str) {
  tab.type(field, text)
  tab.press("enter")
}

pub fn saved_in(tab: BrowserTab) -> Saved {
  saved = json.try_decode<Saved>(tab.stored(:local, storage_key) else "")
  saved?.contents() else panic("nothing is saved")
}

pub fn choose(tab: BrowserTab, item: Str) {
  tab.click("Ranch file")
  tab.click(item)
}

pub fn open_file(tab: BrowserTab, bytes: [u8]) {
  choose(tab, "Open a file")
  tab.add_file("ranch.json", "application/json", bytes)
  tab.drop_files(css(".drop-zone"), ["ranch.json"])
}

// Every number that multiplies another is as large as its field allows.
pub fn largest_ranch(pastures: Size) -> Ranch {
  var largest = small_ranch()
  steep = Trend { dry_level: 500, dry_weeks: 0, wet_level: 500, wet_weeks: 0 }
  largest.weeks = 44
  largest.herd = by_class(_ => Stock {
    head: 100_000,
    weight: 10_000,
    daily_gain: 100,
    intake: 100,
    price: 10_000,
    gain_price: 10_000,
    buy_back: 1_000_000,
  })

  largest.pastures = List.filled_by(pastures, id => Pasture {
    id,
    name: "Vast",
    acres: 1_000_000,
    standing_per_acre: 10_000,
    vigor: 500,
  })

  (largest.weather.normal_growth, largest.weather.growth) = ([10_000; 12], steep)
  largest.market = Market {
    ..largest.market,
    cattle: steep,
    hay: steep,
    hay_price: 10_000,
    grass_value: 10_000,
    shortage_cost: 10_000,
    buy_back: by_future(_ => 500),
  }

  largest
}
