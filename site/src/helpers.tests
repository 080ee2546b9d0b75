// What the page's tests share. In order, that's some ranches, and ways to open the page, fill it
// in, press on it and read it back. The small ranch itself is in model/small_ranch.tests.
import json
import test_tabs { BoundingBox, BrowserTab, css, open_blank_tab, open_tab, role }
import ./model/future { by_future }
import ./model/herd { by_class }
import ./model/plan { Move }
import ./model/ranch { Market, Pasture, Ranch, Stock, Trend }
import ./model/small_ranch { small_ranch }
import ./store { Saved, first_visit, storage_key }

// Here rain calls a move off and grows nothing, so a wet future can be worse than the dry one.
pub fn ranch_with_useless_rain() -> Ranch {
  var ranch = small_ranch()
  ranch.weather.growth.wet_level = 0
  ranch
}

// Every number that multiplies another is as large as its field allows.
pub fn largest_ranch(pastures: Size) -> Ranch {
  var largest = small_ranch()
  steep = Trend { dry_level: 500, dry_weeks: 0, wet_level: 500, wet_weeks: 0 }
  largest.weeks = 44
  largest.herd = by_class(_ => Stock {
    head: 100_000,
    weight: 10_000,
    daily_gain: 100,
    intake: 100,
    price: 10_000,
    gain_price: 10_000,
    buy_back: 1_000_000,
  })

  largest.pastures = List.filled_by(pastures, id => Pasture {
    id,
    name: "Vast",
    acres: 1_000_000,
    standing_per_acre: 10_000,
    vigor: 500,
  })

  (largest.weather.normal_growth, largest.weather.growth) = ([10_000; 12], steep)
  largest.market = Market {
    ..largest.market,
    cattle: steep,
    hay: steep,
    hay_price: 10_000,
    grass_value: 10_000,
    shortage_cost: 10_000,
    buy_back: by_future(_ => 500),
  }

  largest
}

// The sample, as the page saved it before it had a winter.
pub const sample_before_winter = [
  `{"ranch":{"name":"Dry Fork Ranch","start":"2027-04-19","weeks":30,"cash":60000,"hay_tons":40,`,
  `"herd":{"cows":{"head":130,"weight":1250,"daily_gain":0.0,"intake":2.3,"price":210,`,
  `"gain_price":150,"buy_back":3100},"older_cows":{"head":70,"weight":1300,"daily_gain":0.0,`,
  `"intake":2.3,"price":155,"gain_price":150,"buy_back":2100},"bulls":{"head":8,"weight":1900,`,
  `"daily_gain":0.0,"intake":2.0,"price":180,"gain_price":150,"buy_back":6000},`,
  `"yearlings":{"head":80,"weight":650,"daily_gain":1.5,"intake":2.7,"price":320,"gain_price":150,`,
  `"buy_back":0},"calves":{"head":186,"weight":200,"daily_gain":1.8,"intake":1.6,"price":540,`,
  `"gain_price":190,"buy_back":0}},"weaning":{"usual_after":25,"milk_pounds":8.0,`,
  `"ration_cost":0.90},"pastures":[{"id":1,"name":"Creek Bottom","acres":400,`,
  `"standing_per_acre":520,"vigor":140},{"id":2,"name":"Home Section","acres":640,`,
  `"standing_per_acre":360,"vigor":100},{"id":3,"name":"North Bench","acres":1100,`,
  `"standing_per_acre":370,"vigor":95},{"id":4,"name":"The Breaks","acres":860,`,
  `"standing_per_acre":380,"vigor":75}],"reserve_per_acre":200,"weather":{"soon_after":5,`,
  `"late_after":12,"normal_growth":[0,0,5,30,60,65,35,18,16,6,0,0],"growth":{"dry_level":20,`,
  `"dry_weeks":3,"wet_level":100,"wet_weeks":2},"weathering":0.5},`,
  `"market":{"cattle":{"dry_level":75,"dry_weeks":20,"wet_level":95,"wet_weeks":8},`,
  `"hay":{"dry_level":165,"dry_weeks":22,"wet_level":100,"wet_weeks":10},"hay_price":190,`,
  `"hay_value":150,"grass_value":40,"reserve_cost":350,"shortage_cost":700,"selling_cost":4.0,`,
  `"upkeep":2.50,"buy_back":{"soon":115,"late":105,"dry":100}}},"moves":[{"id":1,"week":3,`,
  `"decision":{"sell":["yearlings",80]},"only_if_dry":true},{"id":2,"week":7,`,
  `"decision":{"buy_hay":60},"only_if_dry":true},{"id":3,"week":9,"decision":"wean",`,
  `"only_if_dry":true},{"id":4,"week":20,"decision":{"sell":["older_cows",70]},`,
  `"only_if_dry":true}]}`,
].join("")

// Unless it's given another, this opens the small ranch, whose figures can be worked out by hand.
pub fn open_ranch(moves: List<Move>, ranch: Ranch = small_ranch()) -> BrowserTab {
  tab = open_tab("/")
  tab.store(:local, storage_key, json.encode(Saved { ranch, moves }))
  tab.reload()
  tab
}

// Opens the sample, with a change to its ranch or its plan.
pub fn open_sample_with(make_change: fn(edit Saved)) -> BrowserTab {
  var sample = first_visit
  make_change(edit sample)
  open_ranch(sample.moves, ranch: sample.ranch)
}

// Opens the sample.
pub fn open_on_touch_screen(width: Int, height: Int) -> BrowserTab {
  tab = open_blank_tab()
  tab.add_touch_screen()
  tab.resize(width, height)
  tab.visit("/")
  tab
}

pub const topics = ["Herd", "Grass", "Rain", "Prices", "Feed", "Winter"]

pub fn enter(tab: BrowserTab, field: Str, text: Str) {
  tab.type(field, text)
  tab.press("enter")
}

// Fills in one topic's fields. Each has to show what was entered, and a reload has to change
// nothing.
pub fn fill_in(tab: BrowserTab, topic: Str, entries: [(Str, Str)]) {
  tab.click(role(:tab, topic))
  for (field, text) in entries { enter(tab, field, text) }
  for (field, text) in entries { expect tab.value(field) == text }
  shown = tab.texts(css("main"))

  tab.reload()
  tab.click(role(:tab, topic))
  for (field, text) in entries { expect tab.value(field) == text }
  expect tab.texts(css("main")) == shown
}

pub fn choose(tab: BrowserTab, item: Str) {
  tab.click("Ranch file")
  tab.click(item)
}

pub fn open_file(tab: BrowserTab, bytes: [u8]) {
  choose(tab, "Open a file")
  tab.add_file("ranch.json", "application/json", bytes)
  tab.drop_files(css(".drop-zone"), ["ranch.json"])
}

// The mouse's button or a finger, which is down at a point of its target.
pub type Press { tab: BrowserTab, target: Text, x: F64, y: F64, by_finger: Bool }

pub fn press_on(tab: BrowserTab, target: Str, x: F64, y: F64, by_finger: Bool = false) -> Press {
  if by_finger {
    tab.finger_down(target, x, y)
  } else {
    tab.point_at(target, x, y)
    tab.pointer_down()
  }

  Press { tab, target, x, y, by_finger }
}

pub fn Press.move_to(self, target: Str, x: F64, y: F64) {
  if @by_finger { @tab.finger_move(target, x, y) } else { @tab.point_at(target, x, y) }
}

// This is measured from where the press began.
pub fn Press.move_by(self, right: F64, down: F64) { @move_to(@target, @x + right, @y + down) }

pub fn Press.let_go(self) {
  if @by_finger { @tab.finger_up() } else { @tab.pointer_up() }
}

// Presses near the target's end, where a date has its calendar, and lets go there even if it has
// moved.
pub fn click_in_place(tab: BrowserTab, target: Str, by_finger: Bool = false) {
  box = tab.bounding_box(target)
  press_on(tab, target, box.width - 16.0, box.height / 2.0, by_finger: by_finger).let_go()
}

// The line that the sample's sale of older cows slides along.
pub const sale_line = css("[data-move='4'] .plot")

// This far down a lane's line is the middle of its dot.
pub const lane_middle = 13.0

// How far along a chart or a lane the middle of this week is.
pub fn x_of(tab: BrowserTab, week: Int) -> F64 {
  weeks = (tab.attribute("Cursor", "max")?.to_int() else panic("there's no cursor")) + 1
  tab.bounding_box(css("#axis .plot")).width * (F64(week) + 0.5) / F64(weeks)
}

// Begins `x` along the target, at the height of a lane's dot.
pub fn drag(tab: BrowserTab, target: Str, x: F64, right: F64, down: F64, by_finger: Bool = false) {
  press = press_on(tab, target, x, lane_middle, by_finger: by_finger)
  press.move_by(right, down)
  press.let_go()
}

pub const headline = css(".verdict h2")

// What a band reads under the cursor, for rain soon, rain late and no rain.
pub fn readout(tab: BrowserTab, band: Str) -> List<Text> { tab.texts(css("{band} .readout dd")) }

pub fn lane(tab: BrowserTab, id: Int) -> List<Text> { readout(tab, "[data-move='{id}']") }

// The date beside each move's dot.
pub fn dates(tab: BrowserTab) -> List<Text> { tab.texts(css(".lane .tag")) }

pub const sample_dates: List<Text> = ["May 10", "Jun 7", "Jun 21", "Sep 6"]

// The line that a topic's small chart draws for one future.
pub fn curve(tab: BrowserTab, future: Str) -> Text {
  tab.attribute(css(".curve path.future-{future}"), "d") else ""
}

// Each row of one of the tables at the foot of the page, as in "Hay on hand | $500 | $500 | $0".
pub fn rows(tab: BrowserTab, book: Str) -> List<Text> {
  width = tab.texts(css("{book} th")).count(heading => not heading.is_empty())
  cells = tab.texts(css("{book} tbody td")).filter(cell => not cell.is_empty())
  List.filled_by(cells.size / width, row => cells[row * width..(row + 1) * width].join(" | "))
}

// One line of "How the season adds up", for rain soon, rain late and no rain.
pub fn season_line(tab: BrowserTab, label: Str) -> List<Text> {
  row = rows(tab, "#season-book").first_where(it => it.starts_with("{label} | "))
    else panic("there's no line called {label}")
  row.split_text(" | ").list()[1..].map(figure => "{figure}")
}

pub fn focused(tab: BrowserTab) -> Text? {
  if tab.count(css(":focus")) > 0 { tab.name_of(css(":focus")) } else { none }
}

pub fn messages(tab: BrowserTab) -> List<Text> { tab.texts(css("#notices span, .toast")) }

pub fn saved_in(tab: BrowserTab) -> Saved {
  saved = json.try_decode<Saved>(tab.stored(:local, storage_key) else "")
  saved?.contents() else panic("nothing is saved")
}

pub fn is_inside(inner: BoundingBox, outer: BoundingBox, room_beside: F64 = 0.0) -> Bool {
  outer.x <= inner.x - room_beside
    and inner.x + inner.width + room_beside <= outer.x + outer.width
    and outer.y <= inner.y
    and inner.y + inner.height <= outer.y + outer.height
}
