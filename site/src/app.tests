import test_tabs { css, open_tab, role }
import ./helpers { cow_sales, open_ranch }
import ./model/future { by_future }
import ./model/herd { by_class }
import ./model/plan { Move }
import ./model/ranch { Market, Pasture, Ranch, Stock, Trend }
import ./model/small_ranch { small_ranch }
import ./model/waiting { last_safe_week, try_every_week }

with test_tabs

test "nothing runs off the side of a phone or a laptop" {
  set_time_limit(120s)
  tab = open_tab("/")
  for width in [360, 1280] {
    tab.resize(width, 800)
    for topic in ["Herd", "Grass", "Rain", "Prices", "Feed"] {
      tab.click(role(:tab, topic))
      expect not tab.overflows_horizontally(css("html"))
    }
  }
}

test "moving the sale changes where she ends up by just what the chart said it would" {
  tab = open_ranch([Move { ..cow_sales[0], week: 0 }])
  last_line = css("#season-book tbody tr:last-child td")
  expect tab.texts(last_line) == ["Where you end up", "$41,786", "$44,486", "$36,214"]
  tab.type("Cursor", "2")
  promised: List<Text> = ["gains $15,754", "loses $3,661", "loses $5,320"]
  expect tab.texts(css("#stakes b")) == promised

  tab.type("Week to sell 20 older cows", "2")
  expect tab.texts(last_line) == ["Where you end up", "$57,540", "$40,825", "$30,894"]
  expect tab.texts(css("#stakes b")) == promised
}

// Every number that multiplies another is as large as its field allows.
fn largest_ranch(pastures: Size) -> Ranch {
  var largest = small_ranch()
  steep = Trend { dry_level: 500, dry_weeks: 0, wet_level: 500, wet_weeks: 0 }
  largest.weeks = 44
  largest.herd = by_class(_ => Stock {
    head: 100_000,
    weight: 10_000,
    daily_gain: 100,
    intake: 100,
    price: 10_000,
    gain_price: 10_000,
    buy_back: 1_000_000,
  })

  largest.pastures = List.filled_by(pastures, id => Pasture {
    id,
    name: "Vast",
    acres: 1_000_000,
    standing_per_acre: 10_000,
    vigor: 500,
  })

  (largest.weather.normal_growth, largest.weather.growth) = ([10_000; 12], steep)
  largest.market = Market {
    ..largest.market,
    cattle: steep,
    hay: steep,
    hay_price: 10_000,
    grass_value: 10_000,
    shortage_cost: 10_000,
    buy_back: by_future(_ => 500),
  }

  largest
}

test "the largest numbers that can be entered are still charted" {
  moves: List<Move> = [
    Move { id: 1, week: 1, decision: :sell(:cows, 100_000) },
    Move { id: 2, week: 1, decision: :buy_hay(1_000_000) },
  ]

  tab = open_ranch(moves, ranch: largest_ranch(each(0, 12)))
  expect tab.count(css("#waiting path")) == 3 and tab.count(css("#season-book tbody tr")) == 11
}

test "the grass on a hundred of the largest pastures can be priced" {
  set_time_limit(120s)
  expect last_safe_week(try_every_week(largest_ranch(100), [], :all_sales)) == 43
}

test "clicking and typing at random never breaks the page" {
  set_time_limit(120s)
  open_ranch(cow_sales).run_random_steps(120)
}

test "the dates that stay at the top never cover a control that the keyboard has reached" {
  set_time_limit(120s)
  tab = open_tab("/")
  tab.resize(each(360, 1366), 700)
  tab.focus("Feed: No rain")
  tab.focus("Pastures: Rain soon")
  while not tab.is_focused("Cursor") {
    axis = tab.bounding_box(css("#axis"))
    expect tab.bounding_box(css(":focus")).y >= axis.y + axis.height
    tab.press("shift+tab")
  }
}
