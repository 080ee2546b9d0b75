import test_tabs { BrowserTab, css, open_tab, role }
import time
import ../helpers { enter, fill_in, open_on_touch_screen, open_ranch, saved_in }
import ../model/future { ByFuture }
import ../model/plan { Move }
import ../model/ranch { Market, Stock, Trend }
import ../model/small_ranch { small_ranch }

with test_tabs

fn curve(tab: BrowserTab, future: Str) -> Text {
  tab.attribute(css(".curve path.future-{future}"), "d") else ""
}

test "each field under Rain changes its own assumption" {
  tab = open_ranch([])
  fill_in(tab, "Rain", [
    ("Rain soon comes after", "1"), ("Rain late comes after", "6"), ("Growth in Jun", "50"),
    ("Growth while dry, percent", "20"), ("Growth while dry, weeks", "2"),
    ("Growth after rain, percent", "90"), ("Growth after rain, weeks", "3"),
  ])

  var expected = small_ranch()
  (expected.weather.soon_after, expected.weather.late_after) = (1, 6)
  expected.weather.normal_growth[5] = 50
  expected.weather.growth = Trend { dry_level: 20, dry_weeks: 2, wet_level: 90, wet_weeks: 3 }
  expect saved_in(tab).ranch == expected
  expect tab.texts(css(".key small")) == ["May 10", "Jun 14", "all season"]

  // The top is 110 lb, and with no rain there grow 100, 60 and then 20.
  expect curve(tab, "dry").starts_with("M50,91 L150,455 L250,818")
  expect tab.texts(css(".curve .gridline")) == ["0 lb", "50 lb", "100 lb"]
}

test "each field under Prices changes its own assumption" {
  tab = open_ranch([])
  fill_in(tab, "Prices", [
    ("Cows: price", "222"), ("Cows: value of gain", "111"), ("Cows: buy-back", "3333"),
    ("Trucking and commission", "3.5"), ("Upkeep for each head", "1.75"),
    ("Cattle while dry, weeks", "1"), ("If rain comes late", "133"),
  ])

  var expected = small_ranch()
  expected.herd.cows = Stock { ..expected.herd.cows, price: 222, gain_price: 111, buy_back: 3333 }
  (expected.market.selling_cost, expected.market.upkeep) = (3.5, 1.75)
  expected.market.cattle.dry_weeks = 1
  expected.market.buy_back = ByFuture { soon: 120, late: 133, dry: 100 }
  expect saved_in(tab).ranch == expected
  expect curve(tab, "soon").starts_with("M50,91 L150,545 L250,91")
  expect tab.texts(css(".curve .gridline")) == ["0%", "50%", "100%"]
}

test "each field under Feed changes its own assumption" {
  tab = open_ranch([])
  fill_in(tab, "Feed", [
    ("Hay today, delivered", "150"),
    ("Hay while dry, weeks", "1"),
    ("Hay on hand is worth", "90"),
    ("Spare grass is worth", "25"),
    ("Grazing the reserve costs", "410"),
    ("Missing feed costs", "820"),
  ])

  var expected = small_ranch()
  expected.market = Market {
    ..expected.market,
    hay_price: 150,
    hay_value: 90,
    grass_value: 25,
    reserve_cost: 410,
    shortage_cost: 820,
  }

  expected.market.hay.dry_weeks = 1
  expect saved_in(tab).ranch == expected
  expect curve(tab, "soon").starts_with("M50,545 L150,91 L250,545")
  expect tab.texts(css(".curve .gridline")) == ["$0", "$100", "$200", "$300"]
}

test "leaving the page does just what leaving the field does" {
  set_time_limit(120s)
  (topic, field, typed, kept) = each(
    ("Herd", "Cows: head", "77", "77"),
    ("Herd", "Ranch name", "Lazy J", "Lazy J"),
    ("Herd", "Season length", "45", "8"),
    ("Herd", "First week", "0027-05-03", "2027-05-03"),
    ("Grass", "East: acres", "5", "5"),
    ("Rain", "Growth in Jun", "50", "50"),
    ("Prices", "Upkeep for each head", "1.25", "1.25"),
    ("Feed", "Hay while dry, weeks", "3", "3"),
  )
  tab = open_ranch([])
  tab.click(role(:tab, topic))
  tab.type(field, typed)
  if each(false, true) { tab.close() } else { tab.reload() }

  later = open_tab("/")
  later.click(role(:tab, topic))
  expect later.value(field) == kept
}

const headline = css(".verdict h2")

fn is_in_view(tab: BrowserTab, target: Str) -> Bool { 0.0 <= tab.bounding_box(target).y < 800.0 }

test "a reload or the Back button comes back to the headline or the table that she was reading" {
  set_time_limit(120s)
  tab = open_on_touch_screen(each(390, 1200), 800)
  tab.reload()
  expect is_in_view(tab, headline)
  tab.visit("/?elsewhere")
  tab.back()
  expect is_in_view(tab, headline)

  feed = css("h2", text: "Feed, week by week")
  tab.hover(feed)
  expect is_in_view(tab, feed) and not is_in_view(tab, headline)
  tab.reload()
  expect is_in_view(tab, feed)
}

test "the page comes back just where it was, in any window, even in the middle of an entry" {
  set_time_limit(120s)

  // A test's touch screen, with its larger type, doesn't outlast the Back button.
  tab = open_tab("/")
  tab.resize(each(390, 820, 1366), 800)
  if each(false, true) { tab.type("Cash at the start", "5") }
  place = each(headline, css("#cash h3"), css("#feed-book h2"))
  tab.hover(place)
  was = tab.bounding_box(place).y

  // The browser can be a fraction of a pixel out.
  tab.reload()
  expect (tab.bounding_box(place).y - was).abs() < 1.0
  tab.visit("/?elsewhere")
  tab.back()
  expect (tab.bounding_box(place).y - was).abs() < 1.0
}

test "136 cows that are still being typed on a phone are counted after a reload" {
  set_time_limit(120s)
  tab = open_on_touch_screen(390, 800)
  tab.type("Cows: head", "136")
  tab.reload()
  expect tab.value("Cows: head") == "136"
  expect tab.texts(headline) == ["You can wait until Jul 5 to sell 70 older cows."]
}

test "rain after 52 weeks gives its year" {
  tab = open_tab("/")
  tab.click(role(:tab, "Rain"))
  enter(tab, "Rain soon comes after", "52")
  expect tab.texts(css(".key small")) == ["Apr 17, 2028", "Jul 12", "all season"]
}

test "wherever a date is shown, it has a year just if it's past the season and in a later one" {
  set_time_limit(120s)
  (month, week, date) = each(
    (12, 7, "Jan 19"),        // The season's last week, in the next year.
    (12, 8, "Jan 26, 2028"),  // The week after that.
    (5, 34, "Dec 25"),        // Long after the season, in its own year.
    (5, 35, "Jan 1, 2028"),
  )
  var ranch = small_ranch()
  ranch.start = time.Date { year: 2027, month, day: 1 }
  (ranch.weather.soon_after, ranch.weather.late_after, ranch.weaning.usual_after) =
    (week, week, week)
  tab = open_ranch([Move { id: 1, week, decision: :wean }], ranch: ranch)
  expect tab.texts(css(".key small, .lane .tag")) == [date, date, "all season", date]
  expect tab.attribute("Week to wean early", "aria-valuetext") == date
  expect tab.is_visible("Unless you wean early, calves come off on {date}.")
  tab.click(role(:tab, "Rain"))
  expect tab.is_visible("The drought breaks on {date}, on {date}, or not at all.")
  tab.click("Change: Wean early")
  tab.type("In the week of", date)
  expect tab.value("In the week of") == "{week}"
}

test "rain soon may come after rain late, and is then said to be out of order" {
  tab = open_tab("/")
  tab.click(role(:tab, "Rain"))
  expect tab.count(css(".caution")) == 0
  for weeks in [52, 13] {
    enter(tab, "Rain soon comes after", "{weeks}")
    expect saved_in(tab).ranch.weather.soon_after == weeks
    expect tab.texts(css(".group .caution"))
      == ["These are out of order, since rain soon comes after rain late."]
  }

  enter(tab, "Rain soon comes after", "12")
  expect tab.count(css(".caution")) == 0
}
