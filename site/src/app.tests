import test_tabs { BrowserTab, css, open_tab, role }
import ./helpers {
  dates, headline, lane, largest_ranch, open_on_touch_screen, open_ranch, open_sample_with,
  season_line, topics, x_of,
}
import ./model/plan { Move }
import ./model/ranch { Wintering }
import ./model/small_ranch { cow_sales }
import ./model/waiting { last_safe_week, try_every_week }

with test_tabs

test "the example in README.md runs as it's shown" {
  set_time_limit(120s)
  tab = open_tab("/")
  expect tab.value("First week") == "2027-04-19" and dates(tab)[3] == "Sep 6"
  expect tab.texts(headline) == ["You can wait until Aug 2 to sell 70 older cows."]
  expect tab.texts(css("#standing, #stakes")) == [
    "As planned, your spare grass and hay run out in the week of Nov 1 if the rain fails.",
    "until Aug 2 gains $13,843 if rain comes soon, loses $34,821 if rain comes late, and loses $69,550 if the rain fails.",
  ]

  tab.point_at(css("#waiting .plot"), x_of(tab, 20), 50.0)
  expect tab.is_visible("Week of Sep 6") and tab.count(css(".unsafe[data-week='20']")) == 1
  expect tab.texts(css("#stakes b"))[2] == "loses $91,138"
  expect season_line(tab, "Where you end up")[2] == "$229,385"

  tab.click("Move it to Aug 2")
  expect dates(tab)[3] == "Aug 2" and season_line(tab, "Where you end up")[2] == "$250,973"
  expect tab.texts(css("#standing")) == [
    "As planned, the herd is fed until turnout and the reserve is never grazed, in all three futures.",
  ]
}

test "nothing runs off the side of a phone or a laptop" {
  set_time_limit(120s)
  tab = open_tab("/")
  for width in [360, 1280] {
    tab.resize(width, 800)
    for topic in topics {
      tab.click(role(:tab, topic))
      expect not tab.overflows_horizontally(css("html"))
    }
  }
}

test "moving the sale changes where she ends up by just what the chart said it would" {
  tab = open_ranch([Move { ..cow_sales[0], week: 0 }])
  expect season_line(tab, "Where you end up") == ["$41,786", "$44,486", "$36,214"]
  tab.type("Cursor", "2")
  promised: List<Text> = ["gains $15,754", "loses $3,661", "loses $5,320"]
  expect tab.texts(css("#stakes b")) == promised

  tab.type("Week to sell 20 older cows", "2")
  expect season_line(tab, "Where you end up") == ["$57,540", "$40,825", "$30,894"]
  expect tab.texts(css("#stakes b")) == promised
}

test "the largest numbers that can be entered are still charted" {
  set_time_limit(120s)
  moves: List<Move> = [
    Move { id: 1, week: 1, decision: :sell(:cows, 100_000) },
    Move { id: 2, week: 1, decision: :buy_hay(1_000_000) },
  ]

  var ranch = largest_ranch(each(0, 12))
  ranch.winter = Wintering { weeks: each(0, 30), grazable: 100, most_hay_tons: 1_000_000 }
  tab = open_ranch(moves, ranch: ranch)
  expect tab.count(css("#waiting path")) == 3 and tab.count(css("#season-book tbody tr")) == 13
}

test "the grass on a hundred of the largest pastures can be priced" {
  set_time_limit(120s)
  var ranch = largest_ranch(100)
  ranch.winter = Wintering { weeks: each(0, 30), grazable: 100, most_hay_tons: 1_000_000 }
  expect last_safe_week(try_every_week(ranch, [], :all_sales)) == 43
}

test "the largest herd can buy more hay than could be typed in, with such a move in every week" {
  set_time_limit(120s)
  moves = List.filled_by(44, week => Move {
    id: week,
    week,
    decision: :buy_enough_hay,
    only_if_dry: false,
  })

  tab = open_ranch(moves, ranch: largest_ranch(0))

  // 500,000 head eat their average weight of 25,050 lb on each of 308 days. Milk takes 105,000
  // tons, and the stack has 2.
  expect lane(tab, 0)[2] == "1,928,954,998 tons" and lane(tab, 43)[2] == "none needed"
  expect tab.count(css("#waiting path")) == 3 and tab.count(css("#waiting .unsafe")) == 0
}

test "clicking and typing at random never breaks the page" {
  set_time_limit(120s)
  open_ranch(cow_sales).run_random_steps(120)
}

test "the dates that stay at the top never cover a control that the keyboard has reached" {
  set_time_limit(120s)
  tab = open_tab("/")
  tab.resize(each(360, 1366), 700)
  tab.focus("Feed: No rain")
  tab.focus("Pastures: Rain soon")
  while not tab.is_focused("Cursor") {
    axis = tab.bounding_box(css("#axis"))
    expect tab.bounding_box(css(":focus")).y >= axis.y + axis.height
    tab.press("shift+tab")
  }
}

test "the winter's tables, and the word on an unsafe week, fit a phone and a laptop" {
  set_time_limit(120s)
  tab = open_sample_with(it => it.ranch.winter.most_hay_tons = 300)
  tab.type("Cursor", "13")
  expect tab.has_text(css(".safety"), "only because of the winter")
  for width in [360, 700, 1280] {
    tab.resize(width, 800)
    for part in ["html", "#winter-book > div", "#feed-book > div"] {
      expect not tab.overflows_horizontally(css(part))
    }

    safety = tab.bounding_box(css(".safety"))
    for other in tab.bounding_boxes(css("#waiting :is(.plot, .band-title, dd)")) {
      expect not safety.overlaps(other)
    }
  }
}

fn is_in_view(tab: BrowserTab, target: Str) -> Bool { 0.0 <= tab.bounding_box(target).y < 800.0 }

test "a reload or the Back button comes back to the headline or the table that she was reading" {
  set_time_limit(120s)
  tab = open_on_touch_screen(each(390, 1200), 800)
  tab.reload()
  expect is_in_view(tab, headline)
  tab.visit("/?elsewhere")
  tab.back()
  expect is_in_view(tab, headline)

  feed = css("h2", text: "Feed, week by week")
  tab.hover(feed)
  expect is_in_view(tab, feed) and not is_in_view(tab, headline)
  tab.reload()
  expect is_in_view(tab, feed)
}

test "the page comes back just where it was, in any window, even in the middle of an entry" {
  set_time_limit(120s)

  // A test's touch screen, with its larger type, doesn't outlast the Back button.
  tab = open_tab("/")
  tab.resize(each(390, 820, 1366), 800)
  if each(false, true) { tab.type("Cash at the start", "5") }
  place = each(headline, css("#cash h3"), css("#feed-book h2"))
  tab.hover(place)
  was = tab.bounding_box(place).y

  // The browser can be a fraction of a pixel out.
  tab.reload()
  expect (tab.bounding_box(place).y - was).abs() < 1.0
  tab.visit("/?elsewhere")
  tab.back()
  expect (tab.bounding_box(place).y - was).abs() < 1.0
}
