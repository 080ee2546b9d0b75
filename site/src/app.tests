import test_tabs { BoundingBox, css, open_tab, role }
import ./helpers { is_inside, lane, largest_ranch, open_ranch, open_sample_with, season_line }
import ./model/plan { Move }
import ./model/ranch { Wintering }
import ./model/small_ranch { cow_sales }
import ./model/waiting { last_safe_week, try_every_week }

with test_tabs

const topics = ["Herd", "Grass", "Rain", "Prices", "Feed", "Winter"]

test "nothing runs off the side of a phone or a laptop" {
  set_time_limit(120s)
  tab = open_tab("/")
  for width in [360, 1280] {
    tab.resize(width, 800)
    for topic in topics {
      tab.click(role(:tab, topic))
      expect not tab.overflows_horizontally(css("html"))
    }
  }
}

test "moving the sale changes where she ends up by just what the chart said it would" {
  tab = open_ranch([Move { ..cow_sales[0], week: 0 }])
  expect season_line(tab, "Where you end up") == ["$41,786", "$44,486", "$36,214"]
  tab.type("Cursor", "2")
  promised: List<Text> = ["gains $15,754", "loses $3,661", "loses $5,320"]
  expect tab.texts(css("#stakes b")) == promised

  tab.type("Week to sell 20 older cows", "2")
  expect season_line(tab, "Where you end up") == ["$57,540", "$40,825", "$30,894"]
  expect tab.texts(css("#stakes b")) == promised
}

test "the largest numbers that can be entered are still charted" {
  set_time_limit(120s)
  moves: List<Move> = [
    Move { id: 1, week: 1, decision: :sell(:cows, 100_000) },
    Move { id: 2, week: 1, decision: :buy_hay(1_000_000) },
  ]

  var ranch = largest_ranch(each(0, 12))
  ranch.winter = Wintering { weeks: each(0, 30), grazable: 100, most_hay_tons: 1_000_000 }
  tab = open_ranch(moves, ranch: ranch)
  expect tab.count(css("#waiting path")) == 3 and tab.count(css("#season-book tbody tr")) == 13
}

test "the grass on a hundred of the largest pastures can be priced" {
  set_time_limit(120s)
  var ranch = largest_ranch(100)
  ranch.winter = Wintering { weeks: each(0, 30), grazable: 100, most_hay_tons: 1_000_000 }
  expect last_safe_week(try_every_week(ranch, [], :all_sales)) == 43
}

test "the largest herd can buy more hay than could be typed in, with such a move in every week" {
  set_time_limit(120s)
  moves = List.filled_by(44, week => Move {
    id: week,
    week,
    decision: :buy_enough_hay,
    only_if_dry: false,
  })

  tab = open_ranch(moves, ranch: largest_ranch(0))

  // 500,000 head eat their average weight of 25,050 lb on each of 308 days. Milk takes 105,000
  // tons, and the stack has 2.
  expect lane(tab, 0)[2] == "1,928,954,998 tons" and lane(tab, 43)[2] == "none needed"
  expect tab.count(css("#waiting path")) == 3 and tab.count(css("#waiting .unsafe")) == 0
}

test "clicking and typing at random never breaks the page" {
  set_time_limit(120s)
  open_ranch(cow_sales).run_random_steps(120)
}

test "the dates that stay at the top never cover a control that the keyboard has reached" {
  set_time_limit(120s)
  tab = open_tab("/")
  tab.resize(each(360, 1366), 700)
  tab.focus("Feed: No rain")
  tab.focus("Pastures: Rain soon")
  while not tab.is_focused("Cursor") {
    axis = tab.bounding_box(css("#axis"))
    expect tab.bounding_box(css(":focus")).y >= axis.y + axis.height
    tab.press("shift+tab")
  }
}

test "the winter's tables, and the word on an unsafe week, fit a phone and a laptop" {
  set_time_limit(120s)
  tab = open_sample_with(it => it.ranch.winter.most_hay_tons = 300)
  tab.type("Cursor", "13")
  expect tab.has_text(css(".safety"), "only because of the winter")
  for width in [360, 700, 1280] {
    tab.resize(width, 800)
    for part in ["html", "#winter-book > div", "#feed-book > div"] {
      expect not tab.overflows_horizontally(css(part))
    }

    safety = tab.bounding_box(css(".safety"))
    for other in tab.bounding_boxes(css("#waiting :is(.plot, .band-title, dd)")) {
      expect not safety.overlaps(other)
    }
  }
}

test "the panel beside the charts has nothing to scroll sideways" {
  set_time_limit(120s)
  (width, height) = each((1240, 800), (1366, 768), (1920, 950))
  tab = open_tab("/")
  tab.resize(width, height)
  for topic in topics {
    tab.click(role(:tab, topic))
    expect not tab.overflows_horizontally(css("#assumptions"))
  }
}

test "no part of any topic overflows, and each control has room for its focus ring" {
  set_time_limit(120s)
  tab = if each(true, false) { open_tab("/") } else { open_ranch([], ranch: largest_ranch(2)) }
  width = each(360, 1239, 1240)
  tab.resize(width, 600)
  for topic in topics {
    tab.click(role(:tab, topic))
    for part in ["#assumptions", "[role=tablist]", ".groups", ".class-table"] {
      expect tab.count(css(part)) == 0 or not tab.overflows_horizontally(css(part))
    }

    // The panel clips what's in it only where it's beside the charts, and a cell always does.
    panel = tab.bounding_box(css("#assumptions"))
    for (parts, ring) in [
      (".groups", 8.0),
      (".groups :is(input, button, small, .class-table)", 4.0),
    ] {
      for box in tab.bounding_boxes(css(parts)) {
        // The panel may scroll up and down, so only its sides count.
        sides = BoundingBox { ..panel, y: box.y, height: box.height }
        expect is_inside(box, sides, room_beside: if width >= 1240 { ring } else { 0.0 })
      }
    }

    if tab.count(css(".class-table")) == 0 { continue }
    cells = tab.bounding_boxes(css(".class-table td:has(input)"))
    for i, box in tab.bounding_boxes(css(".class-table input")) {
      expect is_inside(box, cells[i], room_beside: 2.0)
    }
  }
}
