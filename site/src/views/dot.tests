import test_tabs { BrowserTab, css, open_tab }
import ../helpers {
  dates, drag, lane_middle, open_on_touch_screen, open_ranch, press_on, sale_line, sample_dates,
  season_line, x_of,
}
import ../model/plan { Move }
import ../model/ranch { Weeks }

with test_tabs

test "a swipe up or down on a lane scrolls the page, and leaves the sale on Sep 6" {
  set_time_limit(120s)
  tab = open_on_touch_screen(390, 800)
  for week in [7, 20] {
    for down in [-150.0, 100.0] {
      tab.focus("Change: Sell 70 older cows")
      top = tab.bounding_box(css("main")).y
      drag(tab, sale_line, x_of(tab, week), 0.0, down, by_finger: true)
      expect dates(tab) == sample_dates and tab.is_disabled("Undo")
      expect (tab.bounding_box(css("main")).y - top) * down > 0.0
    }
  }

  tab.reload()
  expect dates(tab) == sample_dates and tab.has_text(css("#standing"), "in the week of Nov 1 ")
}

test "dragging the dot to Aug 2, by finger or mouse, moves the sale in one step" {
  set_time_limit(120s)
  tab = open_on_touch_screen(390, 800)
  (from, to) = (x_of(tab, 20), x_of(tab, 15))
  drag(tab, sale_line, from, to - from, 0.0, by_finger: each(false, true))
  expect dates(tab) == ["May 10", "Jun 7", "Jun 21", "Aug 2"]
  tab.click("Undo")
  expect dates(tab) == sample_dates and tab.is_disabled("Undo")
}

test "a click on the words May 10 leaves the yearlings' sale there" {
  set_time_limit(120s)
  tab = open_tab("/")
  tab.resize(1920, 950)
  line = css("[data-move='1'] .plot")
  words = tab.bounding_box(css("[data-move='1'] .tag span"))
  drag(tab, line, words.x + words.width / 2.0 - tab.bounding_box(line).x, 0.0, 0.0)
  expect dates(tab) == sample_dates and tab.is_disabled("Undo")
}

// Each of these is how far a press travels, to the right and down.
const not_sideways: List<(F64, F64)> = [
  (0.0, 0.0), (3.0, 0.0), (0.0, -60.0), (-25.0, 60.0), (25.0, -60.0),
]

const sideways: List<(F64, F64)> = [(30.0, 0.0), (-30.0, 10.0)]

test "no press on a lane changes the plan, unless it's on the dot and goes sideways" {
  set_time_limit(240s)
  (width, by_finger) = each((360, true), (360, false), (1366, false))
  tab = open_on_touch_screen(width, 800)
  dot = x_of(tab, 20)
  on_the_dot: List<F64> = [dot - 7.0, dot, dot + 7.0]
  for x in on_the_dot + [x_of(tab, 4), dot - 30.0, dot + 22.0] {
    for (right, down) in not_sideways + sideways.filter(_ => not on_the_dot.has(x)) {
      tab.focus("Change: Sell 70 older cows")
      drag(tab, sale_line, x, right, down, by_finger: by_finger)
      expect (x, right, down, dates(tab)) == (x, right, down, sample_dates)
    }
  }

  expect tab.is_disabled("Undo")
}

test "a dot goes as many weeks as it's dragged, wherever it's held, and stops at the season's ends" {
  set_time_limit(240s)
  (width, by_finger) = each((360, true), (1366, false))
  tab = open_on_touch_screen(width, 800)
  for off_center in [-7.0, 7.0] {
    for (weeks, date) in [(-22, "Apr 19"), (-3, "Aug 16"), (2, "Sep 20"), (11, "Nov 8")] {
      (x, right) = (x_of(tab, 20) + off_center, x_of(tab, 20 + weeks) - x_of(tab, 20))
      drag(tab, sale_line, x, right, 4.0, by_finger: by_finger)
      expect dates(tab) == ["May 10", "Jun 7", "Jun 21", date]
      tab.click("Undo")
      expect dates(tab) == sample_dates and tab.is_disabled("Undo")
    }
  }
}

test "a drag that the browser takes over leaves the move where it was" {
  set_time_limit(120s)
  tab = open_on_touch_screen(390, 800)
  press = press_on(tab, sale_line, x_of(tab, 20), lane_middle, by_finger: true)
  press.move_to(sale_line, x_of(tab, 15), lane_middle)
  expect dates(tab)[3] == "Aug 2"
  tab.cancel_touch()
  expect dates(tab) == sample_dates and tab.is_disabled("Undo")
}

test "the keys move a dot that was clicked, a step at a time" {
  set_time_limit(120s)
  tab = open_tab("/")
  drag(tab, sale_line, x_of(tab, 20), 0.0, 0.0)
  for key in ["left", "left"] { tab.press(key) }
  expect dates(tab)[3] == "Aug 23"
  tab.click("Undo")
  expect dates(tab)[3] == "Aug 30"
}

fn sale_in(week: Weeks) -> Move { Move { id: 1, week, decision: :sell(:yearlings, 10) } }

const slider = css("[data-move='1'] input")

// Takes move 1's dot from the first of these weeks through the rest, and lets go.
fn drag_through(tab: BrowserTab, weeks: [Int]) {
  plot = css("[data-move='1'] .plot")
  press = press_on(tab, plot, x_of(tab, weeks[0]), lane_middle)
  for at, week in weeks {
    if at > 0 { press.move_to(plot, x_of(tab, week), lane_middle) }
    expect tab.value(slider) == "{week}"
  }

  press.let_go()
}

test "a whole drag is one step to undo, and the next drag is another" {
  set_time_limit(120s)
  tab = open_ranch([sale_in(1)])
  drag_through(tab, [1, 2, 3, 4])
  drag_through(tab, [4, 5, 6])
  expect tab.value(slider) == "6"
  tab.click("Undo")
  expect tab.value(slider) == "4"
  tab.press("ctrl+z")
  expect tab.value(slider) == "1" and tab.is_disabled("Undo")
  tab.click("Redo")
  expect tab.value(slider) == "4"
}

test "dragging a move away and back leaves nothing to undo" {
  set_time_limit(120s)
  tab = open_tab("/")
  drag_through(tab, [3, 6, 3])
  expect tab.is_disabled("Undo")
}

test "Undo and Redo go through just the weeks where drags came to rest" {
  set_time_limit(120s)
  tab = open_ranch([sale_in(1)])
  drag_through(tab, [1, 7])
  tab.click("Undo")

  // Each drag goes nowhere, comes back, goes on, or passes its start and goes on.
  var rests: List<Int> = [1], undone: List<Int> = [7]
  for _ in 0..2 {
    start = rests[rests.size - 1]
    weeks = [start, start + 1, start, start + 2][..each(1..=4)]
    drag_through(tab, weeks)
    if weeks[weeks.size - 1] != start {
      rests.push(weeks[weeks.size - 1])
      undone.clear()
    }
  }

  for (button, weeks) in [("Undo", rests.reversed()), ("Redo", rests + undone)] {
    for week in weeks[1..] {
      tab.click(button)
      expect tab.value(slider) == "{week}"
    }

    expect tab.is_disabled(button)
  }
}

test "bringing a move that was too late to the last week is a step, though its dot began there" {
  set_time_limit(120s)
  tab = open_ranch([sale_in(9)])
  drag_through(tab, [7, 6, 7])
  drag_through(tab, [7, 5])
  for date in ["Jun 21", "Jul 5"] {
    tab.click("Undo")
    expect dates(tab) == [date]
  }
}

test "Home and End take a dot to the season's ends, and each is a step to undo and redo" {
  set_time_limit(120s)
  tab = open_tab("/")
  drag(tab, sale_line, x_of(tab, 20), 0.0, 0.0)
  for (key, date) in [("home", "Apr 19"), ("end", "Nov 8")] {
    tab.press(key)
    expect dates(tab)[3] == date
  }

  expect tab.has_text(css("#standing.broken"), "in the week of Oct 11 if the rain fails")
  expect season_line(tab, "Where you end up")[2] == "$204,558"
  for (key, date) in [
    ("ctrl+z", "Apr 19"), ("ctrl+z", "Sep 6"), ("ctrl+shift+z", "Apr 19"),
    ("ctrl+shift+z", "Nov 8"),
  ] {
    tab.press(key)
    expect dates(tab)[3] == date
  }
}
