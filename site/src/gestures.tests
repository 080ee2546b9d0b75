// What a mouse or a finger does to the sample's plan, and what it leaves alone.
import test_tabs { BrowserTab, css, open_tab, role }
import ./helpers {
  drag, focused, lane_middle, messages, open_on_touch_screen, press_on, saved_in, x_of,
}
import ./store { first_visit }

with test_tabs

const sample_dates: List<Text> = ["May 10", "Jun 7", "Jun 21", "Sep 6"]
const sale_line = css("[data-move='4'] .plot")

fn dates(tab: BrowserTab) -> List<Text> { tab.texts(css(".lane .tag")) }

test "a swipe up or down on a lane scrolls the page, and leaves the sale on Sep 6" {
  set_time_limit(120s)
  tab = open_on_touch_screen(390, 800)
  for week in [7, 20] {
    for down in [-150.0, 100.0] {
      tab.focus("Change: Sell 70 older cows")
      top = tab.bounding_box(css("main")).y
      drag(tab, sale_line, x_of(tab, week), 0.0, down, by_finger: true)
      expect dates(tab) == sample_dates and tab.is_disabled("Undo")
      expect (tab.bounding_box(css("main")).y - top) * down > 0.0
    }
  }

  tab.reload()
  expect dates(tab) == sample_dates and tab.has_text(css("#standing"), "in the week of Nov 1 ")
}

test "dragging the dot to Aug 2, by finger or mouse, moves the sale in one step" {
  set_time_limit(120s)
  tab = open_on_touch_screen(390, 800)
  (from, to) = (x_of(tab, 20), x_of(tab, 15))
  drag(tab, sale_line, from, to - from, 0.0, by_finger: each(false, true))
  expect dates(tab) == ["May 10", "Jun 7", "Jun 21", "Aug 2"]
  tab.click("Undo")
  expect dates(tab) == sample_dates and tab.is_disabled("Undo")
}

test "a double click on Add to plan adds one purchase, and shifts no other move" {
  set_time_limit(120s)
  tab = open_tab("/")
  tab.resize(1920, 950)
  tab.click("Add a move: Buy hay")
  tab.double_click("Add to plan")
  expect dates(tab) == sample_dates + ["Aug 2"] and tab.is_visible("Change: Buy 25 tons of hay")
}

test "a double click on Save or Cancel leaves the sale on Sep 6" {
  set_time_limit(120s)
  tab = open_tab("/")
  tab.resize(1920, 950)
  tab.click("Change: Sell 70 older cows")
  tab.double_click(each("Save", "Cancel"))
  expect dates(tab) == sample_dates and tab.is_disabled("Undo")
}

test "a click on the words May 10 leaves the yearlings' sale there" {
  set_time_limit(120s)
  tab = open_tab("/")
  tab.resize(1920, 950)
  line = css("[data-move='1'] .plot")
  words = tab.bounding_box(css("[data-move='1'] .tag span"))
  drag(tab, line, words.x + words.width / 2.0 - tab.bounding_box(line).x, 0.0, 0.0)
  expect dates(tab) == sample_dates and tab.is_disabled("Undo")
}

// Each of these is how far a press travels, to the right and down.
const not_sideways: List<(F64, F64)> = [
  (0.0, 0.0), (3.0, 0.0), (0.0, -60.0), (-25.0, 60.0), (25.0, -60.0),
]

const sideways: List<(F64, F64)> = [(30.0, 0.0), (-30.0, 10.0)]

test "no press on a lane changes the plan, unless it's on the dot and goes sideways" {
  set_time_limit(240s)
  (width, by_finger) = each((360, true), (360, false), (1366, false))
  tab = open_on_touch_screen(width, 800)
  dot = x_of(tab, 20)
  on_the_dot: List<F64> = [dot - 7.0, dot, dot + 7.0]
  for x in on_the_dot + [x_of(tab, 4), dot - 30.0, dot + 22.0] {
    for (right, down) in not_sideways + sideways.filter(_ => not on_the_dot.has(x)) {
      tab.focus("Change: Sell 70 older cows")
      drag(tab, sale_line, x, right, down, by_finger: by_finger)
      expect (x, right, down, dates(tab)) == (x, right, down, sample_dates)
    }
  }

  expect tab.is_disabled("Undo")
}

test "a dot goes as many weeks as it's dragged, wherever it's held, and stops at the season's ends" {
  set_time_limit(240s)
  (width, by_finger) = each((360, true), (1366, false))
  tab = open_on_touch_screen(width, 800)
  for off_center in [-7.0, 7.0] {
    for (weeks, date) in [(-22, "Apr 19"), (-3, "Aug 16"), (2, "Sep 20"), (11, "Nov 8")] {
      (x, right) = (x_of(tab, 20) + off_center, x_of(tab, 20 + weeks) - x_of(tab, 20))
      drag(tab, sale_line, x, right, 4.0, by_finger: by_finger)
      expect dates(tab) == ["May 10", "Jun 7", "Jun 21", date]
      tab.click("Undo")
      expect dates(tab) == sample_dates and tab.is_disabled("Undo")
    }
  }
}

test "a drag that the browser takes over leaves the move where it was" {
  set_time_limit(120s)
  tab = open_on_touch_screen(390, 800)
  press = press_on(tab, sale_line, x_of(tab, 20), lane_middle, by_finger: true)
  press.move_to(sale_line, x_of(tab, 15), lane_middle)
  expect dates(tab)[3] == "Aug 2"
  tab.cancel_touch()
  expect dates(tab) == sample_dates and tab.is_disabled("Undo")
}

test "the keys move a dot that was clicked, a step at a time" {
  set_time_limit(120s)
  tab = open_tab("/")
  drag(tab, sale_line, x_of(tab, 20), 0.0, 0.0)
  for key in ["left", "left"] { tab.press(key) }
  expect dates(tab)[3] == "Aug 23"
  tab.click("Undo")
  expect dates(tab)[3] == "Aug 30"
}

test "a swipe up on the months or a chart leaves the cursor, and one along them brings it" {
  set_time_limit(120s)
  tab = open_on_touch_screen(390, 800)
  line = each(css("#axis .plot"), css("#waiting .plot"), sale_line)
  drag(tab, line, x_of(tab, 7), 5.0, -100.0, by_finger: true)
  expect tab.value("Cursor") == "15"
  drag(tab, line, x_of(tab, 7), x_of(tab, 11) - x_of(tab, 7), 0.0, by_finger: true)
  expect tab.value("Cursor") == "11"
}

// All that a press can have changed.
fn outcome(tab: BrowserTab) -> (List<Text>, Int, Text?) {
  (tab.texts(css(".lane .band-title, .lane .tag")), tab.count(css("dialog")), focused(tab))
}

test "a double click on a form's button does what one click does, whatever is behind it" {
  set_time_limit(240s)
  (width, height) = each((390, 800), (1366, 768), (1920, 950))
  (once, twice) = (open_tab("/"), open_tab("/", browser: "other"))
  for tab in [once, twice] { tab.resize(width, height) }
  for (opener, button) in [
    ("Change: Sell 70 older cows", "Cancel"),
    ("Change: Buy 60 tons of hay", "Save"),
    ("Add a move: Sell cattle", "Add to plan"),
    ("Change: Wean early", "Remove"),
  ] {
    for tab in [once, twice] {
      tab.focus("Cursor")
      tab.type("Cursor", "3")
      tab.click(opener)
    }

    once.click(button)
    twice.double_click(button)
    expect outcome(twice) == outcome(once)
  }
}

test "12 tons that were typed count once a finger drags the sale's dot" {
  set_time_limit(120s)
  tab = open_on_touch_screen(1366, 1024)
  tab.click(role(:tab, "Grass"))
  tab.type("Hay in the stack", "12")
  drag(tab, sale_line, x_of(tab, 20), x_of(tab, 15) - x_of(tab, 20), 0.0, by_finger: true)
  expect dates(tab)[3] == "Aug 2" and saved_in(tab).ranch.hay_tons == 12
  expect tab.has_text(css("#standing"), "the herd goes unfed")
}

test "any drag that changes the plan or the ranch first counts an entry, or says why it can't" {
  set_time_limit(120s)
  (typed, counted, reasons) = each(("12", 12, 0), ("12.5", 40, 1))
  (handle, right, down) =
    each((css("[data-move='4'] .dot-handle"), -90.0, 0.0), ("Move Creek Bottom", 0.0, 130.0))
  tab = open_on_touch_screen(1366, 1024)
  tab.click(role(:tab, "Grass"))
  tab.type("Hay in the stack", typed)
  drag(tab, handle, 8.0, right, down, by_finger: each(true, false))

  var entered = first_visit
  entered.ranch.hay_tons = counted
  expect saved_in(tab) != entered and saved_in(tab).ranch.hay_tons == counted
  expect tab.value("Hay in the stack") == "{counted}" and messages(tab).size == reasons

  // The drag is one step, which comes after the entry's.
  tab.click("Undo")
  expect saved_in(tab) == entered
}
