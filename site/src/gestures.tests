// What a mouse or a finger does to the sample's plan, and what it leaves alone.
import test_tabs { BrowserTab, css, open_tab }
import ./helpers { open_on_touch_screen }

with test_tabs

const sample_dates: List<Text> = ["May 10", "Jun 7", "Jun 21", "Sep 6"]
const sale_line = css("[data-move='4'] .plot")

fn dates(tab: BrowserTab) -> List<Text> { tab.texts(css(".lane .tag")) }

// How far along a lane's line the middle of this week is.
fn x_of(tab: BrowserTab, week: Int) -> F64 {
  tab.bounding_box(sale_line).width * (F64(week) + 0.5) / 30.0
}

fn swipe(tab: BrowserTab, line: Str, x: F64, right: F64, down: F64) {
  tab.finger_down(line, x, 13.0)
  tab.finger_move(line, x + right, 13.0 + down)
  tab.finger_up()
}

fn drag(tab: BrowserTab, line: Str, x: F64, right: F64, down: F64) {
  tab.point_at(line, x, 13.0)
  tab.pointer_down()
  tab.point_at(line, x + right, 13.0 + down)
  tab.pointer_up()
}

test "a swipe up or down on a lane scrolls the page, and leaves the sale on Sep 6" {
  set_time_limit(120s)
  tab = open_on_touch_screen(390, 800)
  for week in [7, 20] {
    for down in [-150.0, 100.0] {
      tab.focus("Change: Sell 70 older cows")
      top = tab.bounding_box(css("main")).y
      swipe(tab, sale_line, x_of(tab, week), 0.0, down)
      expect dates(tab) == sample_dates and tab.is_disabled("Undo")
      expect (tab.bounding_box(css("main")).y - top) * down > 0.0
    }
  }

  tab.reload()
  expect dates(tab) == sample_dates and tab.has_text(css("#standing"), "in the week of Nov 1 ")
}

test "dragging the dot to Aug 2, by finger or mouse, moves the sale in one step" {
  set_time_limit(120s)
  tab = open_on_touch_screen(390, 800)
  (from, to) = (x_of(tab, 20), x_of(tab, 15))
  if each(false, true) {
    swipe(tab, sale_line, from, to - from, 0.0)
  } else {
    drag(tab, sale_line, from, to - from, 0.0)
  }

  expect dates(tab) == ["May 10", "Jun 7", "Jun 21", "Aug 2"]
  tab.click("Undo")
  expect dates(tab) == sample_dates and tab.is_disabled("Undo")
}

test "a double click on Add to plan adds one purchase, and shifts no other move" {
  set_time_limit(120s)
  tab = open_tab("/")
  tab.resize(1920, 950)
  tab.click("Add a move: Buy hay")
  tab.double_click("Add to plan")
  expect dates(tab) == sample_dates + ["Aug 2"] and tab.is_visible("Change: Buy 25 tons of hay")
}

test "a double click on Save or Cancel leaves the sale on Sep 6" {
  set_time_limit(120s)
  tab = open_tab("/")
  tab.resize(1920, 950)
  tab.click("Change: Sell 70 older cows")
  tab.double_click(each("Save", "Cancel"))
  expect dates(tab) == sample_dates and tab.is_disabled("Undo")
}

test "a click on the words May 10 leaves the yearlings' sale there" {
  set_time_limit(120s)
  tab = open_tab("/")
  tab.resize(1920, 950)
  line = css("[data-move='1'] .plot")
  words = tab.bounding_box(css("[data-move='1'] .tag span"))
  drag(tab, line, words.x + words.width / 2.0 - tab.bounding_box(line).x, 0.0, 0.0)
  expect dates(tab) == sample_dates and tab.is_disabled("Undo")
}
