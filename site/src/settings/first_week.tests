import test_tabs { BrowserTab, css, open_tab, wait }
import ../helpers { click_in_place, dates, enter, headline, messages, open_ranch, saved_in }
import ../model/small_ranch { small_ranch }

with test_tabs

test "Undo puts a field back" {
  tab = open_ranch([])
  enter(tab, "First week", "2028-06-05")
  tab.click("Undo")
  expect tab.value("First week") == "2027-05-03"
}

test "a first week that was picked is still there after a reload" {
  tab = open_ranch([])
  tab.type("First week", "2027-06-07")
  tab.reload()
  expect tab.value("First week") == "2027-06-07"
}

// Opens the pop-up calendar of "First week", by its button or by a key.
fn open_calendar(tab: BrowserTab, way: Str = "button") {
  if way != "button" { return tab.press(way) }
  tab.focus("First week")
  click_in_place(tab, "First week")
}

// Presses these keys in the calendar, and the last of them closes it. If that one is held, the
// field doesn't hear it come up, just as it hears no key after a mouse's pick.
fn close_calendar(tab: BrowserTab, keys: [Str], holds_last_key: Bool = false) {
  for i, key in keys {
    if holds_last_key and i == keys.size - 1 { tab.key_down(key) } else { tab.press(key) }
  }

  expect tab.count(css("input:open")) == 0

  // Chromium tells the page of a pick with the next frame that it draws, which can come after the
  // key's step has returned. A picture needs that frame, and leaves the page's clock alone. `wait`
  // would run date_box.stet's poll, which saves a pick late even if its change was ignored.
  tab.screenshot("calendar-closed")
}

// Types over "First week", from its month on.
fn type_digits(tab: BrowserTab, digits: Str) {
  tab.focus("Ranch name")
  tab.press("tab")
  for digit in digits.chars { tab.press("{digit}") }
}

test "May 17 is answered for as soon as it's picked or entered, and one Undo takes it back" {
  set_time_limit(120s)
  tab = open_tab("/")
  tab.click("Move it to Aug 2")
  if each(true, false) {
    open_calendar(tab)
    close_calendar(tab, ["down", "down", "down", "down", "enter"])
  } else {
    type_digits(tab, "05172027")
    tab.press("enter")
  }

  expect tab.value("First week") == "2027-05-17" and tab.count(css(".toast")) == 0
  expect tab.texts(headline) == ["You can wait until Jun 14 to sell 70 older cows."]
  expect tab.has_text(css("#standing"), "if rain comes late, and the herd goes unfed for 26 days")
  tab.click("Undo")
  expect tab.value("First week") == "2027-04-19" and dates(tab)[3] == "Aug 2"
}

fn rain_soon(tab: BrowserTab) -> Text { tab.texts(css(".key small"))[0] }

fn first_week(tab: BrowserTab) -> List<Text> {
  [tab.value("First week"), "{saved_in(tab).ranch.start}", rain_soon(tab)]
}

test "once the calendar closes, the page answers for the date in the field, whatever came before" {
  set_time_limit(120s)
  (digits, keys, date, rain) = each(
    ("", "right enter", "2027-05-04", "May 18"),
    ("", "down down escape escape", "2027-05-03", "May 17"),
    ("06", "down enter", "2027-06-10", "Jun 24"),
    ("0607", "enter", "2027-06-07", "Jun 21"),
  )
  tab = open_ranch([])
  type_digits(tab, digits)
  open_calendar(tab, way: each("button", "space", "f4"))
  wait(1s)
  close_calendar(tab, keys.split(' ').list())
  wait(1s)
  expect first_week(tab) == [date, date, rain] and tab.count(css(".toast")) == 0
  if date != "2027-05-03" { tab.click("Undo") }
  expect first_week(tab) == ["2027-05-03", "2027-05-03", "May 17"] and tab.is_disabled("Undo")
}

test "picking the date that was just typed counts it, though the page hears no event" {
  set_time_limit(120s)
  tab = open_ranch([])
  type_digits(tab, "0607")
  open_calendar(tab)
  wait(1s)
  expect first_week(tab) == ["2027-06-07", "2027-05-03", "May 17"]
  close_calendar(tab, ["enter"], holds_last_key: true)
  wait(1s)
  expect first_week(tab) == ["2027-06-07", "2027-06-07", "Jun 21"]
}

test "a date can be picked after Tab has left the field, which never heard that key come up" {
  set_time_limit(120s)
  tab = open_ranch([])
  tab.press_in("First week", "shift+tab")
  expect tab.is_focused("Ranch name")
  open_calendar(tab)
  close_calendar(tab, ["down", "enter"], holds_last_key: true)
  expect first_week(tab) == ["2027-05-10", "2027-05-10", "May 24"]
}

// A look that can come too soon usually gets away with it, so this makes many picks.
test "however a pick is made, it counts before any time has passed on the page's clock" {
  set_time_limit(120s)
  (way, is_held) = (each("button", "space", "f4"), each(true, false))
  tab = open_ranch([])
  type_digits(tab, "05")
  for weeks in 1..=8 {
    open_calendar(tab, way: way)
    close_calendar(tab, ["down", "enter"], holds_last_key: is_held)
    date = "{small_ranch().date_of(weeks)}"
    expect first_week(tab)[..2] == [date, date]
    if is_held { tab.key_up("enter") }
  }
}

test "no date that typing passes through is saved or complained of, even after a pick" {
  set_time_limit(120s)
  tab = open_ranch([])
  open_calendar(tab)
  close_calendar(tab, ["down", "enter"])
  expect saved_in(tab).ranch.start.day == 10
  tab.focus("Ranch name")
  tab.press("tab")
  for key in "1 1 2 2 2 0 2 8 up backspace 2 0 3 0".split(' ') {
    tab.press(key)
    wait(1s)
    expect first_week(tab)[1] == "2027-05-10" and tab.count(css(".toast")) == 0
  }

  tab.press("enter")
  for date in ["2030-11-22", "2027-05-10"] {
    expect first_week(tab)[..2] == [date, date]
    tab.click("Undo")
  }
}

fn can_wait_until(date: Str) -> List<Text> { ["You can wait until {date} to sell 70 older cows."] }

test "on the sample, Apr 26 counts when it's picked after Shift+Tab, and is one step to undo" {
  set_time_limit(120s)
  tab = open_tab("/")
  tab.press_in("First week", "shift+tab")
  open_calendar(tab)
  close_calendar(tab, ["down", "enter"])
  expect tab.value("First week") == "2027-04-26" and rain_soon(tab) == "May 31"
  expect tab.texts(headline) == can_wait_until("Jul 12")
  tab.click("Undo")
  expect tab.value("First week") == "2027-04-19" and tab.is_disabled("Undo")
  expect tab.texts(headline) == can_wait_until("Aug 2")
}

test "on the sample, May 3 that was typed counts only once it's picked" {
  set_time_limit(120s)
  tab = open_tab("/")
  type_digits(tab, "0503")
  open_calendar(tab)
  wait(1s)
  expect tab.texts(headline) == can_wait_until("Aug 2")
  close_calendar(tab, ["enter"])

  // This pick sends no change, so it has to be found by the poll, which runs every 100 ms.
  wait(200ms)
  expect rain_soon(tab) == "Jun 7" and tab.texts(headline) == can_wait_until("Jul 19")
}

test "on the sample, Escape leaves the calendar with nothing changed" {
  set_time_limit(120s)
  tab = open_tab("/")
  open_calendar(tab)
  close_calendar(tab, ["down", "down", "escape", "escape"])
  wait(1s)
  expect tab.value("First week") == "2027-04-19" and tab.texts(headline) == can_wait_until("Aug 2")
  expect messages(tab).is_empty() and tab.is_disabled("Undo")
}
