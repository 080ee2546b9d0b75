import test_tabs { BrowserTab, css, open_blank_tab, open_tab, role }
import ../helpers {
  click_in_place, dates, drag, enter, focused, headline, messages, open_on_touch_screen, open_ranch,
  press_on, sale_line, saved_in, season_line, x_of,
}
import ../store { Saved, first_visit }

with test_tabs

test "the first click after typing 136 cows saves them, and does its own job too" {
  set_time_limit(120s)
  (button, forms, date) = each(
    ("Add a move: Buy hay", "Buy hay", "Sep 6"),
    ("Change: Wean early", "Wean early", "Sep 6"),
    ("Move it to Aug 2", "", "Jul 5"),
  )
  tab = open_tab("/")
  tab.resize(1366, 768)
  tab.type("Cows: head", "136")
  click_in_place(tab, button)
  expect saved_in(tab).ranch.herd.cows.head == 136
  expect (tab.texts(css("dialog h2")).join(""), dates(tab)[3]) == (forms, date)
}

fn outcome(tab: BrowserTab) -> (Saved, List<Text>, List<Text>, Text?, Int) {
  (
    saved_in(tab),
    messages(tab),
    tab.texts(css(".verdict, dialog, [role=listbox], [aria-selected=true], [aria-pressed=true]")),
    focused(tab),
    tab.count(css("input:open")),
  )
}

test "a click or a tap after any entry does just what it does if Tab is pressed first" {
  set_time_limit(240s)

  // Each entry moves its control, removes it, changes what it does, or is refused.
  (field, text, control) = each(
    ("Cows: head", "136", "Add a move: Sell cattle"),
    ("Cows: head", "136", "Change: Buy 60 tons of hay"),
    ("Cows: head", "136", "Decision to weigh"),
    ("Cows: head", "100", "Move it to Aug 2"),
    ("Cows: head", "900", "Move it to Aug 2"),
    ("Cows: head", "136", "Undo"),
    ("Calves: head", "210", css("label span", text: "Usual weaning after")),
    ("Ranch name", "Lazy J", role(:tab, "Grass")),
    ("Ranch name", "Lazy J", "First week"),
    ("Cows: head", "1.5", "Move it to Aug 2"),
    ("Calves: gain", "2.20", "Undo"),
    ("First week", "0027-05-03", role(:tab, "Grass")),
  )
  by_finger = each(false, true)
  var outcomes = List<(Saved, List<Text>, List<Text>, Text?, Int)>()
  for presses_tab in [false, true] {
    tab = open_blank_tab(browser: "{presses_tab}")
    tab.resize(1366, 768)
    tab.visit("/")
    enter(tab, "Cash at the start", "1")
    tab.type(field, text)
    if presses_tab { tab.press("tab") }

    // Once the entry is saved, "Move it" has another date. If it has gone, there's nothing to
    // press.
    target = if control == "Move it to Aug 2" { css(".standing button") } else { control }
    click_in_place(
      tab,
      if tab.is_visible(target) { target } else { css("h1") },
      by_finger: by_finger,
    )
    outcomes.push(outcome(tab))
    tab.close()
  }

  expect outcomes[0] == outcomes[1]
}

// Presses a button, and lets go over the page's title.
fn slip_off(tab: BrowserTab, button: Str) {
  box = tab.bounding_box(button)
  press = press_on(tab, button, box.width / 2.0, box.height / 2.0)
  press.move_to(css("h1"), 50.0, 10.0)
  press.let_go()
}

test "a press that slides off its button saves the entry, and does nothing else" {
  set_time_limit(120s)
  tab = open_tab("/")
  tab.type("Cows: head", "136")
  slip_off(tab, "Move it to Aug 2")
  expect saved_in(tab).ranch.herd.cows.head == 136 and saved_in(tab).moves[3].week == 20
}

test "a click on a field's own label saves what was typed in it" {
  set_time_limit(120s)
  tab = open_tab("/")
  enter(tab, "Cash at the start", "1")
  tab.type("Usual weaning after", "20")
  click_in_place(tab, css("label span", text: "Usual weaning after"))
  expect saved_in(tab).ranch.weaning.usual_after == 20
}

test "a button that's clicked after an entry doesn't look as if the keyboard had reached it" {
  set_time_limit(120s)
  tab = open_tab("/")
  tab.type("Cows: head", "136")
  click_in_place(tab, "Pastures: Rain soon")
  expect tab.is_focused("Pastures: Rain soon") and tab.count(css(":focus-visible")) == 0
}

const not_whole_tons =
  "Hay in the stack: Please enter a valid value. The two nearest valid values are 12 and 13."

fn type_hay(tons: Str) -> BrowserTab {
  tab = open_tab("/")
  tab.resize(1366, 768)
  tab.click(role(:tab, "Grass"))
  tab.type("Hay in the stack", tons)
  tab
}

test "a click on \"Move it\" says why 12.5 tons are refused, or counts 12, and moves the sale" {
  set_time_limit(120s)
  (typed, said, counted, date) =
    each(("12.5", not_whole_tons, 40, "Aug 2"), ("12", "", 12, "Jul 5"))
  tab = type_hay(typed)
  click_in_place(tab, "Move it to Aug 2")
  expect messages(tab).join("") == said and tab.value("Hay in the stack") == "{counted}"
  expect saved_in(tab).ranch.hay_tons == counted and dates(tab)[3] == date
}

test "a click on another field's label says why 12.5 tons are refused, and puts back the 40" {
  set_time_limit(120s)
  tab = type_hay("12.5")
  click_in_place(tab, css("label span", text: "Reserve to leave standing"))
  expect messages(tab) == [not_whole_tons] and tab.value("Hay in the stack") == "40"
  expect tab.is_focused("Reserve to leave standing") and tab.is_disabled("Undo")
}

test "a click that opens a form or a topic says why a season of 45 weeks is refused" {
  set_time_limit(120s)
  tab = open_tab("/")
  tab.type("Season length", "45")
  if each(true, false) {
    click_in_place(tab, "Add a move: Buy hay")
    expect tab.texts(css("dialog h2")) == ["Buy hay"] and tab.value(css("[max='44']")) == "30"
  } else {
    click_in_place(tab, role(:tab, "Grass"))
    expect tab.is_visible("Hay in the stack")
  }

  expect messages(tab) == ["Season length: Value must be less than or equal to 44."]
}

test "a tap on a topic says why a gain of 2.25 is refused" {
  set_time_limit(120s)
  tab = open_on_touch_screen(390, 800)
  tab.type("Calves: gain", "2.25")
  tab.tap(role(:tab, "Grass"))
  expect messages(tab)
    == ["Calves: gain: Please enter a valid value. The two nearest valid values are 2.2 and 2.3."]
  tab.tap(role(:tab, "Herd"))
  expect tab.value("Calves: gain") == "1.8"
}

// A target is clicked or tapped, and any other way is named.
fn leave_by(tab: BrowserTab, way: Str, by_finger: Bool) {
  match way {
    "tab" | "shift+tab" => tab.press(way)
    "enter, and then a click" => {
      tab.press("enter")
      click_in_place(tab, "Add a move: Buy hay", by_finger: by_finger)
    }
    "a press that slides off" => slip_off(tab, "Add a move: Buy hay")
    target => click_in_place(tab, target, by_finger: by_finger)
  }
}

test "however a refused number is left, it's put back, and the reason is given once" {
  set_time_limit(240s)

  // The browser refuses the first three, and only Stet the fourth. A blank needs no reason.
  entries = [
    ("45", "Season length: Value must be less than or equal to 44."),
    (
      "9.5",
      "Season length: Please enter a valid value. The two nearest valid values are 9 and 10.",
    ),
    ("1e", "Season length: Please enter a number."),
    ("12.0", "Season length: This isn't valid."),
    ("", ""),
  ]
  way = each(
    "tab",
    "shift+tab",
    "enter, and then a click",
    "a press that slides off",
    "Add a move: Buy hay",
    "Ranch file",
    "Decision to weigh",
    css("#waiting .plot"),
    "Cows: head",
    css("h1"),
    css("label span", text: "Season length"),
    css("label span", text: "Cash at the start"),
    role(:tab, "Herd"),
    role(:tab, "Grass"),
  )
  by_finger = each(false, true)
  tab = open_tab("/")
  for (typed, reason) in entries {
    tab.type("Season length", typed)
    leave_by(tab, way, by_finger)
    expect messages(tab).join(" ") == reason
    if way == role(:tab, "Grass") { tab.click(role(:tab, "Herd")) }
    expect tab.value(css("[max='44']")) == "30" and tab.stored_keys(:local).is_empty()

    // The click may have opened a form or a menu. A message stays if its topic has been left.
    tab.press("escape")
    if tab.is_visible("Dismiss") { tab.click("Dismiss") }
  }
}

test "a refused first week is put back with one message, after a key or a click" {
  set_time_limit(120s)
  typed = each("0027-05-03", "3027-05-03", "202777-05-03")
  tab = open_tab("/")
  tab.type("First week", typed)
  leave_by(tab, each("enter, and then a click", css("h1"), role(:tab, "Herd")), false)
  expect messages(tab) == ["The first week needs a whole date, with a year from 1900 to 2999. ×"]
  expect tab.value("First week") == "2027-04-19"
}

test "12 tons that were typed count once a finger drags the sale's dot" {
  set_time_limit(120s)
  tab = open_on_touch_screen(1366, 1024)
  tab.click(role(:tab, "Grass"))
  tab.type("Hay in the stack", "12")
  drag(tab, sale_line, x_of(tab, 20), x_of(tab, 15) - x_of(tab, 20), 0.0, by_finger: true)
  expect dates(tab)[3] == "Aug 2" and saved_in(tab).ranch.hay_tons == 12
  expect tab.has_text(css("#standing"), "the herd goes unfed")
}

test "any drag that changes the plan or the ranch first counts an entry, or says why it can't" {
  set_time_limit(120s)
  (typed, counted, reasons) = each(("12", 12, 0), ("12.5", 40, 1))
  (handle, right, down) =
    each((css("[data-move='4'] .dot-handle"), -90.0, 0.0), ("Move Creek Bottom", 0.0, 130.0))
  tab = open_on_touch_screen(1366, 1024)
  tab.click(role(:tab, "Grass"))
  tab.type("Hay in the stack", typed)
  drag(tab, handle, 8.0, right, down, by_finger: each(true, false))

  var entered = first_visit
  entered.ranch.hay_tons = counted
  expect saved_in(tab) != entered and saved_in(tab).ranch.hay_tons == counted
  expect tab.value("Hay in the stack") == "{counted}" and messages(tab).size == reasons

  // The drag is one step, which comes after the entry's.
  tab.click("Undo")
  expect saved_in(tab) == entered
}

test "leaving the page does just what leaving the field does" {
  set_time_limit(120s)
  (topic, field, typed, kept) = each(
    ("Herd", "Cows: head", "77", "77"),
    ("Herd", "Ranch name", "Lazy J", "Lazy J"),
    ("Herd", "Season length", "45", "8"),
    ("Herd", "First week", "0027-05-03", "2027-05-03"),
    ("Grass", "East: acres", "5", "5"),
    ("Rain", "Growth in Jun", "50", "50"),
    ("Prices", "Upkeep for each head", "1.25", "1.25"),
    ("Feed", "Hay while dry, weeks", "3", "3"),
  )
  tab = open_ranch([])
  tab.click(role(:tab, topic))
  tab.type(field, typed)
  if each(false, true) { tab.close() } else { tab.reload() }

  later = open_tab("/")
  later.click(role(:tab, topic))
  expect later.value(field) == kept
}

test "136 cows that are still being typed on a phone are counted after a reload" {
  set_time_limit(120s)
  tab = open_on_touch_screen(390, 800)
  tab.type("Cows: head", "136")
  tab.reload()
  expect tab.value("Cows: head") == "136"
  expect tab.texts(headline) == ["You can wait until Jul 5 to sell 70 older cows."]
}

test "a number that's stepped with an arrow key counts without leaving its field" {
  set_time_limit(120s)
  tab = open_tab("/")
  tab.press_in("Calves: gain", "up")
  expect tab.value("Calves: gain") == "1.9" and tab.is_focused("Calves: gain")
  expect tab.texts(headline) == ["You can wait until Jul 26 to sell 70 older cows."]
  expect season_line(tab, "Where you end up") == ["$457,811", "$386,066", "$233,608"]
}

test "pointing at a chart and scrolling leave 12 tons uncounted, until Enter is pressed" {
  set_time_limit(120s)
  tab = type_hay("12")
  tab.hover(css("#grass .plot"))
  top = tab.bounding_box(css("main")).y
  tab.scroll_by(css("#grass .plot"), 0.0, 100.0)
  expect tab.bounding_box(css("main")).y < top
  expect tab.is_focused("Hay in the stack") and tab.is_disabled("Undo")
  expect tab.texts(headline) == ["You can wait until Aug 2 to sell 70 older cows."]
  tab.press("enter")
  expect tab.texts(headline) == ["You can wait until Jul 5 to sell 70 older cows."]
}

test "the calendar's button reaches as far into its field as is allowed for" {
  set_time_limit(120s)
  (from_the_end, calendars) =
    each((calendar_button_reach - 1.5, 1), (calendar_button_reach + 0.5, 0))
  tab = open_tab("/")
  tab.focus("First week")
  field = tab.bounding_box("First week")
  press_on(tab, "First week", field.width - from_the_end, field.height / 2.0).let_go()
  expect tab.count(css("input:open")) == calendars
}
