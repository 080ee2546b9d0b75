import test_tabs { BrowserTab, css, open_blank_tab, open_tab, role }
import ./helpers { enter, focused, saved_in }
import ./store { Saved }

with test_tabs

// Presses near the target's end, where a date has its calendar, and lets go there even if it has
// moved.
fn click_in_place(tab: BrowserTab, target: Str, by_finger: Bool = false) {
  box = tab.bounding_box(target)
  (x, y) = (box.width - 16.0, box.height / 2.0)
  if by_finger {
    tab.finger_down(target, x, y)
    tab.finger_up()
  } else {
    tab.point_at(target, x, y)
    tab.pointer_down()
    tab.pointer_up()
  }
}

test "the first click after typing 136 cows saves them, and does its own job too" {
  set_time_limit(120s)
  (button, forms, date) = each(
    ("Add a move: Buy hay", "Buy hay", "Sep 6"),
    ("Change: Wean early", "Wean early", "Sep 6"),
    ("Move it to Aug 2", "", "Jul 5"),
  )
  tab = open_tab("/")
  tab.resize(1366, 768)
  tab.type("Cows: head", "136")
  click_in_place(tab, button)
  expect saved_in(tab).ranch.herd.cows.head == 136
  expect (tab.texts(css("dialog h2")).join(""), tab.texts(css(".lane .tag"))[3]) == (forms, date)
}

fn outcome(tab: BrowserTab) -> (Saved, List<Text>, Text?, Int) {
  (
    saved_in(tab),
    tab.texts(css(".verdict, dialog, [role=listbox], [aria-selected=true], [aria-pressed=true]")),
    focused(tab),
    tab.count(css("input:open")),
  )
}

test "a click or a tap after any entry does just what it does if Tab is pressed first" {
  set_time_limit(240s)

  // Each entry moves its control, removes it, or changes what it does.
  (field, text, control) = each(
    ("Cows: head", "136", "Add a move: Sell cattle"),
    ("Cows: head", "136", "Change: Buy 60 tons of hay"),
    ("Cows: head", "136", "Decision to weigh"),
    ("Cows: head", "100", "Move it to Aug 2"),
    ("Cows: head", "900", "Move it to Aug 2"),
    ("Cows: head", "136", "Undo"),
    ("Calves: head", "210", css("label span", text: "Usual weaning after")),
    ("Ranch name", "Lazy J", role(:tab, "Grass")),
    ("Ranch name", "Lazy J", "First week"),
  )
  by_finger = each(false, true)
  var outcomes = List<(Saved, List<Text>, Text?, Int)>()
  for presses_tab in [false, true] {
    tab = open_blank_tab(browser: "{presses_tab}")
    tab.resize(1366, 768)
    tab.visit("/")
    enter(tab, "Cash at the start", "1")
    tab.type(field, text)
    if presses_tab { tab.press("tab") }

    // Once the entry is saved, "Move it" has another date. If it has gone, there's nothing to
    // press.
    target = if control == "Move it to Aug 2" { css(".standing button") } else { control }
    click_in_place(
      tab,
      if tab.is_visible(target) { target } else { css("h1") },
      by_finger: by_finger,
    )
    outcomes.push(outcome(tab))
    tab.close()
  }

  expect outcomes[0] == outcomes[1]
}

test "a press that slides off its button saves the entry, and does nothing else" {
  set_time_limit(120s)
  tab = open_tab("/")
  tab.type("Cows: head", "136")
  box = tab.bounding_box("Move it to Aug 2")
  tab.point_at("Move it to Aug 2", box.width / 2.0, box.height / 2.0)
  tab.pointer_down()
  tab.point_at(css("h1"), 50.0, 10.0)
  tab.pointer_up()
  expect saved_in(tab).ranch.herd.cows.head == 136 and saved_in(tab).moves[3].week == 20
}

test "a click on a field's own label saves what was typed in it" {
  set_time_limit(120s)
  tab = open_tab("/")
  enter(tab, "Cash at the start", "1")
  tab.type("Usual weaning after", "20")
  click_in_place(tab, css("label span", text: "Usual weaning after"))
  expect saved_in(tab).ranch.weaning.usual_after == 20
}

test "a button that's clicked after an entry doesn't look as if the keyboard had reached it" {
  set_time_limit(120s)
  tab = open_tab("/")
  tab.type("Cows: head", "136")
  click_in_place(tab, "Pastures: Rain soon")
  expect tab.is_focused("Pastures: Rain soon") and tab.count(css(":focus-visible")) == 0
}
