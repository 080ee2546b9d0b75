import test_tabs { BrowserTab, css, open_tab, role }
import ./helpers { saved_in }

with test_tabs

// Presses near the target's end, where a date has its calendar, and lets go there even if it has
// moved.
fn click_in_place(tab: BrowserTab, target: Str) {
  box = tab.bounding_box(target)
  tab.point_at(target, box.width - 16.0, box.height / 2.0)
  tab.pointer_down()
  tab.pointer_up()
}

test "the first click after typing 136 cows saves them, and does its own job too" {
  set_time_limit(120s)
  (button, forms, date) = each(
    ("Add a move: Buy hay", "Buy hay", "Sep 6"),
    ("Change: Wean early", "Wean early", "Sep 6"),
    ("Move it to Aug 2", "", "Jul 5"),
  )
  tab = open_tab("/")
  tab.resize(1366, 768)
  tab.type("Cows: head", "136")
  click_in_place(tab, button)
  expect saved_in(tab).ranch.herd.cows.head == 136
  expect (tab.texts(css("dialog h2")).join(""), tab.texts(css(".lane .tag"))[3]) == (forms, date)
}
