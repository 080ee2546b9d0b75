import test_tabs { BrowserTab, css, open_tab }
import ./helpers { dates, focused, sample_dates }

with test_tabs

test "a double click on Add to plan adds one purchase, and shifts no other move" {
  set_time_limit(120s)
  tab = open_tab("/")
  tab.resize(1920, 950)
  tab.click("Add a move: Buy hay")
  tab.double_click("Add to plan")
  expect dates(tab) == sample_dates + ["Aug 2"] and tab.is_visible("Change: Buy 25 tons of hay")
}

test "a double click on Save or Cancel leaves the sale on Sep 6" {
  set_time_limit(120s)
  tab = open_tab("/")
  tab.resize(1920, 950)
  tab.click("Change: Sell 70 older cows")
  tab.double_click(each("Save", "Cancel"))
  expect dates(tab) == sample_dates and tab.is_disabled("Undo")
}

// All that a press can have changed.
fn outcome(tab: BrowserTab) -> (List<Text>, Int, Text?) {
  (tab.texts(css(".lane .band-title, .lane .tag")), tab.count(css("dialog")), focused(tab))
}

test "a double click on a form's button does what one click does, whatever is behind it" {
  set_time_limit(240s)
  (width, height) = each((390, 800), (1366, 768), (1920, 950))
  (once, twice) = (open_tab("/"), open_tab("/", browser: "other"))
  for tab in [once, twice] { tab.resize(width, height) }
  for (opener, button) in [
    ("Change: Sell 70 older cows", "Cancel"),
    ("Change: Buy 60 tons of hay", "Save"),
    ("Add a move: Sell cattle", "Add to plan"),
    ("Change: Wean early", "Remove"),
  ] {
    for tab in [once, twice] {
      tab.focus("Cursor")
      tab.type("Cursor", "3")
      tab.click(opener)
    }

    once.click(button)
    twice.double_click(button)
    expect outcome(twice) == outcome(once)
  }
}
