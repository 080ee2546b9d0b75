import test_tabs { BrowserTab, css, open_tab, wait }
import ../helpers {
  click_in_place, dates, enter, fill_in, headline, lane, open_ranch, readout, saved_in,
}
import ../model/ranch { Stock, Weaning }
import ../model/small_ranch { cow_sales, small_ranch }

with test_tabs

test "each field shows and changes its own assumption" {
  tab = open_ranch([])
  fill_in(tab, "Herd", [
    ("Bulls: head", "3"),
    ("Bulls: weight", "1800"),
    ("Bulls: gain", "0.5"),
    ("Bulls: intake", "2.2"),
    ("Usual weaning after", "6"),
    ("A nursing cow eats an extra", "7.5"),
    ("A weaned calf's ration", "1.25"),
    ("Ranch name", "Lazy J"),
    ("First week", "2028-06-05"),
    ("Season length", "12"),
    ("Cash at the start", "-500"),
  ])

  var expected = small_ranch()
  expected.herd.bulls = Stock {
    ..expected.herd.bulls,
    head: 3,
    weight: 1800,
    daily_gain: 0.5,
    intake: 2.2,
  }

  expected.weaning = Weaning { usual_after: 6, milk_pounds: 7.5, ration_cost: 1.25 }
  expected.start = time.Date { year: 2028, month: 6, day: 5 }
  (expected.name, expected.weeks, expected.cash) = ("Lazy J", 12, -500)
  expect saved_in(tab).ranch == expected
  expect readout(tab, "#head") == ["93", "93", "93"] and tab.is_visible("Week of Jun 5")
}

test "an entry that doesn't fit is dropped on leaving, and changes nothing" {
  set_time_limit(120s)
  (field, text, kept) = each(
    ("Cows: head", "-1", "20"),
    ("Cows: head", "lots", "20"),
    ("Cows: head", "", "20"),
    ("Season length", "45", "8"),
    ("First week", "0027-05-03", "2027-05-03"),
  )
  tab = open_ranch([])
  tab.type(field, text)
  tab.focus("Ranch name")
  expect tab.value(field) == kept and saved_in(tab).ranch == small_ranch()
}

test "a refused entry is explained" {
  tab = open_ranch([])
  tab.type("Season length", "45")
  tab.focus("Ranch name")
  expect tab.has_text(css("body"), "Season length: Value must be less than or equal to 44.")
  enter(tab, "First week", "0027-05-03")
  expect tab.has_text(css("body"), "with a year from 1900 to 2999")
}

test "Undo puts a field back" {
  tab = open_ranch([])
  enter(tab, "First week", "2028-06-05")
  tab.click("Undo")
  expect tab.value("First week") == "2027-05-03"
}

test "shortening the season brings the cursor in, and keeps a later move for when it's lengthened" {
  tab = open_ranch(cow_sales)
  enter(tab, "Season length", "20")
  tab.type("Week to sell 20 cows", "15")
  enter(tab, "Season length", "8")
  expect tab.value("Cursor") == "7" and lane(tab, 2)[2] == "too late"
  enter(tab, "Season length", "20")
  expect tab.value("Week to sell 20 cows") == "15"
}

test "a first week that was picked is still there after a reload" {
  tab = open_ranch([])
  tab.type("First week", "2027-06-07")
  tab.reload()
  expect tab.value("First week") == "2027-06-07"
}

test "there may be more calves than cows, and a note counts those that have none" {
  tab = open_tab("/")
  expect tab.count(css(".caution")) == 0
  for (calves, extra) in [(210, "10 calves have"), (201, "1 calf has")] {
    enter(tab, "Calves: head", "{calves}")
    expect saved_in(tab).ranch.herd.calves.head == calves
    expect tab.texts(css(".group .caution"))
      == ["{extra} no cow, and will need neither milk nor a ration until weaning."]
  }

  enter(tab, "Calves: head", "200")
  expect tab.count(css(".caution")) == 0
}

// Opens the pop-up calendar of "First week" by its button, and presses these keys in it.
fn use_calendar(tab: BrowserTab, keys: [Str]) {
  tab.focus("First week")
  click_in_place(tab, "First week")
  for key in keys { tab.press(key) }
}

// Types over "First week", from its month on.
fn type_digits(tab: BrowserTab, digits: Str) {
  tab.focus("Ranch name")
  tab.press("tab")
  for digit in digits.chars { tab.press("{digit}") }
}

test "May 17 is answered for as soon as it's picked or entered, and one Undo takes it back" {
  set_time_limit(120s)
  tab = open_tab("/")
  tab.click("Move it to Aug 2")
  if each(true, false) {
    use_calendar(tab, ["down", "down", "down", "down", "enter"])
  } else {
    type_digits(tab, "05172027")
    tab.press("enter")
  }

  expect tab.value("First week") == "2027-05-17" and tab.count(css(".toast")) == 0
  expect tab.texts(headline) == ["You can wait until Jun 14 to sell 70 older cows."]
  expect tab.has_text(css("#standing"), "if rain comes late, and the herd goes unfed for 26 days")
  tab.click("Undo")
  expect tab.value("First week") == "2027-04-19" and dates(tab)[3] == "Aug 2"
}

fn first_week(tab: BrowserTab) -> List<Text> {
  [tab.value("First week"), "{saved_in(tab).ranch.start}"] + tab.texts(css(".key small"))[..1]
}

test "once the calendar closes, the page answers for the date in the field, whatever came before" {
  set_time_limit(120s)
  (digits, keys, date, rain) = each(
    ("", "right enter", "2027-05-04", "May 18"),
    ("", "down down escape escape", "2027-05-03", "May 17"),
    ("06", "down enter", "2027-06-10", "Jun 24"),
    ("0607", "enter", "2027-06-07", "Jun 21"),
  )
  tab = open_ranch([])
  type_digits(tab, digits)
  match each("button", "space", "f4") {
    "button" => use_calendar(tab, [])
    key => tab.press(key)
  }

  wait(1s)
  for key in keys.split(' ') { tab.press(key) }
  wait(1s)
  expect first_week(tab) == [date, date, rain] and tab.count(css(".toast")) == 0
  if date != "2027-05-03" { tab.click("Undo") }
  expect first_week(tab) == ["2027-05-03", "2027-05-03", "May 17"] and tab.is_disabled("Undo")
}

test "no date that typing passes through is saved or complained of, even after a pick" {
  set_time_limit(120s)
  tab = open_ranch([])
  use_calendar(tab, ["down", "enter"])
  expect saved_in(tab).ranch.start.day == 10
  tab.focus("Ranch name")
  tab.press("tab")
  for key in "1 1 2 2 2 0 2 8 up backspace 2 0 3 0".split(' ') {
    tab.press(key)
    wait(1s)
    expect first_week(tab)[1] == "2027-05-10" and tab.count(css(".toast")) == 0
  }

  tab.press("enter")
  for date in ["2030-11-22", "2027-05-10"] {
    expect first_week(tab)[..2] == [date, date]
    tab.click("Undo")
  }
}
