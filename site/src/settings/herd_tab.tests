import test_tabs { css, open_tab }
import time
import ../helpers { enter, fill_in, lane, open_ranch, readout, saved_in }
import ../model/ranch { Stock, Weaning }
import ../model/small_ranch { cow_sales, small_ranch }

with test_tabs

test "each field shows and changes its own assumption" {
  tab = open_ranch([])
  fill_in(tab, "Herd", [
    ("Bulls: head", "3"),
    ("Bulls: weight", "1800"),
    ("Bulls: gain", "0.5"),
    ("Bulls: intake", "2.2"),
    ("Usual weaning after", "6"),
    ("A nursing cow eats an extra", "7.5"),
    ("A weaned calf's ration", "1.25"),
    ("Ranch name", "Lazy J"),
    ("First week", "2028-06-05"),
    ("Season length", "12"),
    ("Cash at the start", "-500"),
  ])

  var expected = small_ranch()
  expected.herd.bulls = Stock {
    ..expected.herd.bulls,
    head: 3,
    weight: 1800,
    daily_gain: 0.5,
    intake: 2.2,
  }

  expected.weaning = Weaning { usual_after: 6, milk_pounds: 7.5, ration_cost: 1.25 }
  expected.start = time.Date { year: 2028, month: 6, day: 5 }
  (expected.name, expected.weeks, expected.cash) = ("Lazy J", 12, -500)
  expect saved_in(tab).ranch == expected
  expect readout(tab, "#head") == ["93", "93", "93"] and tab.is_visible("Week of Jun 5")
}

test "an entry that doesn't fit is dropped on leaving, and changes nothing" {
  set_time_limit(120s)
  (field, text, kept) = each(
    ("Cows: head", "-1", "20"),
    ("Cows: head", "lots", "20"),
    ("Cows: head", "", "20"),
    ("Season length", "45", "8"),
    ("First week", "0027-05-03", "2027-05-03"),
  )
  tab = open_ranch([])
  tab.type(field, text)
  tab.focus("Ranch name")
  expect tab.value(field) == kept and saved_in(tab).ranch == small_ranch()
}

test "a refused entry is explained" {
  tab = open_ranch([])
  tab.type("Season length", "45")
  tab.focus("Ranch name")
  expect tab.has_text(css("body"), "Season length: Value must be less than or equal to 44.")
  enter(tab, "First week", "0027-05-03")
  expect tab.has_text(css("body"), "with a year from 1900 to 2999")
}

test "shortening the season brings the cursor in, and keeps a later move for when it's lengthened" {
  tab = open_ranch(cow_sales)
  enter(tab, "Season length", "20")
  tab.type("Week to sell 20 cows", "15")
  enter(tab, "Season length", "8")
  expect tab.value("Cursor") == "7" and lane(tab, 2)[2] == "too late"
  enter(tab, "Season length", "20")
  expect tab.value("Week to sell 20 cows") == "15"
}

test "there may be more calves than cows, and a note counts those that have none" {
  tab = open_tab("/")
  expect tab.count(css(".caution")) == 0
  for (calves, extra) in [(210, "10 calves have"), (201, "1 calf has")] {
    enter(tab, "Calves: head", "{calves}")
    expect saved_in(tab).ranch.herd.calves.head == calves
    expect tab.texts(css(".group .caution"))
      == ["{extra} no cow, and will need neither milk nor a ration until weaning."]
  }

  enter(tab, "Calves: head", "200")
  expect tab.count(css(".caution")) == 0
}
