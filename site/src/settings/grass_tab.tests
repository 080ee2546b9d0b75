import test_tabs { css, role }
import ../helpers { enter, fill_in, open_ranch, open_sample_with, readout, saved_in }

with test_tabs

test "a new pasture, the reserve and the hay all reach the charts" {
  tab = open_ranch([])
  tab.click(role(:tab, "Grass"))
  tab.click("Add a pasture")
  enter(tab, "Pasture 3: name", "Lease")
  fill_in(tab, "Grass", [
    ("Lease: acres", "50"),
    ("Lease: standing", "400"),
    ("Lease: growth", "80"),
    ("Reserve to leave standing", "200"),
    ("Hay in the stack", "9"),
    ("Spare grass lost to wind and hooves", "10.4"),
  ])

  expect saved_in(tab).ranch.pastures[2]
    == Pasture { id: 3, name: "Lease", acres: 50, standing_per_acre: 400, vigor: 80 }

  // Of 50 tons, 25 are spare, so 2.6 are lost and 7 are eaten.
  expect tab.is_visible("reserve of 25 t")
  expect (readout(tab, "#grass")[2], readout(tab, "#hay")[2]) == ("40.4 t", "9 t")
}

test "a pasture keeps its name if that's left blank" {
  tab = open_ranch([])
  tab.click(role(:tab, "Grass"))
  enter(tab, "East: name", " ")
  expect tab.value("East: name") == "East"
}

test "with every pasture removed, the hay lasts two days" {
  tab = open_ranch([])
  tab.click(role(:tab, "Grass"))
  tab.click("Remove East")
  tab.click("Remove West")
  expect tab.is_visible("With no pastures, the herd has only hay to eat.")
  expect readout(tab, "#unfed") == ["5", "5", "5"]
}

test "a pasture can be added after an earlier one was removed" {
  tab = open_ranch([])
  tab.click(role(:tab, "Grass"))
  tab.click("Remove East")
  tab.click("Add a pasture")
  expect saved_in(tab).ranch.pastures.map(pasture => pasture.name) == ["West", "Pasture 3"]
}

test "she's told to leave out her winter hay only while the winter isn't counted" {
  (weeks, advice) = each((0, "Leave out any hay"), (1, "Include any hay"))
  tab = open_sample_with(it => it.ranch.winter.weeks = weeks)
  tab.click(role(:tab, "Grass"))
  expect tab.has_text(css("#assumptions"), advice)
}
