import test_tabs { BrowserTab, css, role }
import ../helpers { enter, open_ranch, readout }

with test_tabs

// How many weeks a pasture spends under each kind of cover.
fn covers(tab: BrowserTab, id: Int) -> List<Int> {
  Cover.all.map(cover => tab.count(css("[data-pasture='{id}'] .cover-{cover.name}")))
}

test "each pasture's strip follows its own grass, in the future that's chosen" {
  tab = open_ranch([])

  // East has 360, 220, 100, 100, 40 and then none. West has 300, 300, 280, 140, 100 and then none.
  expect (covers(tab, 1), covers(tab, 2)) == ([2, 0, 2, 1, 3], [3, 1, 1, 0, 3])
  expect tab.attribute(css("[data-pasture='1'] .cover-below"), "x") == "404"
  tab.type("Cursor", "3")
  expect readout(tab, "[data-pasture='1']") == ["240", "100", "100"]
  expect readout(tab, "[data-pasture='2']") == ["400", "140", "140"]
  tab.click("Pastures: Rain soon")
  expect covers(tab, 1) == [8, 0, 0, 0, 0]
}

test "a pasture that's moved to the top is grazed first" {
  set_time_limit(120s)
  tab = open_ranch([])
  tab.click(role(:tab, "Grass"))
  tab.focus(css(".pastures li:last-child > button"))
  for key in ["space", "up", "space"] { tab.press(key) }
  expect tab.texts(css(".strip .band-title")) == ["West", "East"]
  expect readout(tab, "[data-pasture='2']") == ["160", "160", "160"]
}

test "a pasture with no acres has no strip" {
  tab = open_ranch([])
  tab.click(role(:tab, "Grass"))
  enter(tab, "East: acres", "0")
  expect tab.texts(css(".strip .band-title")) == ["West"]
}

expect [0, 1, 99, 100, 101, 199, 200].map(pounds => cover_of(Stand { pounds, reserve: 100 }))
  == [:bare, :below, :below, :at_reserve, :spare, :spare, :ample]
