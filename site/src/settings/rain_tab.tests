import test_tabs { css, open_tab, role }
import ../helpers { curve, enter, fill_in, open_ranch, saved_in }
import ../model/ranch { Trend }
import ../model/small_ranch { small_ranch }

with test_tabs

test "each field under Rain changes its own assumption" {
  tab = open_ranch([])
  fill_in(tab, "Rain", [
    ("Rain soon comes after", "1"), ("Rain late comes after", "6"), ("Growth in Jun", "50"),
    ("Growth while dry, percent", "20"), ("Growth while dry, weeks", "2"),
    ("Growth after rain, percent", "90"), ("Growth after rain, weeks", "3"),
  ])

  var expected = small_ranch()
  (expected.weather.soon_after, expected.weather.late_after) = (1, 6)
  expected.weather.normal_growth[5] = 50
  expected.weather.growth = Trend { dry_level: 20, dry_weeks: 2, wet_level: 90, wet_weeks: 3 }
  expect saved_in(tab).ranch == expected
  expect tab.texts(css(".key small")) == ["May 10", "Jun 14", "all season"]

  // The top is 110 lb, and with no rain there grow 100, 60 and then 20.
  expect curve(tab, "dry").starts_with("M50,91 L150,455 L250,818")
  expect tab.texts(css(".curve .gridline")) == ["0 lb", "50 lb", "100 lb"]
}

test "rain soon may come after rain late, and is then said to be out of order" {
  tab = open_tab("/")
  tab.click(role(:tab, "Rain"))
  expect tab.count(css(".caution")) == 0
  for weeks in [52, 13] {
    enter(tab, "Rain soon comes after", "{weeks}")
    expect saved_in(tab).ranch.weather.soon_after == weeks
    expect tab.texts(css(".group .caution"))
      == ["These are out of order, since rain soon comes after rain late."]
  }

  enter(tab, "Rain soon comes after", "12")
  expect tab.count(css(".caution")) == 0
}
