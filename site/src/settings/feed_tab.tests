import test_tabs { css }
import ../helpers { curve, fill_in, open_ranch, saved_in }
import ../model/ranch { Market }
import ../model/small_ranch { small_ranch }

with test_tabs

test "each field under Feed changes its own assumption" {
  tab = open_ranch([])
  fill_in(tab, "Feed", [
    ("Hay today, delivered", "150"),
    ("Hay while dry, weeks", "1"),
    ("Hay on hand is worth", "90"),
    ("Spare grass is worth", "25"),
    ("Grazing the reserve costs", "410"),
    ("Missing feed costs", "820"),
  ])

  var expected = small_ranch()
  expected.market = Market {
    ..expected.market,
    hay_price: 150,
    hay_value: 90,
    grass_value: 25,
    reserve_cost: 410,
    shortage_cost: 820,
  }

  expected.market.hay.dry_weeks = 1
  expect saved_in(tab).ranch == expected
  expect curve(tab, "soon").starts_with("M50,545 L150,91 L250,545")
  expect tab.texts(css(".curve .gridline")) == ["$0", "$100", "$200", "$300"]
}
