import test_tabs { css }
import ../helpers { curve, fill_in, open_ranch, saved_in }
import ../model/future { ByFuture }
import ../model/ranch { Stock }
import ../model/small_ranch { small_ranch }

with test_tabs

test "each field under Prices changes its own assumption" {
  tab = open_ranch([])
  fill_in(tab, "Prices", [
    ("Cows: price", "222"), ("Cows: value of gain", "111"), ("Cows: buy-back", "3333"),
    ("Trucking and commission", "3.5"), ("Upkeep for each head", "1.75"),
    ("Cattle while dry, weeks", "1"), ("If rain comes late", "133"),
  ])

  var expected = small_ranch()
  expected.herd.cows = Stock { ..expected.herd.cows, price: 222, gain_price: 111, buy_back: 3333 }
  (expected.market.selling_cost, expected.market.upkeep) = (3.5, 1.75)
  expected.market.cattle.dry_weeks = 1
  expected.market.buy_back = ByFuture { soon: 120, late: 133, dry: 100 }
  expect saved_in(tab).ranch == expected
  expect curve(tab, "soon").starts_with("M50,91 L150,545 L250,91")
  expect tab.texts(css(".curve .gridline")) == ["0%", "50%", "100%"]
}
