import test_tabs { css, open_tab, role }
import ../helpers { curve, enter, fill_in, headline, open_ranch, saved_in, season_line }
import ../model/future { ByFuture }
import ../model/ranch { Stock }
import ../model/small_ranch { small_ranch }

with test_tabs

test "each field under Prices changes its own assumption" {
  tab = open_ranch([])
  fill_in(tab, "Prices", [
    ("Cows: price", "222"), ("Cows: value of gain", "111"), ("Cows: buy-back", "3333"),
    ("Trucking and commission", "3.5"), ("Upkeep for each head", "1.75"),
    ("Cattle while dry, weeks", "1"), ("If rain comes late", "133"),
  ])

  var expected = small_ranch()
  expected.herd.cows = Stock { ..expected.herd.cows, price: 222, gain_price: 111, buy_back: 3333 }
  (expected.market.selling_cost, expected.market.upkeep) = (3.5, 1.75)
  expected.market.cattle.dry_weeks = 1
  expected.market.buy_back = ByFuture { soon: 120, late: 133, dry: 100 }
  expect saved_in(tab).ranch == expected
  expect curve(tab, "soon").starts_with("M50,91 L150,545 L250,91")
  expect tab.texts(css(".curve .gridline")) == ["0%", "50%", "100%"]
}

test "just the cows and bulls have a price for buying back, which changes where she ends up" {
  tab = open_tab("/")
  tab.click(role(:tab, "Prices"))
  expect Class.all.filter(class => tab.is_visible("{class.label}: buy-back"))
    == [:cows, :older_cows, :bulls]
  enter(tab, "Older cows: buy-back", "2600")
  expect season_line(tab, "Where you end up") == ["$451,523", "$379,777", "$194,385"]
  expect tab.texts(headline) == ["You can wait until Aug 2 to sell 70 older cows."]
}
