import test_tabs { BrowserTab, css }
import ../helpers { open_ranch }

with test_tabs

fn is_at(tab: BrowserTab, selector: Str, percent: Str) -> Bool {
  (tab.attribute(css(selector), "style") else "").contains("left: {percent}")
}

test "the months and the rains are marked where they fall" {
  tab = open_ranch([])

  // June begins 29 days into a season of 56.
  expect tab.texts(css(".month")) == ["Jun"] and is_at(tab, ".month", "51.78")
  for marker in ["#axis .rain-cloud", "#grass .rain"] {
    expect is_at(tab, "{marker}.future-soon", "25%") and is_at(tab, "{marker}.future-late", "62.5%")
    expect tab.count(css(marker)) == 2
  }
}
