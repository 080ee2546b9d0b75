import test_tabs { css, open_tab, role }

with test_tabs

test "nothing runs off the side of a phone or a laptop" {
  set_time_limit(120s)
  tab = open_tab("/")
  for width in [360, 1280] {
    tab.resize(width, 800)
    for topic in ["Herd", "Grass", "Rain", "Prices", "Feed"] {
      tab.click(role(:tab, topic))
      expect not tab.overflows_horizontally(css("html"))
    }
  }
}
