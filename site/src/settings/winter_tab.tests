import test_tabs { BrowserTab, css, open_tab, role }
import ../helpers {
  enter, fill_in, headline, open_file, sample_before_winter, saved_in, season_line,
}
import ../model/ranch { Ranch, Wintering }
import ../model/sample { sample_ranch }

with test_tabs

const labels: List<Text> = [
  "Weeks of winter",
  "Spare grass that can be grazed in winter",
  "The most hay that you can get for the winter",
]

fn winter_fields(tab: BrowserTab) -> List<Text> {
  tab.click(role(:tab, "Winter"))
  labels.map(label => tab.value(label)) + tab.texts(css("#turnout"))
}

test "each field under Winter changes its own assumption, and turnout follows" {
  tab = open_tab("/")
  expect winter_fields(tab) == ["22", "80", "350", "Turnout is Apr 17, 2028."]
  fill_in(tab, "Winter", [(labels[0], "3"), (labels[1], "55"), (labels[2], "1000")])
  expect tab.texts(css("#turnout")) == ["Turnout is Dec 6."]
  expect saved_in(tab).ranch
    == Ranch { ..sample_ranch, winter: Wintering { weeks: 3, grazable: 55, most_hay_tons: 1000 } }
}

test "a shorter season brings turnout forward" {
  tab = open_tab("/")
  enter(tab, "Season length", "20")
  expect winter_fields(tab)[3] == "Turnout is Feb 7, 2028."
}

test "a ranch that was saved before there was a winter opens with none, from the browser or a file" {
  set_time_limit(120s)
  tab = open_tab("/")
  if each(false, true) {
    open_file(tab, sample_before_winter)
  } else {
    tab.store(:local, store.storage_key, sample_before_winter)
    tab.reload()
  }

  expect winter_fields(tab) == ["0", "80", "350", "Turnout is Nov 15."]
  expect tab.has_text(css("#winter-hay"), "Winter isn't counted.")
  expect season_line(tab, "Where you end up") == ["$506,981", "$470,819", "$334,450"]
  expect tab.texts(css("#stakes b")) == ["gains $49,277", "gains $29,119", "loses $41,457"]
}

test "a shorter season makes waiting look safer, until a longer winter puts turnout back" {
  tab = open_tab("/")
  enter(tab, "Season length", "26")
  expect winter_fields(tab)[3] == "Turnout is Mar 20, 2028."
  expect tab.texts(headline) == ["You can wait all season to sell 70 older cows."]
  enter(tab, "Weeks of winter", "26")
  expect winter_fields(tab)[3] == "Turnout is Apr 17, 2028."
  expect tab.texts(headline) == ["You can wait until Sep 27 to sell 70 older cows."]
}
