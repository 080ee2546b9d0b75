import test_tabs { css, open_tab, role }
import time
import ./helpers { enter, open_ranch }
import ./model/plan { Move }
import ./model/small_ranch { small_ranch }

with test_tabs

test "rain after 52 weeks gives its year" {
  tab = open_tab("/")
  tab.click(role(:tab, "Rain"))
  enter(tab, "Rain soon comes after", "52")
  expect tab.texts(css(".key small")) == ["Apr 17, 2028", "Jul 12", "all season"]
}

test "wherever a date is shown, it has a year just if it's past the season and in a later one" {
  set_time_limit(120s)
  (month, week, date) = each(
    (12, 7, "Jan 19"),        // The season's last week, in the next year.
    (12, 8, "Jan 26, 2028"),  // The week after that.
    (5, 34, "Dec 25"),        // Long after the season, in its own year.
    (5, 35, "Jan 1, 2028"),
  )
  var ranch = small_ranch()
  ranch.start = time.Date { year: 2027, month, day: 1 }
  (ranch.weather.soon_after, ranch.weather.late_after, ranch.weaning.usual_after) =
    (week, week, week)
  tab = open_ranch([Move { id: 1, week, decision: :wean }], ranch: ranch)
  expect tab.texts(css(".key small, .lane .tag")) == [date, date, "all season", date]
  expect tab.attribute("Week to wean early", "aria-valuetext") == date
  expect tab.is_visible("Unless you wean early, calves come off on {date}.")
  tab.click(role(:tab, "Rain"))
  expect tab.is_visible("The drought breaks on {date}, on {date}, or not at all.")
  tab.click("Change: Wean early")
  tab.type("In the week of", date)
  expect tab.value("In the week of") == "{week}"
}
