// What the headline says when waiting leans on "Buy enough hay".
import test_tabs { BrowserTab, css, role }
import ./helpers { lane, open_ranch, open_sample_with }
import ./model/plan { Move }
import ./model/sample { sample_moves, sample_ranch }
import ./model/ranch { Weeks }

with test_tabs

const all_season = "You can wait all season to sell 70 older cows."

fn open_with_enough_hay(week: Weeks) -> BrowserTab {
  open_ranch(sample_moves + [Move { id: 5, week, decision: :buy_enough_hay }], ranch: sample_ranch)
}

fn sentences(tab: BrowserTab) -> List<Text> { tab.texts(css(".verdict #extra-hay")) }

fn takes_106_tons(planned: Str) -> Text {
  "Waiting until Nov 8 takes 106 tons from \"Buy enough hay\" if the rain fails, where your plan now buys {planned}."
}

test "the page says how much more hay waiting takes, until the sale is moved there" {
  set_time_limit(120s)
  tab = open_with_enough_hay(24)
  expect sentences(tab) == [takes_106_tons("33")]
  expect tab.texts(css(".verdict h2")) == [all_season]
  tab.type("Week to sell 70 older cows", "15")
  expect sentences(tab) == [takes_106_tons("none")]

  tab.click("Move it to Nov 8")
  expect lane(tab, 5)[2] == "106 tons" and sentences(tab) == []

  tab.type("Week to sell 70 older cows", "20")
  tab.click("Decision to weigh")
  tab.click(role(:option, "Waiting to make all your sales"))
  expect tab.is_visible("Last safe week: Jul 5") and sentences(tab) == []
  tab.click("Move them to Jul 5")
  expect lane(tab, 5)[2] == "10 tons"
}

test "where two futures take as much more hay, the drier is named" {
  set_time_limit(120s)
  tab = open_with_enough_hay(11)
  tab.type("Week to sell 70 older cows", "7")
  expect sentences(tab) == [takes_106_tons("none")]
  tab.click("Move it to Nov 8")
  expect lane(tab, 5) == ["called off", "106 tons", "106 tons"]
}

test "a ranch with no pastures isn't told that its grass lets it wait" {
  tab = open_sample_with(it => (it.pastures, it.hay_tons) = ([], 2000))
  expect tab.texts(css(".verdict h2")) == [all_season] and sentences(tab) == []
}
