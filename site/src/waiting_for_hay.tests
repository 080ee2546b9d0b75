// What the headline says when waiting leans on "Buy enough hay".
import test_tabs { BrowserTab, css, role }
import ./helpers { lane, largest_ranch, open_ranch, open_sample_with, ranch_with_useless_rain }
import ./model/future { Future }
import ./model/plan { Move }
import ./model/small_ranch { small_ranch }

with test_tabs

const all_season = "You can wait all season to sell 70 older cows."

fn sentences(tab: BrowserTab) -> List<Text> { tab.texts(css(".verdict #extra-hay")) }

fn takes_106_tons(planned: Str) -> Text {
  "Waiting until Nov 8 takes 106 tons from \"Buy enough hay\" if the rain fails, where your plan now buys {planned}."
}

test "the page says how much more hay waiting takes, until the sale is moved there" {
  set_time_limit(120s)
  tab = open_sample_with(it => it.moves.push(Move { id: 5, week: 24, decision: :buy_enough_hay }))
  expect sentences(tab) == [takes_106_tons("33")]
  expect tab.texts(css(".verdict h2")) == [all_season]
  tab.type("Week to sell 70 older cows", "15")
  expect sentences(tab) == [takes_106_tons("none")]

  tab.click("Move it to Nov 8")
  expect lane(tab, 5)[2] == "106 tons" and sentences(tab) == []

  tab.type("Week to sell 70 older cows", "20")
  tab.click("Decision to weigh")
  tab.click(role(:option, "Waiting to make all your sales"))
  expect tab.is_visible("Last safe week: Jul 5") and sentences(tab) == []
  tab.click("Move them to Jul 5")
  expect lane(tab, 5)[2] == "10 tons"
}

test "where two futures take as much more hay, the drier is named" {
  set_time_limit(120s)
  tab = open_sample_with(it => it.moves.push(Move { id: 5, week: 11, decision: :buy_enough_hay }))
  tab.type("Week to sell 70 older cows", "7")
  expect sentences(tab) == [takes_106_tons("none")]
  tab.click("Move it to Nov 8")
  expect lane(tab, 5) == ["called off", "106 tons", "106 tons"]
}

test "a ranch with no pastures isn't told that its grass lets it wait" {
  tab = open_sample_with(it => (it.ranch.pastures, it.ranch.hay_tons) = ([], 2000))
  expect tab.texts(css(".verdict h2")) == [all_season] and sentences(tab) == []
}

// The tons that the lanes of moves 1 and 2 show between them, in each future.
fn tons_in_lanes(tab: BrowserTab) -> List<Int> {
  lanes = [lane(tab, 1), lane(tab, 2)]
  Future.all.map(future => lanes.sum(texts => texts[Int(future)].cut(' ').0.to_int() else 0))
}

test "the sentence tells just what the lanes show before and after the decision is moved" {
  set_time_limit(120s)
  ranch = each(small_ranch(), ranch_with_useless_rain())
  (first, second) = each((0, 6), (3, 3), (4, 1), (5, 9))
  (weighed, sale_week) = each(("sell 20 cows", 0), ("sell 20 cows", 7), ("buy enough hay", 3))
  tab = open_ranch(
    [
      Move { id: 1, week: first, decision: :buy_enough_hay },
      Move { id: 2, week: second, decision: :buy_enough_hay, only_if_dry: false },
      Move { id: 3, week: first, decision: :buy_hay(3) },
      Move { id: 4, week: sale_week, decision: :sell(:cows, 20) },
    ],
    ranch: ranch,
  )

  if weighed == "buy enough hay" {
    tab.click("Decision to weigh")
    tab.click(css("[role=option]:nth-of-type(2)", text: "Waiting to {weighed}"))
  }

  (said, planned) = (sentences(tab), tons_in_lanes(tab))
  button = tab.texts(css(".standing button")).first() else {
    expect said == []
    return
  }

  tab.click(button)
  waiting = tons_in_lanes(tab)
  var expected = List<Text>(), most = 1
  for at, future in Future.all {
    if waiting[at] - planned[at] < most { continue }
    most = waiting[at] - planned[at]
    date = button.replace("Move it to ", "")
    tons = waiting[at].with_noun("ton", "tons")
    now = if planned[at] == 0 { "none" } else { "{planned[at]}" }
    expected = [
      "Waiting until {date} takes {tons} from \"Buy enough hay\" {future.condition}, where your plan now buys {now}.",
    ]
  }

  expect said == expected and sentences(tab) == []
}

test "the sentence fits a phone, with the largest herd too" {
  set_time_limit(120s)
  tab = open_ranch(
    [
      Move { id: 1, week: 0, decision: :buy_enough_hay },
      Move { id: 2, week: 0, decision: :sell(:cows, 20_000), only_if_dry: false },
    ],
    ranch: each(small_ranch(), largest_ranch(0)),
  )

  tab.resize(360, 800)
  expect sentences(tab).size == 1 and not tab.overflows_horizontally(css(".verdict, #extra-hay"))
}
