// "Buy enough hay" on the sample ranch, from the form through to the figures on the page.
import test_tabs { BrowserTab, css, open_tab, role }
import ./helpers { choose, enter, lane, open_file, open_sample_with, saved_in, season_line }
import ./model/plan { Move }

with test_tabs

const on_oct_4 = Move { id: 5, week: 24, decision: :buy_enough_hay }

fn has_warning(tab: BrowserTab) -> Bool { tab.count(css("#standing.broken")) > 0 }

fn expect_33_tons_on_oct_4(tab: BrowserTab) {
  expect not has_warning(tab)
  expect season_line(tab, "Hay bought")[2] == "−$24,094"
    and season_line(tab, "Reserve grazed")[2] == "$0"
  expect season_line(tab, "Where you end up") == ["$451,523", "$379,777", "$230,525"]
}

test "33 tons on Oct 4 end the warning, and do so after a reload, from a file and when typed in" {
  set_time_limit(120s)
  tab = open_tab("/")
  expect has_warning(tab)
  tab.click("Add a move: Buy hay")
  tab.click("Buy just enough")
  tab.type("In the week of", "Oct 4")
  tab.click("Add to plan")
  expect_33_tons_on_oct_4(tab)

  tab.reload()
  choose(tab, "Save to a file")
  other = open_tab("/", browser: "phone")
  open_file(other, tab.downloads()[0].body)
  for opened in [tab, other] {
    expect lane(opened, saved_in(opened).moves[4].id) == ["called off", "called off", "33 tons"]
    expect_33_tons_on_oct_4(opened)
  }

  tab.click("Change: Buy enough hay")
  tab.click("Buy just enough")
  tab.type("Tons", "33")
  tab.click("Save")
  expect tab.is_visible("Change: Buy 33 tons of hay")
  expect_33_tons_on_oct_4(tab)
}

test "the tons follow the stack as she changes it" {
  tab = open_sample_with(it => it.moves.push(Move { ..on_oct_4, only_if_dry: false }))
  expect lane(tab, 5) == ["none needed", "none needed", "33 tons"]
  tab.click(role(:tab, "Grass"))
  enter(tab, "Hay in the stack", "50")
  expect lane(tab, 5)[2] == "23 tons" and season_line(tab, "Where you end up")[2] == "$233,660"
  enter(tab, "Hay in the stack", "72")
  expect lane(tab, 5)[2] == "1 ton"
  enter(tab, "Hay in the stack", "73")
  expect lane(tab, 5)[2] == "none needed"
}

test "it comes after a sale in its week, whichever is first in the plan" {
  place = each(4, 0)
  tab = open_sample_with(it => it.moves.insert(place, Move { ..on_oct_4, week: 20 }))
  expect lane(tab, 5)[2] == "33 tons" and season_line(tab, "Where you end up")[2] == "$230,901"
}

test "on Nov 8 it doesn't make up for the reserve that's already grazed" {
  tab = open_sample_with(it => it.moves.push(Move { ..on_oct_4, week: 29 }))
  expect lane(tab, 5)[2] == "20 tons" and season_line(tab, "Reserve grazed")[2] == "−$4,442"
  expect season_line(tab, "Where you end up")[2] == "$230,113"
  expect tab.has_text(css("#standing"), "in the week of Nov 1 if the rain fails")
}

test "the first of two buys what a typed purchase in their week leaves" {
  typed = Move { ..on_oct_4, id: 7, decision: :buy_hay(10) }
  tab = open_sample_with(it => it.moves.extend([on_oct_4, Move { ..on_oct_4, id: 6 }, typed]))
  expect [5, 6].map(id => lane(tab, id)[2]) == ["23 tons", "none needed"]
  expect season_line(tab, "Where you end up")[2] == "$230,525"
}

test "sliding it to the week of the late rain lets it count on that rain" {
  tab = open_sample_with(it => it.moves = [Move { ..on_oct_4, week: 11, only_if_dry: false }])
  expect lane(tab, 5) == ["none needed", "411 tons", "411 tons"]
  tab.type("Week to buy enough hay", "12")
  expect tab.texts(css(".lane .tag")) == ["Jul 12, rain or not"]
  expect lane(tab, 5) == ["none needed", "147 tons", "411 tons"]
  expect season_line(tab, "Where you end up") == ["$450,041", "$309,022", "$94,409"]
  tab.click("Undo")
  expect lane(tab, 5)[1] == "411 tons"
}

test "the top chart works the tons out afresh for each week" {
  tab = open_sample_with(it => {
    it.ranch.winter.most_hay_tons = 500
    it.moves = [Move { ..on_oct_4, week: 0 }]
  })

  expect lane(tab, 5) == ["411 tons", "411 tons", "411 tons"]
  expect season_line(tab, "Hay bought") == ["−$78,090", "−$78,090", "−$78,090"]
  expect season_line(tab, "Where you end up") == ["$444,161", "$380,874", "$168,988"]
  expect tab.texts(css(".verdict h2")) == ["You can wait until Jul 5 to buy enough hay."]
  expect tab.texts(css("#stakes b")) == ["gains $5,880", "loses $25,379", "loses $25,379"]
}
