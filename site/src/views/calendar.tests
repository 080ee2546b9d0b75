import test_tabs { css, open_tab, role }
import ../helpers {
  dates, enter, lane, largest_ranch, open_ranch, open_sample_with, readout, season_line,
}
import ../model/sample { sample_ranch }
import ../model/small_ranch { small_ranch }

with test_tabs

const yearling_sale = Move { id: 1, week: 1, decision: :sell(:yearlings, 10) }
const slider = "Week to sell 10 yearlings"

test "a lane says what becomes of its move in each future" {
  tab = open_ranch([
    Move { id: 1, week: 2, decision: :wean },
    Move { id: 2, week: 3, decision: :sell(:older_cows, 20), only_if_dry: false },
    Move { id: 3, week: 5, decision: :buy_hay(10) },
    Move { id: 4, week: 9, decision: :sell(:bulls, 1) },
  ])

  expect lane(tab, 1) == ["called off", "40 calves", "40 calves"]
  expect lane(tab, 2) == ["20 +calves", "20 sold", "20 sold"]
  expect lane(tab, 3) == ["called off", "called off", "−$3k"]
  expect lane(tab, 4) == ["too late", "too late", "too late"]
}

test "enough hay is bought by the first such move of its week that isn't called off" {
  purchase = Move { id: 1, week: 5, decision: :buy_enough_hay }
  var ranch = small_ranch()
  ranch.weather.growth.wet_level = 10
  tab = open_ranch(
    [purchase, Move { ..purchase, id: 2, only_if_dry: false }, Move { ..purchase, id: 3, week: 8 }],
    ranch: ranch,
  )

  // The last three weeks take 21 tons. Rain grows 3 in them, but after late rain East's 2.25 only
  // go to make up its reserve.
  expect lane(tab, 1) == ["called off", "called off", "21 tons"]
  expect lane(tab, 2) == ["18 tons", "21 tons", "none needed"]
  expect lane(tab, 3) == ["too late", "too late", "too late"]
}

test "sales that ask for the same animals share them, and are paid once" {
  sale = Move { id: 1, week: 0, decision: :sell(:yearlings, 7) }
  tab = open_ranch([sale, Move { ..sale, id: 2 }, Move { ..sale, id: 3, week: 1 }])
  expect [1, 2, 3].map(id => lane(tab, id)[2]) == ["7 sold", "3 sold", "none left"]
  tab.type("Cursor", "7")
  expect readout(tab, "#cash") == ["$25k", "$25k", "$25k"]
}

test "sliding a move reprices it, keeps the weeks before it, and is saved" {
  tab = open_ranch([yearling_sale])
  tab.type(slider, "3")
  tab.reload()
  expect dates(tab) == ["May 24"]
  tab.type("Cursor", "2")
  expect readout(tab, "#cash") == ["$10k", "$10k", "$10k"]
  tab.type("Cursor", "3")
  expect readout(tab, "#cash") == ["$10k", "$22.8k", "$22.8k"]
}

test "a change in another tab shows here, and can't be erased by Undo" {
  tab = open_ranch([yearling_sale])
  tab.type(slider, "3")
  expect not tab.is_disabled("Undo")
  open_tab("/").type(slider, "5")
  expect tab.value(slider) == "5" and tab.is_disabled("Undo")
}

test "a calf that leaves with its cow isn't also counted in a sale of calves" {
  tab = open_ranch([
    Move { id: 1, week: 0, decision: :sell(:calves, 30) },
    Move { id: 2, week: 0, decision: :sell(:cows, 20) },
  ])

  expect [1, 2].map(id => lane(tab, id)[2]) == ["20 sold", "20 +calves"]
}

test "two weanings in one week don't both wean the calves" {
  tab = open_ranch([1, 2].map(id => Move { id, week: 0, decision: :wean }))
  expect [1, 2].map(id => lane(tab, id)[2]) == ["40 calves", "none left"]
}

// Makes one sale a week on the sample ranch, rain or not, and reads Head in each of those weeks.
fn head_through(sales: [Decision]) -> List<Text> {
  moves = List.filled_by(sales.size, week => Move {
    id: week,
    week,
    decision: sales[week],
    only_if_dry: false,
  })

  tab = open_sample_with(it => it.moves = moves)
  moves.map(move => {
    tab.type("Cursor", "{move.week}")
    readout(tab, "#head")[2]
  })
}

test "twenty cows take eighteen calves, whether they're sold together or one a week" {
  set_time_limit(120s)
  expect head_through([:sell(:cows, 20)]) == ["436"]

  // A calf leaves in every week but the first and the fifteenth.
  expect head_through(List.filled(20, Decision.sell(:cows, 1))).join(" ")
    == "473 471 469 467 465 463 461 459 457 455 453 451 449 447 446 444 442 440 438 436"
}

test "the calves' share is counted afresh once some are sold on their own" {
  // That leaves 100 calves on 199 cows, so only the last cow takes one.
  expect head_through([:sell(:cows, 1), :sell(:calves, 86), :sell(:cows, 1), :sell(:older_cows, 1)])
    == ["473", "387", "386", "384"]
}

test "the tons of enough hay stay in their columns, on a phone and a laptop" {
  set_time_limit(120s)
  ranch = each(sample_ranch, largest_ranch(0))
  tab = open_ranch(
    [Move { id: 1, week: 12, decision: :buy_enough_hay, only_if_dry: false }],
    ranch: ranch,
  )
  expect lane(tab, 1)[2].ends_with(" tons")
  for width in [360, 1280] {
    tab.resize(width, 800)
    for part in ["html", ".lane dd.future-soon", ".lane dd.future-dry"] {
      expect not tab.overflows_horizontally(css(part))
    }
  }
}

const enough_on_oct_4 = Move { id: 5, week: 24, decision: :buy_enough_hay }

test "the tons of enough hay follow the stack as she changes it" {
  tab = open_sample_with(it => it.moves.push(Move { ..enough_on_oct_4, only_if_dry: false }))
  expect lane(tab, 5) == ["none needed", "none needed", "33 tons"]
  tab.click(role(:tab, "Grass"))
  enter(tab, "Hay in the stack", "50")
  expect lane(tab, 5)[2] == "23 tons" and season_line(tab, "Where you end up")[2] == "$233,660"
  enter(tab, "Hay in the stack", "72")
  expect lane(tab, 5)[2] == "1 ton"
  enter(tab, "Hay in the stack", "73")
  expect lane(tab, 5)[2] == "none needed"
}

test "enough hay comes after a sale in its week, whichever is first in the plan" {
  place = each(4, 0)
  tab = open_sample_with(it => it.moves.insert(place, Move { ..enough_on_oct_4, week: 20 }))
  expect lane(tab, 5)[2] == "33 tons" and season_line(tab, "Where you end up")[2] == "$230,901"
}

test "enough hay on Nov 8 doesn't make up for the reserve that's already grazed" {
  tab = open_sample_with(it => it.moves.push(Move { ..enough_on_oct_4, week: 29 }))
  expect lane(tab, 5)[2] == "20 tons" and season_line(tab, "Reserve grazed")[2] == "−$4,442"
  expect season_line(tab, "Where you end up")[2] == "$230,113"
  expect tab.has_text(css("#standing"), "in the week of Nov 1 if the rain fails")
}

test "the first of two purchases of enough hay buys what a typed purchase in their week leaves" {
  typed = Move { ..enough_on_oct_4, id: 7, decision: :buy_hay(10) }
  tab = open_sample_with(it => it.moves.extend([
    enough_on_oct_4,
    Move { ..enough_on_oct_4, id: 6 },
    typed,
  ]))
  expect [5, 6].map(id => lane(tab, id)[2]) == ["23 tons", "none needed"]
  expect season_line(tab, "Where you end up")[2] == "$230,525"
}

test "sliding enough hay to the week of the late rain lets it count on that rain" {
  tab = open_sample_with(it => it.moves = [
    Move { ..enough_on_oct_4, week: 11, only_if_dry: false },
  ])
  expect lane(tab, 5) == ["none needed", "411 tons", "411 tons"]
  tab.type("Week to buy enough hay", "12")
  expect dates(tab) == ["Jul 12, rain or not"]
  expect lane(tab, 5) == ["none needed", "147 tons", "411 tons"]
  expect season_line(tab, "Where you end up") == ["$450,041", "$309,022", "$94,409"]
  tab.click("Undo")
  expect lane(tab, 5)[1] == "411 tons"
}
