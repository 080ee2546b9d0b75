import test_tabs { BrowserTab, css, open_tab }
import ../helpers { open_ranch }
import ../model/plan { Move }
import ../model/sample { sample_ranch }

with test_tabs

fn rows(tab: BrowserTab, book: Str, width: Size) -> List<Text> {
  cells = tab.texts(css("{book} tbody td")).filter(cell => not cell.is_empty())
  List.filled_by(cells.size / width, row => cells[row * width..(row + 1) * width].join(" | "))
}

test "the season's lines add up to where she ends, in each future" {
  tab = open_ranch([
    Move { id: 1, week: 3, decision: :sell(:older_cows, 20) },
    Move { id: 2, week: 1, decision: :buy_hay(3) },
  ])

  // The pairs sell at 85%, and then the herd eats 40.6 tons in all, where it would have eaten 56.
  expect rows(tab, "#season-book", 4) == [
    "Cash at the start | $10,000 | $10,000 | $10,000",
    "Cattle sold | $0 | $30,600 | $30,600",
    "Hay bought | −$660 | −$660 | −$660",
    "Upkeep and calf ration | $0 | $0 | $0",
    "Calves and yearlings on hand | $47,000 | $31,000 | $20,150",
    "Hay on hand | $500 | $500 | $0",
    "Grass above the reserve | $340 | $194 | $0",
    "Buying cows and bulls back | $0 | −$33,000 | −$30,000",
    "Reserve grazed | $0 | $0 | −$1,680",
    "Feed that was missing | $0 | $0 | $0",
    "Where you end up | $57,180 | $38,634 | $28,410",
  ]
}

test "each week's feed is shown by where it came from, in the future that's chosen" {
  tab = open_ranch([Move { id: 1, week: 4, decision: :sell(:yearlings, 10) }])
  expect rows(tab, "#feed-book", 8)[3..] == [
    "May 24 | 91 | 14,000 | 14,000 | 0 | 0 | 0 | 0",
    "May 31 | 81 | 12,600 | 4,000 | 4,000 | 4,600 | 0 | 0",
    "Jun 7 | 81 | 12,600 | 0 | 0 | 12,600 | 0 | 0",
    "Jun 14 | 81 | 12,600 | 0 | 0 | 2,800 | 9,800 | 6",
    "Jun 21 | 81 | 12,600 | 0 | 0 | 0 | 12,600 | 7",
  ]

  tab.click("Feed: Rain soon")
  expect rows(tab, "#feed-book", 8)[7] == "Jun 21 | 91 | 14,000 | 14,000 | 0 | 0 | 0 | 0"
}

test "every week of a long season is listed" {
  expect rows(open_tab("/"), "#feed-book", 8).size == 30
}

test "the calves and yearlings that are kept get the last week's gain, and a sale doesn't" {
  herd = sample_ranch.herd
  expect (herd.calves.weight_in(30), herd.yearlings.weight_in(30)) == (578, 965)
  kept = rows(open_ranch([], ranch: sample_ranch), "#season-book", 4)
  expect kept[4] == "Calves and yearlings on hand | $491,263 | $491,263 | $387,840"
  expect kept[10].starts_with("Where you end up | $524,276 |")

  sale = Move { id: 1, week: 29, decision: :sell(:calves, 186), only_if_dry: false }
  sold = rows(open_ranch([sale], ranch: sample_ranch), "#season-book", 4)
  expect sold[10].starts_with("Where you end up | $521,957 |")
}

test "the sample ends where its owner worked out that it should" {
  tab = open_tab("/")
  expect rows(tab, "#season-book", 4)[10] == "Where you end up | $506,981 | $470,819 | $334,450"
  expect tab.is_visible("Last safe week: Aug 2")
}
