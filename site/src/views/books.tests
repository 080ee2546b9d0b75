import test_tabs { BrowserTab, css, open_tab }
import ../helpers { lane, open_ranch, open_sample_with, rows, season_line }
import ../model/plan { Move }
import ../model/sample { sample_ranch }

with test_tabs

test "the season's lines add up to where she ends, in each future" {
  tab = open_ranch([
    Move { id: 1, week: 3, decision: :sell(:older_cows, 20) },
    Move { id: 2, week: 1, decision: :buy_hay(3) },
  ])

  // The pairs sell at 85%, and then the herd eats 40.6 tons in all, where it would have eaten 56.
  expect rows(tab, "#season-book") == [
    "Cash at the start | $10,000 | $10,000 | $10,000",
    "Cattle sold | $0 | $30,600 | $30,600",
    "Hay bought | −$660 | −$660 | −$660",
    "Upkeep and calf ration | $0 | $0 | $0",
    "Winter hay | $0 | $0 | $0",
    "Winter upkeep | $0 | $0 | $0",
    "Calves and yearlings on hand | $47,000 | $31,000 | $20,150",
    "Hay on hand | $500 | $500 | $0",
    "Grass above the reserve | $340 | $194 | $0",
    "Buying cows and bulls back | $0 | −$33,000 | −$30,000",
    "Reserve grazed | $0 | $0 | −$1,680",
    "Feed that was missing | $0 | $0 | $0",
    "Where you end up | $57,180 | $38,634 | $28,410",
  ]
}

test "each week's feed is shown by where it came from, in the future that's chosen" {
  tab = open_ranch([Move { id: 1, week: 4, decision: :sell(:yearlings, 10) }])
  expect rows(tab, "#feed-book")[3..] == [
    "May 24 | 91 | 14,000 | 14,000 | 0 | 0 | 0 | 0",
    "May 31 | 81 | 12,600 | 4,000 | 4,000 | 4,600 | 0 | 0",
    "Jun 7 | 81 | 12,600 | 0 | 0 | 12,600 | 0 | 0",
    "Jun 14 | 81 | 12,600 | 0 | 0 | 2,800 | 9,800 | 6",
    "Jun 21 | 81 | 12,600 | 0 | 0 | 0 | 12,600 | 7",
  ]

  tab.click("Feed: Rain soon")
  expect rows(tab, "#feed-book")[7] == "Jun 21 | 91 | 14,000 | 14,000 | 0 | 0 | 0 | 0"
}

test "every week of a long season is listed, and of its winter" {
  (season, winter) = each((30, 0), (30, 22), (44, 30))
  tab = open_sample_with(it => (it.ranch.weeks, it.ranch.winter.weeks) = (season, winter))
  expect rows(tab, "#feed-book").size == season + winter
  expect tab.count(css(".winter-begins")) == min(winter, 1)
}

test "the feed goes on until turnout, and the winter's first week is marked" {
  tab = open_tab("/")
  expect rows(tab, "#feed-book")[30]
    == "Winter begins Nov 15 | 138 | 28,258 | 0 | 28,258 | 0 | 0 | 0"
  tab.click("Feed: Rain soon")
  expect rows(tab, "#feed-book")[31] == "Nov 22 | 208 | 42,888 | 42,888 | 0 | 0 | 0 | 0"

  tab.click("Feed: Rain late")
  late = rows(tab, "#feed-book")
  expect late[30..32] + late[51..] == [
    "Winter begins Nov 15 | 208 | 42,888 | 42,888 | 0 | 0 | 0 | 0",
    "Nov 22 | 208 | 42,888 | 37,904 | 4,984 | 0 | 0 | 0",
    "Apr 10, 2028 | 208 | 42,888 | 0 | 42,888 | 0 | 0 | 0",
  ]
}

test "the calves and yearlings that are kept get the last week's gain, and a sale doesn't" {
  var ranch = sample_ranch
  ranch.winter.weeks = 0
  herd = ranch.herd
  expect (herd.calves.weight_in(30), herd.yearlings.weight_in(30)) == (578, 965)
  kept = rows(open_ranch([], ranch: ranch), "#season-book")
  expect kept[6] == "Calves and yearlings on hand | $491,263 | $491,263 | $387,840"
  expect kept[12].starts_with("Where you end up | $524,276 |")

  sale = Move { id: 1, week: 29, decision: :sell(:calves, 186), only_if_dry: false }
  sold = rows(open_ranch([sale], ranch: ranch), "#season-book")
  expect sold[12].starts_with("Where you end up | $521,957 |")
}

test "with no winter, the sample ends where its owner worked out that it should" {
  tab = open_sample_with(it => it.ranch.winter.weeks = 0)
  expect rows(tab, "#season-book")[12] == "Where you end up | $506,981 | $470,819 | $334,450"
  expect tab.texts(css("#stakes b")) == ["gains $49,277", "gains $29,119", "loses $41,457"]
  expect tab.count(css("#winter-book")) == 0
  expect tab.is_visible("Last safe week: Aug 2")
}

test "the sample's winter is paid for, and turns late rain's gain from waiting into a loss" {
  tab = open_tab("/")
  expect rows(tab, "#season-book")[4..9] == [
    "Winter hay | −$26,410 | −$63,080 | −$97,499",
    "Winter upkeep | −$11,440 | −$11,440 | −$7,590",
    "Calves and yearlings on hand | $305,033 | $305,033 | $240,816",
    "Hay on hand | $140 | $94 | $24",
    "Grass above the reserve | $2,937 | $404 | $0",
  ]
  expect rows(tab, "#winter-book") == [
    "Head wintered | 208 | 208 | 138",
    "Feed needed | 472 t | 472 t | 311 t",
    "Grass grazed | 294 t | 40.4 t | 0 t",
    "Hay bought | 139 t | 332 t | 311 t",
    "Feed missing | 0 t | 0 t | 0 t",
    "Unfed days | 0 | 0 | 0",
  ]
  expect season_line(tab, "Where you end up") == ["$451,523", "$379,777", "$229,385"]
  expect tab.is_visible("Last safe week: Aug 2")
  expect tab.texts(css("#stakes b")) == ["gains $13,843", "loses $34,821", "loses $69,550"]
}

test "with just the 332 tons that it needs, no figure of the sample's changes" {
  before = open_tab("/").texts(css("main"))
  expect open_sample_with(it => it.ranch.winter.most_hay_tons = 332).texts(css("main")) == before
}

test "with a ton less, rain late misses some feed in the last week of winter" {
  tab = open_sample_with(it => it.ranch.winter.most_hay_tons = 331)
  expect season_line(tab, "Where you end up") == ["$451,523", "$379,613", "$229,385"]
  expect rows(tab, "#winter-book")[4..]
    == ["Feed missing | 0 t | 0.4 t | 0 t", "Unfed days | 0 | 1 | 0"]
  tab.click("Feed: Rain late")
  expect rows(tab, "#feed-book")[51] == "Apr 10, 2028 | 208 | 42,888 | 0 | 42,144 | 0 | 744 | 1"
}

test "with 300 tons, the feed that's missing in winter doesn't come from the reserve" {
  tab = open_sample_with(it => it.ranch.winter.most_hay_tons = 300)
  expect season_line(tab, "Where you end up") == ["$451,523", "$363,803", "$225,223"]
  expect rows(tab, "#season-book")[10] == "Reserve grazed | $0 | $0 | −$11,438"
}

test "spare grass that can't be grazed in winter is still there at turnout" {
  tab = open_sample_with(it => it.ranch.winter.grazable = 0)
  expect rows(tab, "#season-book")[8] == "Grass above the reserve | $14,685 | $2,020 | $0"
  expect season_line(tab, "Where you end up")[0] == "$365,803"
}

test "a sale that a shorter season leaves in the winter isn't made" {
  tab = open_sample_with(it => it.ranch.weeks = 20)
  expect lane(tab, 4) == ["too late", "too late", "too late"]
  expect season_line(tab, "Where you end up") == ["$456,535", "$376,372", "$269,677"]
  winter = rows(tab, "#winter-book")
  expect winter[0] == "Head wintered | 208 | 208 | 208"
  expect winter[3] == "Hay bought | 0 t | 214 t | 344 t"
}

test "cows and bulls that are sold in the last week aren't wintered" {
  sales: List<Move> = [
    Move { id: 5, week: 29, decision: :sell(:cows, 130), only_if_dry: false },
    Move { id: 6, week: 29, decision: :sell(:bulls, 8), only_if_dry: false },
  ]

  tab = open_sample_with(it => it.moves.extend(sales))
  expect season_line(tab, "Where you end up") == ["$315,126", "$311,648", "$154,139"]
  winter = rows(tab, "#winter-book")
  expect winter[0] == "Head wintered | 70 | 70 | 0"
  expect winter[3] == "Hay bought | 0 t | 10 t | 0 t" and winter[5] == "Unfed days | 0 | 0 | 0"
}
