import test_tabs { BrowserTab, css, open_tab, role }
import ../helpers {
  enter, headline, lane, largest_ranch, open_ranch, open_sample_with, ranch_with_useless_rain,
  readout,
}
import ../model/plan { Move }
import ../model/ranch { Pasture }
import ../model/small_ranch { cow_sales, small_ranch, small_ranch_with_winter }

with test_tabs

test "a plan that waits too long is mended by moving the sale to the last safe week" {
  tab = open_ranch(cow_sales)
  expect tab.texts(headline) == ["You can wait until Jun 7 to sell 20 cows."]
  expect tab.texts(css("#standing"))
    == ["As planned, your spare grass and hay run out in the week of Jun 7 if the rain fails."]
  tab.click("Move it to Jun 7")
  expect tab.has_text(css("#standing"), "the reserve is never grazed")
  expect not tab.is_visible("Move it to Jun 7")
}

test "the headline covers a deadline that's now, and there being none" {
  (move, answer) = each(
    (cow_sales[0], "The time to sell 20 older cows is now, May 3."),
    (Move { id: 1, week: 0, decision: :wean }, "No week to wean early protects your reserve."),
  )

  expect open_ranch([move]).texts(headline) == [answer]
}

test "with hay enough, a sale can wait all season" {
  tab = open_ranch([cow_sales[0], Move { id: 2, week: 0, decision: :buy_hay(24) }])
  expect tab.texts(headline) == ["You can wait all season to sell 20 older cows."]
}

test "an empty plan asks for a move, and counts the unfed days" {
  tab = open_ranch([])
  expect tab.is_visible("How long can you wait?") and tab.count(css("#waiting")) == 0
  expect tab.has_text(
    css("#standing"),
    "May 31 if the rain fails, and the herd goes unfed for 14 days.",
  )
}

test "the page says so when acting too early isn't safe either" {
  // Weaning by the week of the cow sales keeps the calves on the ranch, and there isn't grass for
  // them.
  sales = cow_sales.map(move => Move { ..move, week: 4 })
  tab = open_ranch(sales + [Move { id: 3, week: 0, decision: :wean }])
  tab.click("Decision to weigh")
  tab.click(role(:option, "Waiting to wean early"))
  expect tab.has_text(css("#reason"), "The shaded weeks before it don't.")
  expect tab.count(css(".unsafe")) == 2
}

test "hunger raises the alarm on a ranch that keeps no reserve, until the plan is mended" {
  var ranch = small_ranch()
  ranch.reserve_per_acre = 0

  // The 42 tons last six weeks, so the sale comes just too late.
  tab = open_ranch([cow_sales[1]], ranch: ranch)
  expect tab.texts(css("#standing.broken")) == [
    "As planned, your spare grass and hay run out in the week of Jun 14 if the rain fails, and the herd goes unfed for 14 days.",
  ]
  expect tab.texts(css(".standing button.primary")) == ["Move it to May 24"]

  tab.type("Week to sell 20 cows", "1")
  expect tab.texts(css("#standing:not(.broken)"))
    == ["As planned, the herd is fed and the reserve is never grazed, in all three futures."]
  expect tab.texts(css(".standing button:not(.primary)")) == ["Move it to May 24"]
}

test "the warning names the future that's furthest short, counting reserve and missing feed alike" {
  // Rain soon calls the sale off and grows nothing, so that future needs 56 tons and the others
  // 40.6. With a reserve of 10 tons, they're 26 and 10.6 short, and all three graze the whole of
  // it. With one of 30 tons on top of the same spare grass, none of them misses any feed.
  (reserve, ending) = each((100, ", and the herd goes unfed for 16 days."), (300, "."))
  var ranch = ranch_with_useless_rain()
  (ranch.hay_tons, ranch.reserve_per_acre) = (0, reserve)
  for edit pasture in ranch.pastures { pasture.standing_per_acre += reserve - 100 }
  expect open_ranch([cow_sales[0]], ranch: ranch).texts(css("#standing.broken")) == [
    "As planned, your spare grass and hay run out in the week of May 31 if rain comes soon{ending}",
  ]
}

test "a plan that fails only if rain comes soon is mended by moving all the sales" {
  // One sale is in the marked week already, and the button is for the other.
  moves = [Move { ..cow_sales[0], week: 1 }, Move { ..cow_sales[1], week: 3 }]
  tab = open_ranch(moves, ranch: ranch_with_useless_rain())
  expect tab.texts(css(".lane.weighed .band-title")) == ["Sell 20 cows"]
  tab.click("Decision to weigh")
  tab.click(role(:option, "Waiting to make all your sales"))
  expect tab.count(css(".lane.weighed")) == 2
  expect tab.texts(css("#reason")) == [
    "May 10 is the last week that protects your grass reserve whether rain comes soon, late or never.",
  ]
  expect tab.has_text(css("#standing.broken"), "in the week of Jun 21 if rain comes soon.")

  tab.click(css(".standing button.primary", text: "Move them to May 10"))
  expect tab.has_text(css("#standing:not(.broken)"), "the reserve is never grazed")
}

test "where the futures are equally short, the warning names the driest" {
  tab = open_ranch([], ranch: ranch_with_useless_rain())
  expect tab.has_text(css("#standing"), "May 31 if the rain fails")
}

test "the warning also names a future that runs out sooner, or goes hungry for longer" {
  // With no rain, the 62,000 lb last four weeks, and the reserve is gone a day before the new hay
  // comes. Rain soon calls that hay off and grows 5,000 lb a week. That future grazes more of the
  // reserve in all, but it starts a week later and never goes hungry.
  var ranch = small_ranch()
  (ranch.hay_tons, ranch.weather.late_after, ranch.weather.growth.wet_level) = (1, 8, 25)
  tab = open_ranch([Move { id: 1, week: 6, decision: :buy_hay(14) }], ranch: ranch)
  expect tab.texts(css("#standing.broken")) == [
    "As planned, your spare grass and hay run out in the week of Jun 7 if rain comes soon. They run out in the week of May 31 if the rain fails, and the herd goes unfed for 1 day.",
  ]
}

test "a pasture that starts under its reserve is named, and the safe week stays" {
  set_time_limit(120s)
  tab = open_tab("/")
  expect tab.count(css("#short-pastures")) == 0
  tab.click(role(:tab, "Grass"))
  enter(tab, "The Breaks: standing", "20")
  enter(tab, "The Breaks: growth", "20")
  expect tab.is_visible("Last safe week: Apr 26")
  expect tab.texts(css(".verdict #short-pastures")) == [
    "The Breaks starts 77.4 tons short of its reserve. It's rested, and may still be under its reserve when a safe season ends.",
  ]
  expect tab.texts(css("#grass small")) == ["reserve of 300 t, 77.4 t short at the start"]

  (field, text, note) = each(
    ("The Breaks: standing", "200", "reserve of 300 t"),
    ("The Breaks: acres", "0", "reserve of 214 t"),
  )
  enter(tab, field, text)
  expect tab.count(css("#short-pastures")) == 0 and tab.texts(css("#grass small")) == [note]
}

test "just the short pastures are named or counted, under every kind of headline" {
  set_time_limit(120s)
  (count, opening) = each(
    (0, ""),
    (1, "A starts 1 ton short of its reserve. It's rested,"),
    (2, "A and B start 3 tons short of their reserves in all. They're rested,"),
    (3, "A, B and C start 6 tons short"),
    (4, "A, B, C and 1 more pasture start 10 tons short"),
    (5, "A, B, C and 2 more pastures start 15 tons short"),
  )

  // Before each short pasture comes one that's lush, has no acres, or is just at its reserve.
  var ranch = small_ranch()
  ranch.pastures.clear()
  for at, name in ["A", "B", "C", "D", "E"] {
    (acres, standing_per_acre) = [(100, 900), (0, 0), (100, 100)][at % 3]
    sound = Pasture { id: 2 * at, name: "Sound", acres, standing_per_acre, vigor: 0 }
    ranch.pastures.push(sound)
    if at < count {
      ranch.pastures.push(Pasture {
        ..sound,
        id: 2 * at + 1,
        name,
        acres: 2000 * (at + 1),
        standing_per_acre: 99,
      })
    }
  }

  // There's no plan, one that's never safe, and one that is.
  ranch.herd.yearlings.head = 100
  for hay in [0, 1, 100] {
    moves = [Move { id: 1, week: 0, decision: :buy_hay(hay) }].filter(_ => hay > 0)
    tab = open_ranch(moves, ranch: ranch)
    expect tab.has_text(css("#reason"), "protects your grass reserve") == (hay == 100)
    notes = tab.texts(css("#short-pastures"))
    expect notes.size == min(count, 1) and notes.all(note => note.starts_with(opening))
    expect tab.has_text(css("#grass small"), ",\n{count * (count + 1) / 2} t short") == (count > 0)
    tab.close()
  }
}

test "the last safe week counts the winter, which is named only if it alone is why" {
  (grazable, tons, date, why) = each(
    (80, 350, "Aug 2", ""),
    (80, 331, "Jul 5", " The week of Jul 12 is unsafe only because of the winter."),
    (0, 350, "May 17", " The week of May 24 is unsafe only because of the winter."),
  )
  tab = open_sample_with(
    it => (it.ranch.winter.grazable, it.ranch.winter.most_hay_tons) = (grazable, tons)
  )
  expect tab.texts(css(".verdict h2, #reason")) == [
    "You can wait until {date} to sell 70 older cows.",
    "{date} is the last week that protects your grass reserve and feeds the herd until turnout, whether rain comes soon, late or never.{why}",
  ]
}

test "with no safe week, the headline blames the reserve only if no week protects it" {
  (move, answer, reason) = each(
    (
      cow_sales[0],
      "No week to sell 20 older cows gets you safely to turnout.",
      "Any week that protects your reserve is unsafe only because of the winter.",
    ),
    (
      Move { id: 1, week: 0, decision: :wean },
      "No week to wean early protects your reserve.",
      "At least one future runs short.",
    ),
  )
  tab = open_ranch([move], ranch: small_ranch_with_winter(0))
  expect tab.texts(css(".verdict h2, #reason")) == [answer, "{reason} {remedies}"]
}

test "the warning counts the winter's weeks along with the season's" {
  (grazable, tons, warning) = each(
    (
      80,
      300,
      "As planned, your spare grass and hay run out in the week of Nov 1 if the rain fails, and the herd goes unfed for 6 days. Your winter grazing and hay run out in the week of Apr 3, 2028 if rain comes late, and the herd goes unfed for 11 days.",
    ),
    (
      0,
      350,
      "As planned, your winter grazing and hay run out in the week of Mar 20, 2028 if rain comes soon, and the herd goes unfed for 27 days. Your spare grass and hay run out in the week of Nov 1 if the rain fails.",
    ),
  )
  tab = open_sample_with(
    it => (it.ranch.winter.grazable, it.ranch.winter.most_hay_tons) = (grazable, tons)
  )
  expect tab.texts(css("#standing.broken")) == [warning]
}

test "a plan that fails only in winter is mended by moving the sale to the last safe week" {
  tab = open_sample_with(it => it.ranch.winter.most_hay_tons = 331)
  tab.type("Week to sell 70 older cows", "15")
  expect tab.texts(css("#standing.broken")) == [
    "As planned, your winter grazing and hay run out in the week of Apr 10, 2028 if rain comes late, and the herd goes unfed for 1 day.",
  ]

  tab.click(css(".standing button.primary", text: "Move it to Jul 5"))
  expect tab.texts(css("#standing:not(.broken)")) == [
    "As planned, the herd is fed until turnout and the reserve is never grazed, in all three futures.",
  ]
}

test "the winter hay that's named is the most tons, or the driest future's where they tie" {
  (weeks, tons, sentence) = each(
    (22, 350, "As planned, you buy 332 tons of winter hay for $63,080 if rain comes late."),
    (22, 300, "As planned, you buy 300 tons of winter hay for $94,050 if the rain fails."),
    (22, 1, "As planned, you buy 1 ton of winter hay for $314 if the rain fails."),
    (22, 0, "As planned, you buy no winter hay in any of the three futures."),
    (0, 350, "Winter isn't counted. To count it, give its weeks under Winter."),
  )
  tab = open_sample_with(
    it => (it.ranch.winter.weeks, it.ranch.winter.most_hay_tons) = (weeks, tons)
  )
  expect tab.texts(css(".verdict #winter-hay")) == [sentence]
}

test "an empty plan has its winter hay too" {
  expect open_ranch([], ranch: small_ranch_with_winter(100)).texts(css("#winter-hay"))
    == ["As planned, you buy 18 tons of winter hay for $6,120 if the rain fails."]
}

const all_season = "You can wait all season to sell 70 older cows."

fn hay_sentences(tab: BrowserTab) -> List<Text> { tab.texts(css(".verdict #extra-hay")) }

fn takes_106_tons(planned: Str) -> Text {
  "Waiting until Nov 8 takes 106 tons from \"Buy enough hay\" if the rain fails, where your plan now buys {planned}."
}

test "the page says how much more hay waiting takes, until the sale is moved there" {
  set_time_limit(120s)
  tab = open_sample_with(it => it.moves.push(Move { id: 5, week: 24, decision: :buy_enough_hay }))
  expect hay_sentences(tab) == [takes_106_tons("33")]
  expect tab.texts(headline) == [all_season]
  tab.type("Week to sell 70 older cows", "15")
  expect hay_sentences(tab) == [takes_106_tons("none")]

  tab.click("Move it to Nov 8")
  expect lane(tab, 5)[2] == "106 tons" and hay_sentences(tab) == []

  tab.type("Week to sell 70 older cows", "20")
  tab.click("Decision to weigh")
  tab.click(role(:option, "Waiting to make all your sales"))
  expect tab.is_visible("Last safe week: Jul 5") and hay_sentences(tab) == []
  tab.click("Move them to Jul 5")
  expect lane(tab, 5)[2] == "10 tons"
}

test "where two futures take as much more hay, the drier is named" {
  set_time_limit(120s)
  tab = open_sample_with(it => it.moves.push(Move { id: 5, week: 11, decision: :buy_enough_hay }))
  tab.type("Week to sell 70 older cows", "7")
  expect hay_sentences(tab) == [takes_106_tons("none")]
  tab.click("Move it to Nov 8")
  expect lane(tab, 5) == ["called off", "106 tons", "106 tons"]
}

test "a ranch with no pastures isn't told that its grass lets it wait" {
  tab = open_sample_with(it => (it.ranch.pastures, it.ranch.hay_tons) = ([], 2000))
  expect tab.texts(headline) == [all_season] and hay_sentences(tab) == []
}

// The tons that the lanes of moves 1 and 2 show between them, in each future.
fn tons_in_lanes(tab: BrowserTab) -> List<Int> {
  lanes = [lane(tab, 1), lane(tab, 2)]
  Future.all.map(future => lanes.sum(texts => texts[Int(future)].cut(' ').0.to_int() else 0))
}

test "the sentence on hay tells just what the lanes show before and after the decision is moved" {
  set_time_limit(120s)
  ranch = each(small_ranch(), ranch_with_useless_rain())
  (first, second) = each((0, 6), (3, 3), (4, 1), (5, 9))
  (weighed, sale_week) = each(("sell 20 cows", 0), ("sell 20 cows", 7), ("buy enough hay", 3))
  tab = open_ranch(
    [
      Move { id: 1, week: first, decision: :buy_enough_hay },
      Move { id: 2, week: second, decision: :buy_enough_hay, only_if_dry: false },
      Move { id: 3, week: first, decision: :buy_hay(3) },
      Move { id: 4, week: sale_week, decision: :sell(:cows, 20) },
    ],
    ranch: ranch,
  )

  if weighed == "buy enough hay" {
    tab.click("Decision to weigh")
    tab.click(css("[role=option]:nth-of-type(2)", text: "Waiting to {weighed}"))
  }

  (said, planned) = (hay_sentences(tab), tons_in_lanes(tab))
  button = tab.texts(css(".standing button")).first() else {
    expect said == []
    return
  }

  tab.click(button)
  waiting = tons_in_lanes(tab)
  var expected = List<Text>(), most = 1
  for at, future in Future.all {
    if waiting[at] - planned[at] < most { continue }
    most = waiting[at] - planned[at]
    date = button.replace("Move it to ", "")
    tons = waiting[at].with_noun("ton", "tons")
    now = if planned[at] == 0 { "none" } else { "{planned[at]}" }
    expected = [
      "Waiting until {date} takes {tons} from \"Buy enough hay\" {future.condition}, where your plan now buys {now}.",
    ]
  }

  expect said == expected and hay_sentences(tab) == []
}

test "the sentence on hay fits a phone, with the largest herd too" {
  set_time_limit(120s)
  tab = open_ranch(
    [
      Move { id: 1, week: 0, decision: :buy_enough_hay },
      Move { id: 2, week: 0, decision: :sell(:cows, 20_000), only_if_dry: false },
    ],
    ranch: each(small_ranch(), largest_ranch(0)),
  )

  tab.resize(360, 800)
  expect hay_sentences(tab).size == 1
    and not tab.overflows_horizontally(css(".verdict, #extra-hay"))
}

test "a plan is called safe even if it takes more cash than she has" {
  set_time_limit(120s)
  tab = open_tab("/")
  tab.click(role(:tab, "Winter"))
  enter(tab, "The most hay that you can get for the winter", "500")
  for move in ["Sell 80 yearlings", "Buy 60 tons of hay", "Wean early", "Sell 70 older cows"] {
    tab.click("Change: {move}")
    tab.click("Remove")
  }

  tab.click("Add a move: Buy hay")
  tab.click("Buy just enough")
  tab.type("In the week of", "Jul 5")
  tab.click("Add to plan")
  expect readout(tab, ".lane") == ["called off", "411 tons", "411 tons"]
  expect tab.texts(css("#winter-hay, #standing")) == [
    "As planned, you buy 472 tons of winter hay for $147,972 if the rain fails.",
    "As planned, the herd is fed until turnout and the reserve is never grazed, in all three futures.",
  ]

  tab.type("Cursor", "29")
  expect tab.is_visible("Week of Nov 8")
    and readout(tab, "#cash") == ["$18.6k", "−$84.9k", "−$84.9k"]
}
