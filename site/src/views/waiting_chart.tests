import test_tabs { css, role }
import ../helpers {
  dates, headline, lane, open_ranch, open_sample_with, ranch_with_useless_rain, readout,
  season_line,
}
import ../model/plan { Move }
import ../model/small_ranch { cow_sales, small_ranch }

with test_tabs

// The grass and hay are 4,000 lb short, so the yearlings have to miss three weeks at 1,400.
const thin_margin: List<Move> = [
  Move { id: 1, week: 0, decision: :buy_hay(22), only_if_dry: false },
  Move { id: 2, week: 0, decision: :sell(:yearlings, 10) },
]

test "the stakes are those of the week under the cursor" {
  tab = open_ranch([cow_sales[0]])
  tab.type("Cursor", "2")

  // Two dry weeks take $3,600 off the sale, and 6.16 more tons are eaten. With late rain that's
  // grass at $10. With none it's the last 0.64 tons of hay at $100, and 5.52 of reserve at $300.
  expect tab.texts(css("#stakes")) == [
    "until May 17 gains $15,754 if rain comes soon, loses $3,661 if rain comes late, and loses $5,320 if the rain fails.",
  ]
  expect readout(tab, "#waiting") == ["+$15.8k", "−$3.7k", "−$5.3k"]
  expect readout(tab, "#one-more-week") == ["$0", "−$1.8k", "−$2.7k"]
  expect tab.texts(css(".safety")) == ["Not safe if the rain fails"]

  tab.type("Cursor", "7")
  expect readout(tab, "#one-more-week") == ["–", "–", "–"]
  expect tab.texts(css(".safety")) == ["Not safe in two of the three"]
}

test "each future's bars are drawn from its own gains" {
  tab = open_ranch([cow_sales[0]])

  // The scale is a tenth wider each way than $15,754 to −$26,584, which puts zero 393 down.
  for (future, bar) in [
    ("soon", "M211,393V83h"), ("late", "M237,393V465h"), ("dry", "M263,393V498h"),
  ] {
    expect tab.attribute(css("#waiting path.future-{future}"), "d") is some(path)
      and path.contains(bar)
  }

  // The first week costs $2,596, and the dearest $4,880.
  expect tab.attribute(css("#one-more-week path"), "d") is some(path)
    and path.starts_with("M11,83V527h")
}

test "the last safe week is marked, and just the weeks after it are shaded" {
  tab = open_ranch(thin_margin)
  expect tab.texts(css(".deadline")) == ["Last safe week: Jun 7"]
  expect tab.attribute(css(".deadline"), "style") is some(style) and style.contains("62.5%")
  expect tab.count(css(".unsafe")) == 2
  expect tab.count(css(".unsafe[data-week='6'], .unsafe[data-week='7']")) == 2
  expect tab.value("Cursor") == "5" and tab.is_visible("The reserve holds in all three")
}

test "any move can be weighed, or all the sales together" {
  tab = open_ranch(cow_sales)
  for (choice, date) in [("sell 20 older cows", "May 17"), ("make all your sales", "May 31")] {
    tab.click("Decision to weigh")
    tab.click(role(:option, "Waiting to {choice}"))
    expect tab.texts(headline) == ["You can wait until {date} to {choice}."]
  }

  tab.click("Move them to May 31")
  expect dates(tab) == ["May 31", "May 31"]
}

test "a week is shaded if any future fails in it, even when the dry one doesn't" {
  tab = open_ranch(cow_sales, ranch: ranch_with_useless_rain())
  tab.click("Decision to weigh")
  tab.click(role(:option, "Waiting to make all your sales"))

  // The sales are needed by May 31, but rain soon calls them off from May 17.
  expect tab.texts(css(".deadline")) == ["Last safe week: May 10"]
  expect List.filled_by(8, week => tab.count(css(".unsafe[data-week='{week}']")))
    == [0, 0, 1, 1, 1, 1, 1, 1]
  expect tab.texts(css(".safety:not(.broken)")) == ["The reserve holds in all three"]
  tab.type("Cursor", "4")
  expect tab.texts(css(".safety.broken")) == ["Not safe if rain comes soon"]
  tab.type("Cursor", "5")
  expect tab.texts(css(".safety.broken")) == ["Not safe in any of the three"]
}

test "the scale has room for late rain's bars when those are the tallest" {
  // The two rains change places, so late rain gains the $15,754 that sets the top of the scale.
  var ranch = small_ranch()
  (ranch.weather.soon_after, ranch.weather.late_after) = (5, 2)
  (ranch.market.buy_back.soon, ranch.market.buy_back.late) = (110, 120)
  tab = open_ranch([cow_sales[0]], ranch: ranch)
  expect tab.attribute(css("#waiting path.future-late"), "d") is some(path)
    and path.contains("M237,393V83h")
}

test "waiting to sell animals that she doesn't have changes nothing" {
  var ranch = small_ranch()
  ranch.herd.older_cows.head = 0
  tab = open_ranch([cow_sales[0]], ranch: ranch)
  tab.type("Cursor", "3")
  expect tab.texts(css("#stakes b")) == ["changes nothing", "changes nothing", "changes nothing"]
}

test "a week that only the winter makes unsafe is shaded, and says why when it's pointed at" {
  tab = open_sample_with(it => it.ranch.winter.most_hay_tons = 331)
  expect tab.is_visible("Last safe week: Jul 5") and tab.count(css(".unsafe")) == 18

  // Rain on Jul 12 calls the sale off. From Aug 9, the dry season grazes the reserve as well.
  for (week, safety) in [
    (11, "The reserve holds in all three"),
    (12, "Not safe if rain comes late, only because of the winter"),
    (15, "Not safe if rain comes late, only because of the winter"),
    (16, "Not safe in two of the three"),
  ] {
    tab.type("Cursor", "{week}")
    expect tab.texts(css(".safety")) == [safety]
  }
}

test "the tons of enough hay are worked out afresh for each week" {
  tab = open_sample_with(it => {
    it.ranch.winter.most_hay_tons = 500
    it.moves = [Move { id: 5, week: 0, decision: :buy_enough_hay }]
  })

  expect lane(tab, 5) == ["411 tons", "411 tons", "411 tons"]
  expect season_line(tab, "Hay bought") == ["−$78,090", "−$78,090", "−$78,090"]
  expect season_line(tab, "Where you end up") == ["$444,161", "$380,874", "$168,988"]
  expect tab.texts(headline) == ["You can wait until Jul 5 to buy enough hay."]
  expect tab.texts(css("#stakes b")) == ["gains $5,880", "loses $25,379", "loses $25,379"]
}
