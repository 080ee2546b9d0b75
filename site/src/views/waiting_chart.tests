import test_tabs { css, role }
import ../helpers { cow_sales, open_ranch, readout }
import ../model/plan { Move }

with test_tabs

// The grass and hay are 4,000 lb short, so the yearlings have to miss three weeks at 1,400.
const thin_margin: List<Move> = [
  Move { id: 1, week: 0, decision: :buy_hay(22), only_if_dry: false },
  Move { id: 2, week: 0, decision: :sell(:yearlings, 10) },
]

test "the stakes are those of the week under the cursor" {
  tab = open_ranch([cow_sales[0]])
  tab.type("Cursor", "2")

  // Two dry weeks take $3,600 off the sale, and 6.16 more tons are eaten. With late rain that's
  // grass at $10. With none it's the last 0.64 tons of hay at $100, and 5.52 of reserve at $300.
  expect tab.texts(css("#stakes")) == [
    "until May 17 gains $15,754 if rain comes soon, loses $3,661 if rain comes late, and loses $5,320 if the rain fails.",
  ]
  expect readout(tab, "#waiting") == ["+$15.8k", "−$3.7k", "−$5.3k"]
  expect readout(tab, "#one-more-week") == ["$0", "−$1.8k", "−$2.7k"]
  expect tab.texts(css(".safety")) == ["Not safe if the rain fails"]

  tab.type("Cursor", "7")
  expect readout(tab, "#one-more-week") == ["–", "–", "–"]
  expect tab.texts(css(".safety")) == ["Not safe in two of the three"]
}

test "each future's bars are drawn from its own gains" {
  tab = open_ranch([cow_sales[0]])

  // The scale is a tenth wider each way than $15,754 to −$26,584, which puts zero 393 down.
  for (future, bar) in [
    ("soon", "M211,393V83h"), ("late", "M237,393V465h"), ("dry", "M263,393V498h"),
  ] {
    expect tab.attribute(css("#waiting path.future-{future}"), "d") is some(path)
      and path.contains(bar)
  }

  // The first week costs $2,596, and the dearest $4,880.
  expect tab.attribute(css("#one-more-week path"), "d") is some(path)
    and path.starts_with("M11,83V527h")
}

test "the last safe week is marked, and just the weeks after it are shaded" {
  tab = open_ranch(thin_margin)
  expect tab.texts(css(".deadline")) == ["Last safe week: Jun 7"]
  expect tab.attribute(css(".deadline"), "style") is some(style) and style.contains("62.5%")
  expect tab.count(css(".unsafe")) == 2
  expect tab.count(css(".unsafe[data-week='6'], .unsafe[data-week='7']")) == 2
  expect tab.value("Cursor") == "5" and tab.is_visible("The reserve holds in all three")
}

test "any move can be weighed, or all the sales together" {
  tab = open_ranch(cow_sales)
  for (choice, date) in [("sell 20 older cows", "May 17"), ("make all your sales", "May 31")] {
    tab.click("Decision to weigh")
    tab.click(role(:option, "Waiting to {choice}"))
    expect tab.texts(css(".verdict h2")) == ["You can wait until {date} to {choice}."]
  }

  tab.click("Move them to May 31")
  expect tab.texts(css(".lane .tag")) == ["May 31", "May 31"]
}
