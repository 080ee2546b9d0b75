import test_tabs { css }
import ../helpers { open_ranch, open_sample_with, ranch_with_useless_rain, readout }
import ../model/plan { Move }
import ../model/small_ranch { cow_sales, small_ranch }

with test_tabs

test "every chart reads the week under the cursor" {
  tab = open_ranch([Move { id: 1, week: 4, decision: :sell(:yearlings, 10) }])
  tab.type("Cursor", "6")
  expect tab.is_visible("Week of Jun 14")

  // Rain soon calls the sale off, so that's 40 tons and 50 of growth, less 7 weeks at 7. Rain late
  // has 20 of growth, and 4 weeks at 7 and 3 at 6.3, of which 2 tons were hay.
  expect readout(tab, "#grass") == ["41 t", "15.1 t", "0 t"]
  expect readout(tab, "#hay") == ["2 t", "0 t", "0 t"]
  expect readout(tab, "#unfed") == ["0", "0", "6"]
  expect readout(tab, "#head") == ["91", "81", "81"]
  expect readout(tab, "#cash") == ["$10k", "$22k", "$22k"]
}

test "the lines and the reserve are drawn to the scale that's labeled" {
  tab = open_ranch([])

  // The most is 44 tons, so the top is 48.4. With no rain there are 33, 26, 19, 12, 7 and then 0.
  expect tab.texts(css("#grass .gridline")) == ["0 t", "20 t", "40 t"]
  expect tab.attribute(css("#grass path.future-dry"), "d")
    == "M50,318 L150,463 L250,607 L350,752 L450,855 L550,1000 L650,1000 L750,1000"
  expect tab.attribute(css("#grass path.future-soon"), "d") is some(path)
    and path.ends_with("L750,91")
  expect tab.attribute(css("#grass .reserve"), "y") == "793"
}

test "unfed days are drawn only in the future that has them" {
  tab = open_ranch([])
  expect tab.attribute(css("#unfed path.future-dry"), "d")
    == "M663,1000V125h26V1000z M763,1000V125h26V1000z"
  expect tab.attribute(css("#unfed path.future-late"), "d") == ""
  expect tab.count(css("#unfed .plot-note")) == 0
}

test "a herd that's always fed is said to be" {
  tab = open_ranch([Move { id: 1, week: 0, decision: :buy_hay(14) }])
  expect tab.count(css("#unfed .plot-note")) == 1
}

test "pointing at one chart moves the cursor in all of them" {
  set_time_limit(120s)
  tab = open_ranch([])
  plot = tab.bounding_box(css("#hay .plot"))
  tab.point_at(css("#hay .plot"), plot.width * 0.45, 10.0)
  expect tab.is_visible("Week of May 24")
  expect readout(tab, "#grass") == ["32 t", "12 t", "12 t"]
  expect (tab.bounding_box(css("#cash .cursor")).x - plot.x - plot.width * 3.0 / 8.0).abs() < 1.0
}

test "cash is what's left after each week's sales, hay, upkeep and calf ration" {
  var ranch = small_ranch()
  ranch.market.upkeep = 10
  moves: List<Move> = [
    Move { id: 1, week: 1, decision: :buy_hay(10) },
    Move { id: 2, week: 2, decision: :wean },
    Move { id: 3, week: 2, decision: :sell(:bulls, 1) },
  ]

  // Upkeep is $910 a week, and the hay costs $2,200. Unless it rains soon, the bull then brings
  // $2,700 and saves $10, and the ration costs $280.
  tab = open_ranch(moves, ranch: ranch)
  for week, cash in ["$9.1k $9.1k $9.1k", "$6k $6k $6k", "$5.1k $7.5k $7.5k"] {
    tab.type("Cursor", "{week}")
    expect readout(tab, "#cash").join(" ") == cash
  }
}

test "the charts show the end of a week, so its own moves are in them" {
  tab = open_ranch([
    Move { id: 1, week: 1, decision: :sell(:yearlings, 10) },
    Move { id: 2, week: 1, decision: :buy_hay(5) },
  ])

  for week, expected in ["91, 2 t", "81, 7 t"] {
    tab.type("Cursor", "{week}")
    expect "{readout(tab, "#head")[2]}, {readout(tab, "#hay")[2]}" == expected
  }
}

test "a scale reaches a peak that only the dry future has, and a reserve that's above all the grass" {
  var ranch = small_ranch()
  ranch.reserve_per_acre = 1000

  // Either rain calls the sale off. With none, it takes the cash to $49,200.
  tab = open_ranch([cow_sales[1]], ranch: ranch)
  expect tab.texts(css("#cash .gridline")) == ["$0", "$20k", "$40k"]
  expect tab.texts(css("#grass .gridline")) == ["0 t", "50 t", "100 t"]
}

test "a herd that goes unfed only after rain isn't said to be always fed" {
  sales = cow_sales.map(move => Move { ..move, week: 3 })
  tab = open_ranch(sales, ranch: ranch_with_useless_rain())
  tab.type("Cursor", "7")
  expect readout(tab, "#unfed") == ["7", "0", "0"] and tab.count(css("#unfed .plot-note")) == 0
}

test "a herd that goes unfed only in winter isn't said to be always fed" {
  (tons, note) = each(
    (332, "None. The herd is fed every day in all three futures."),
    (331, "None in the season, but the herd can go unfed in winter."),
  )
  tab = open_sample_with(it => it.ranch.winter.most_hay_tons = tons)
  expect tab.texts(css("#unfed .plot-note")) == [note]

  // The chart still ends with the season.
  expect tab.attribute(css("#unfed path.future-late"), "d") == ""
  expect tab.attribute("Cursor", "max") == "29"
}
