import ./outlook { forecast }
import ./plan { Move }
import ./season { run }
import ./small_ranch { small_ranch, small_ranch_with_winter }
import ./winter { winter_after }

fn lines_for(future: Future, moves: [Move], ranch: Ranch = small_ranch()) -> List<Int> {
  weeks = run(ranch, forecast(ranch, future), moves)
  Line.all.map(line => line.dollars(ranch, future, weeks, winter_after(ranch, weeks)))
}

test "doing nothing in a drought pays for ten tons of reserve and fourteen of missing feed" {
  // The calves and yearlings are worth 65% of $47,000 by the last week.
  expect lines_for(:dry, []) == [10_000, 0, 0, 0, 0, 0, 30_550, 0, 0, 0, -3000, -14_000]
}

test "cows that are sold are bought back at their future's price, and their calves aren't" {
  moves = [
    Move { id: 1, week: 0, decision: :sell(:older_cows, 20) },
    Move { id: 2, week: 1, decision: :buy_hay(3) },
  ]

  // There are 30 spare tons, 60 grow, and 8 weeks at 3.92 are eaten.
  expect lines_for(:soon, moves) == [10_000, 36_000, -660, 0, 0, 0, 31_000, 500, 586, -36_000, 0, 0]
  expect lines_for(:late, moves)[Int(Line.buy_back)] == -33_000
  expect lines_for(:dry, moves)[Int(Line.buy_back)] == -30_000
}

expect [149, 150, -149, -150].map(to_dollars) == [1, 2, -1, -2]

test "upkeep and the calves' ration are charged for each week that they're needed" {
  expect lines_for(:dry, [Move { id: 1, week: 5, decision: :wean }])[Int(Line.upkeep)]
    == -3 * 40 * 7
}

test "each class of breeding stock is bought back at its own price, and no other class is" {
  (class, dollars) = each(
    (Class.cows, -3600),
    (Class.older_cows, -1800),
    (Class.bulls, -6000),
    (Class.yearlings, 0),
    (Class.calves, 0),
  )

  // The page has no field for these two, but a file can hold them.
  var ranch = small_ranch()
  (ranch.herd.yearlings.buy_back, ranch.herd.calves.buy_back) = (900, 700)
  moves = [Move { id: 1, week: 0, decision: :sell(class, 1) }]
  expect lines_for(:soon, moves, ranch: ranch)[Int(Line.buy_back)] == dollars
}

test "reserve that's grazed and feed that's missing are counted from the first week to the last" {
  // With no spare grass and no hay, all 56 tons come from the reserve, or are missing.
  (reserve, grazed, missing) = each((600, -16_800, 0), (0, 0, -56_000))
  var ranch = small_ranch()
  (ranch.hay_tons, ranch.reserve_per_acre) = (0, reserve)
  for edit pasture in ranch.pastures { pasture.standing_per_acre = reserve }
  lines = lines_for(:dry, [], ranch: ranch)
  expect (lines[Int(Line.reserve_eaten)], lines[Int(Line.shortage)]) == (grazed, missing)
}

test "the winter's hay, upkeep and missing feed are charged on top of the season's" {
  // Ten tons cost $340 each, and leave 7.36 missing. There are 91 head for 8 weeks, and 41 for 4.
  var ranch = small_ranch_with_winter(10)
  ranch.market.upkeep = 1
  expect lines_for(:dry, [], ranch: ranch)
    == [10_000, 0, 0, -728, -3400, -164, 30_550, 0, 0, 0, -3000, -21_360]
}
