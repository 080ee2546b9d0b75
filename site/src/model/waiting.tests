import ./small_ranch { cow_sales, small_ranch }

fn trials_for(moves: [Move], subject: Subject, ranch: Ranch = small_ranch()) -> List<Trial> {
  try_every_week(ranch, moves, subject)
}

test "the last safe week is the last that the spare grass and hay can carry" {
  // There are 64,000 lb. Four full weeks and four light ones take 62,720.
  expect last_safe_week(trials_for(cow_sales, :all_sales)) == 4

  // With the other cows kept for six weeks, it's 50,400 lb, and 6,160 for each week of waiting.
  expect last_safe_week(trials_for(cow_sales, :one_move(1))) == 2
  expect last_safe_week(trials_for([Move { id: 1, week: 0, decision: :wean }], :one_move(1)))
    is none
}

test "a ranch that keeps no reserve still isn't safe once its herd goes unfed" {
  var ranch = small_ranch()
  ranch.reserve_per_acre = 0
  expect last_safe_week(trials_for(cow_sales, :all_sales, ranch: ranch)) == 5
}

test "waiting loses on the price each week, until rain calls the sale off" {
  // Selling at once brings $36,000 and saves $246 of grass. It gives up $16,000 of calves, and the
  // cows cost $36,000 to buy back.
  soon = gains(trials_for(cow_sales, :one_move(1)), :soon)
  expect soon[..4] == [0, -1830, 15_754, 15_754]
}

test "a sale that's made whatever the weather is never called off" {
  moves = [Move { ..cow_sales[0], only_if_dry: false }]
  expect gains(trials_for(moves, :all_sales), :soon)[..4] == [0, -1830, -61, -92]
}

test "moving all the sales leaves the other moves where they are" {
  moves = cow_sales + [Move { id: 3, week: 1, decision: :wean }]
  expect rescheduled(moves, :all_sales, 5).map(move => move.week) == [5, 5, 1]
}

test "until another move is chosen, a sale of breeding stock is the one that's weighed" {
  others = [
    Move { id: 3, week: 1, decision: :sell(:yearlings, 5) },
    Move { id: 4, week: 1, decision: :wean },
  ]
  expect subject_in(cow_sales + others, none) == :one_move(2)
  expect subject_in(cow_sales + others, :one_move(4)) == :one_move(4)
  expect subject_in(others, :one_move(2)) == :one_move(3)
}
