const moves: List<Move> = [
  Move { id: 1, week: 3, decision: :sell(:cows, 10) },
  Move { id: 2, week: 3, decision: :sell(:cows, 5), only_if_dry: false },
  Move { id: 3, week: 3, decision: :buy_hay(20) },
  Move { id: 4, week: 4, decision: :wean },
]

test "the moves of one week are added together" {
  orders = orders_for(moves, 3, false)
  expect (orders.head_to_sell.cows, orders.head_to_sell.older_cows) == (15, 0)
  expect orders.tons_to_buy == 20 and not orders.weans
  expect orders_for(moves, 4, false).weans
}

test "rain calls off only the moves that were waiting on it" {
  orders = orders_for(moves, 3, true)
  expect (orders.head_to_sell.cows, orders.tons_to_buy) == (5, 0)
}
