// Ids for new moves and pastures.

// The first id from `least` up that isn't taken.
pub fn unused_id(taken: [Int], least: Int) -> Int {
  claim not taken.has(result)

  var id = least
  while taken.has(id) { id += 1 }
  id
}

expect unused_id([4, 2, 3, 6], 3) == 5
