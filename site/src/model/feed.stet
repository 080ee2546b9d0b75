// How a week's appetite is met from the grass and the hay. Feed is counted in whole pounds, so that
// it balances exactly.

pub const pounds_per_ton = 2000

pub type Pounds = Int where it >= 0

// The grass in one pasture, and how much of it the rancher means to leave standing.
pub data Stand { pounds: Pounds, reserve: Pounds }

pub fn Stand.spare(self) -> Pounds {
  claim @pounds - result == min(@pounds, @reserve)

  max(@pounds - @reserve, 0)
}

pub spec fn grass_in(stands: [Stand]) -> Int { stands.sum(stand => stand.pounds) }

pub spec fn spare_in(stands: [Stand]) -> Int { stands.sum(stand => stand.spare()) }

pub data Forage { stands: List<Stand>, hay: Pounds }

pub fn Forage.grass(self) -> Int { @stands.sum(stand => stand.pounds) }

pub fn Forage.spare_grass(self) -> Int { @stands.sum(stand => stand.spare()) }

// Where one week's feed came from.
pub type Meal {
  pub readonly need: Pounds,
  pub readonly grass: Pounds,
  pub readonly hay: Pounds,
  pub readonly reserve: Pounds,
  pub readonly short: Pounds,
}
  claim @need == @grass + @hay + @reserve + @short

// The days of the week for which the herd had nothing. Part of a day counts as a day, so that no
// shortage is too small to show.
pub fn Meal.unfed_days(self) -> Int {
  claim 0 <= result <= 7
  claim (result > 0) == (@short > 0)
  claim if @short > 0 { (result - 1) * @need < 7 * @short <= result * @need }

  if @short == 0 { 0 } else { (7 * @short).ceil_div(@need) }
}

// The herd eats the spare grass first, then the hay, and the reserve only when both are gone.
pub fn Forage.feed(edit self, need: Pounds) -> Meal {
  claim result.need == need
  claim grass_in(@stands) == old grass_in(@stands) - result.grass - result.reserve
  claim @hay == old @hay - result.hay
  claim result.grass == min(need, old spare_in(@stands))
  claim if result.grass < need { spare_in(@stands) == 0 }
  claim if result.reserve > 0 { @hay == 0 }

  // No animal goes hungry while there's anything left to eat.
  claim if result.short > 0 { grass_in(@stands) == 0 and @hay == 0 }

  // A meal that reports no use of the reserve has taken none from any pasture.
  claim if result.reserve == 0 { keeps_reserves(old @stands, @stands) }
  claim if result.reserve == 0 { @stands == after_grazing(old @stands, need) }

  grass = graze_spare(edit @stands, need)
  hay = min(need - grass, @hay)
  @hay -= hay
  reserve = graze_bare(edit @stands, need - grass - hay)
  Meal { need, grass, hay, reserve, short: need - grass - hay - reserve }
}

// The same for when the reserve is out of reach, so that there's just this grass and this hay.
pub fn feed_from(edit grass: Pounds, edit hay: Pounds, need: Pounds) -> Meal {
  claim result.need == need and result.reserve == 0
  claim result.grass == min(need, old grass) and grass == old grass - result.grass
  claim result.hay == min(need - result.grass, old hay) and hay == old hay - result.hay

  grazed = min(need, grass)
  fed = min(need - grazed, hay)
  grass -= grazed
  hay -= fed
  Meal { need, grass: grazed, hay: fed, reserve: 0, short: need - grazed - fed }
}

pub spec fn keeps_reserves(before: [Stand], after: [Stand]) -> Bool {
  after.size == before.size and every i in 0..before.size {
    after[i].reserve == before[i].reserve
      and after[i].pounds >= min(before[i].pounds, before[i].reserve)
  }
}

pub spec fn after_grazing(stands: List<Stand>, wanted: Pounds) -> List<Stand> {
  var left = stands
  _ = graze_spare(edit left, wanted)
  left
}

// Grazes each pasture in turn down to its reserve, and returns what was eaten.
pub fn graze_spare(edit stands: List<Stand>, wanted: Pounds) -> Pounds {
  claim result == min(wanted, old spare_in(stands))
  claim grass_in(stands) == old grass_in(stands) - result
  claim spare_in(stands) == old spare_in(stands) - result
  claim keeps_reserves(old stands, stands)

  var eaten: Pounds = 0, grazed = List<Stand>()
  for stand in stands {
    bite = min(wanted - eaten, stand.spare())
    grazed.push(Stand { ..stand, pounds: stand.pounds - bite })
    eaten += bite
  }

  stands = grazed
  eaten
}

// Grazes each pasture in turn down to the ground, and returns what was eaten.
fn graze_bare(edit stands: List<Stand>, wanted: Pounds) -> Pounds {
  claim result == min(wanted, old grass_in(stands))
  claim grass_in(stands) == old grass_in(stands) - result
  claim 0 <= spare_in(stands) <= old spare_in(stands)
  claim if result == 0 { stands == old stands }

  var eaten: Pounds = 0, grazed = List<Stand>()
  for stand in stands {
    bite = min(wanted - eaten, stand.pounds)
    grazed.push(Stand { ..stand, pounds: stand.pounds - bite })
    eaten += bite
  }

  stands = grazed
  eaten
}
