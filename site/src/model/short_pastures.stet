// The pastures that start under their reserve, which the page names.
import ./future { Future }
import ./plan { Move }
import ./ranch { Pasture, Ranch }
import ./reserve { a_protected_season_does_no_harm, protects_reserve }
import ./season { season_in }

// These are in the order that they're listed.
pub fn short_pastures(ranch: Ranch) -> List<Pasture> {
  claim result == ranch.pastures.filter(
    pasture => pasture.acres > 0 and pasture.standing_per_acre < ranch.reserve_per_acre
  )

  ranch.pastures.filter(pasture => shortfall(pasture, ranch) > 0)
}

// What those pastures lack, in all. Spare grass in another doesn't make up for it.
pub fn pounds_short(ranch: Ranch) -> Int {
  ranch.pastures.sum(pasture => shortfall(pasture, ranch))
}

fn shortfall(pasture: Pasture, ranch: Ranch) -> Int {
  pasture.acres * max(ranch.reserve_per_acre - pasture.standing_per_acre, 0)
}

// "Protected" hides nothing, since any pasture that's under its reserve is one that she's told of.
pub proof fn only_a_short_pasture_is_under_a_protected_reserve(
  ranch: Ranch,
  future: Future,
  moves: [Move],
  at: Size,
) {
  require at < ranch.weeks and season_in(ranch, future, moves) returns _
  require protects_reserve(season_in(ranch, future, moves))

  spec weeks = season_in(ranch, future, moves)
  claim every i, stand in weeks[at].closing.forage.stands {
    if stand.pounds < stand.reserve { short_pastures(ranch).has(ranch.pastures[i]) }
  }

  a_protected_season_does_no_harm(weeks, at)
}
