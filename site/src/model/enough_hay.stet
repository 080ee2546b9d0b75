// How many tons "Buy enough hay" buys. That they're the fewest that will do is proved in
// model/proofs/enough_hay.stet.
import ./feed { Pounds, Stand, after_grazing, graze_spare, pounds_per_ton, spare_in }
import ./herd { Herd }
import ./outlook { Conditions }
import ./plan { Count }
import ./ranch { Ranch }
import ./week { Week, appetite, grow }

// The fewest whole tons that, added to this week, carry the herd to the end of the `expected`
// season. `week` is what its other moves make of it. No later move is passed in, so moving one
// can't change this week.
pub fn enough_tons(ranch: Ranch, expected: [Conditions], first: Size, week: Week) -> Count {
  spec short =
    hay_to_finish(ranch, expected, first, week) - week.opening.forage.hay - week.hay_bought
  claim result * 2000 >= short and (result == 0 or (result - 1) * 2000 < short)

  // With enough hay the reserve is never grazed, so the grass can be followed on its own.
  var stands = copy week.opening.forage.stands, is_weaned = week.closing.is_weaned
  var hay_needed: Pounds = 0
  for at in first..expected.size {
    invariant hay_needed + hay_from(ranch, expected, at, week.closing.herd, is_weaned, stands)
      == hay_to_finish(ranch, expected, first, week)

    is_weaned = is_weaned or at >= ranch.weaning.usual_after
    need = appetite(ranch, at, week.closing.herd, is_weaned)
    stands = grow(ranch, expected[at], stands).0
    hay_needed += need - graze_spare(edit stands, need)
  }

  max(hay_needed - week.opening.forage.hay - week.hay_bought, 0).ceil_div(pounds_per_ton)
}

// The pounds of hay that this herd eats from week `at` on, if it never runs out.
pub spec fn hay_from(
  ranch: Ranch,
  expected: [Conditions],
  at: Size,
  herd: Herd,
  was_weaned: Bool,
  stands: List<Stand>,
) -> Int {
  claim result >= 0
  decreases expected.size - at

  if at >= expected.size { return 0 }
  is_weaned = was_weaned or at >= ranch.weaning.usual_after
  need = appetite(ranch, at, herd, is_weaned)
  grown = grow(ranch, expected[at], stands).0
  max(need - spare_in(grown), 0)
    + hay_from(ranch, expected, at + 1, herd, is_weaned, after_grazing(grown, need))
}

// The hay that's needed from this week on, if the herd stays as this week's moves leave it.
pub spec fn hay_to_finish(ranch: Ranch, expected: [Conditions], at: Size, week: Week) -> Int {
  hay_from(
    ranch, expected, at, week.closing.herd, week.closing.is_weaned, week.opening.forage.stands,
  )
}
