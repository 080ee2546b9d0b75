// How many tons "Buy enough hay" buys.
import ./feed { Pounds, graze_spare, pounds_per_ton }
import ./outlook { Conditions }
import ./plan { Count, Orders }
import ./ranch { Ranch }
import ./week { Holdings, appetite, grow, live_week }

// The fewest whole tons that, added to this week's orders, carry the herd to the end of the
// `expected` season. It's told nothing of later moves, so moving one can't change this week.
pub fn enough_tons(
  ranch: Ranch,
  week: Size,
  expected: [Conditions],
  orders: Orders,
  opening: Holdings,
) -> Count {
  require week < expected.size

  kept = live_week(ranch, week, expected[week], orders, opening).closing

  // With enough hay the reserve is never grazed, so the grass can be followed on its own.
  var stands = copy opening.forage.stands, hay_needed: Pounds = 0
  for at in week..expected.size {
    need = appetite(ranch, at, kept.herd, kept.is_weaned or at >= ranch.weaning.usual_after)
    stands = grow(ranch, expected[at], stands).0
    hay_needed += need - graze_spare(edit stands, need)
  }

  lacking = hay_needed - opening.forage.hay - orders.tons_to_buy * pounds_per_ton
  max(lacking, 0).ceil_div(pounds_per_ton)
}
