// Whether a season protects the grass reserve, and if feed runs short before turnout, from when and
// by how much.
import ./feed { Meal, keeps_reserves }
import ./future { ByFuture, Future }
import ./plan { Move }
import ./ranch { Pasture, Ranch }
import ./season { follows_on, season_in }
import ./week { Week }
import ./winter { Winter, is_fed_until_turnout, meals_until_turnout }

// Hunger counts too, or a ranch that kept no reserve would always look safe.
pub spec fn is_breach(meal: Meal) -> Bool { meal.reserve > 0 or meal.short > 0 }

pub spec fn protects_reserve(weeks: [Week]) -> Bool {
  every week in weeks { not is_breach(week.meal) }
}

pub spec fn are_covered(meals: [Meal]) -> Bool {
  every meal in meals { not is_breach(meal) }
}

// The first week in which the spare grass and the hay aren't enough.
pub fn first_breach(meals: [Meal]) -> Size? {
  claim (result is none) == are_covered(meals)
  claim if result is some(first) {
    first < meals.size and is_breach(meals[first]) and are_covered(meals[..first])
  }

  meals.find_where(meal => meal.grass + meal.hay < meal.need)
}

pub spec fn uncovered_need(meals: [Meal]) -> Int {
  meals.sum(meal => meal.need - meal.grass - meal.hay)
}

// The pounds that the spare grass and the hay didn't cover.
pub fn deficit(meals: [Meal]) -> Int {
  claim result == uncovered_need(meals)
  claim result >= 0 and (result == 0) == are_covered(meals)

  meals.sum(meal => meal.reserve + meal.short)
}

// The future that's furthest short. Where they tie, it's the driest.
pub fn worst_future(meals: ByFuture<List<Meal>>) -> Future {
  claim every other: Future {
    uncovered_need(meals.of(other)) <= uncovered_need(meals.of(result))
  }

  claim every drier: Future {
    if Int(drier) > Int(result) {
      uncovered_need(meals.of(drier)) < uncovered_need(meals.of(result))
    }
  }

  claim if are_covered(meals.of(result)) {
    every other: Future { are_covered(meals.of(other)) }
  }

  Future.all.reversed().min_by(future => -deficit(meals.of(future))) else :dry
}

// A future that runs short, the week in which it first does, and its unfed days in all.
pub data Warning { future: Future, week: Size, unfed_days: Int }

spec fn unfed_days_in(meals: [Meal]) -> Int { meals.sum(meal => meal.unfed_days()) }

spec fn is_true_of(warning: Warning, meals: [Meal]) -> Bool {
  warning.week < meals.size
    and is_breach(meals[warning.week])
    and are_covered(meals[..warning.week])
    and warning.unfed_days == unfed_days_in(meals)
}

// What the rancher is told about her plan as it stands. The future that's furthest short comes
// first, and then any that runs short sooner or leaves the herd unfed for longer.
pub fn warnings_for(meals: ByFuture<List<Meal>>) -> List<Warning> {
  claim every warning in result { is_true_of(warning, meals.of(warning.future)) }
  claim if result.size > 0 { result[0].future == worst_future(meals) }

  // No future runs short sooner than she's told, or leaves the herd unfed for longer.
  claim every future: Future {
    every at, meal in meals.of(future) {
      if is_breach(meal) {
        any warning in result {
          warning.week <= at and warning.unfed_days >= unfed_days_in(meals.of(future))
        }
      }
    }
  }

  var warnings = List<Warning>()
  for future in [worst_future(meals), :dry, :late, :soon] {
    next = warning_for(future, meals.of(future)) else continue
    if not warnings.any(given => given.week <= next.week and given.unfed_days >= next.unfed_days) {
      warnings.push(next)
    }
  }

  warnings
}

fn warning_for(future: Future, meals: [Meal]) -> Warning? {
  claim (result is none) == are_covered(meals)
  claim if result is some(warning) { warning.future == future and is_true_of(warning, meals) }

  unfed_days = meals.sum(meal => meal.unfed_days())
  Warning { future, week: try first_breach(meals), unfed_days }
}

// The warning goes by these meals, and so can't disagree with the shading about what's safe.
pub proof fn the_warning_covers_season_and_winter(season: [Week], winter: Winter) {
  require meals_until_turnout(season, winter) returns _
  claim are_covered(meals_until_turnout(season, winter))
    == (protects_reserve(season) and is_fed_until_turnout(winter))
}

// What a rancher means by "protected": no pasture ends a week under its reserve, or under what it
// started with if that was less, and the herd never goes a day without feed.
pub proof fn a_protected_season_does_no_harm(weeks: [Week], at: Size) {
  require at < weeks.size and follows_on(weeks) and protects_reserve(weeks)
  claim keeps_reserves(weeks[0].opening.forage.stands, weeks[at].closing.forage.stands)
  claim weeks[at].meal.unfed_days() == 0

  if at > 0 { a_protected_season_does_no_harm(weeks, at - 1) }
}

// The pastures that start under their reserve, in the order that they're listed.
pub fn short_pastures(ranch: Ranch) -> List<Pasture> {
  claim result == ranch.pastures.filter(
    pasture => pasture.acres > 0 and pasture.standing_per_acre < ranch.reserve_per_acre
  )

  ranch.pastures.filter(pasture => shortfall(pasture, ranch) > 0)
}

// What those pastures lack, in all. Spare grass in another doesn't make up for it.
pub fn pounds_short(ranch: Ranch) -> Int {
  ranch.pastures.sum(pasture => shortfall(pasture, ranch))
}

fn shortfall(pasture: Pasture, ranch: Ranch) -> Int {
  pasture.acres * max(ranch.reserve_per_acre - pasture.standing_per_acre, 0)
}

// "Protected" hides nothing, since any pasture that's under its reserve is one that she's told of.
pub proof fn only_a_short_pasture_is_under_a_protected_reserve(
  ranch: Ranch,
  future: Future,
  moves: [Move],
  at: Size,
) {
  require at < ranch.weeks and season_in(ranch, future, moves) returns _
  require protects_reserve(season_in(ranch, future, moves))

  spec weeks = season_in(ranch, future, moves)
  claim every i, stand in weeks[at].closing.forage.stands {
    if stand.pounds < stand.reserve { short_pastures(ranch).has(ranch.pastures[i]) }
  }

  a_protected_season_does_no_harm(weeks, at)
}
