// The warning about a plan: if feed runs short at any time before turnout, in which future, from
// when and by how much.
import ./feed { Meal }
import ./future { ByFuture, Future, by_future, driest_with_most }
import ./reserve { are_covered, first_breach, is_breach, protects_reserve }
import ./week { Week }
import ./winter { Winter, is_fed_until_turnout, meals_until_turnout }

pub spec fn uncovered_need(meals: [Meal]) -> Int {
  meals.sum(meal => meal.need - meal.grass - meal.hay)
}

// The pounds that the spare grass and the hay didn't cover.
pub fn deficit(meals: [Meal]) -> Int {
  claim result == uncovered_need(meals)
  claim result >= 0 and (result == 0) == are_covered(meals)

  meals.sum(meal => meal.reserve + meal.short)
}

// The future that's furthest short. Where they tie, it's the driest.
pub fn worst_future(meals: ByFuture<List<Meal>>) -> Future {
  claim every other: Future {
    uncovered_need(meals.of(other)) <= uncovered_need(meals.of(result))
  }

  claim every drier: Future {
    if Int(drier) > Int(result) {
      uncovered_need(meals.of(drier)) < uncovered_need(meals.of(result))
    }
  }

  claim if are_covered(meals.of(result)) {
    every other: Future { are_covered(meals.of(other)) }
  }

  driest_with_most(by_future(future => deficit(meals.of(future))))
}

// A future that runs short, the week in which it first does, and its unfed days in all.
pub data Warning { future: Future, week: Size, unfed_days: Int }

spec fn unfed_days_in(meals: [Meal]) -> Int { meals.sum(meal => meal.unfed_days()) }

spec fn is_true_of(warning: Warning, meals: [Meal]) -> Bool {
  warning.week < meals.size
    and is_breach(meals[warning.week])
    and are_covered(meals[..warning.week])
    and warning.unfed_days == unfed_days_in(meals)
}

// What the rancher is told about her plan as it stands. The future that's furthest short comes
// first, and then any that runs short sooner or leaves the herd unfed for longer.
pub fn warnings_for(meals: ByFuture<List<Meal>>) -> List<Warning> {
  claim every warning in result { is_true_of(warning, meals.of(warning.future)) }
  claim if result.size > 0 { result[0].future == worst_future(meals) }

  // No future runs short sooner than she's told, or leaves the herd unfed for longer.
  claim every future: Future {
    every at, meal in meals.of(future) {
      if is_breach(meal) {
        any warning in result {
          warning.week <= at and warning.unfed_days >= unfed_days_in(meals.of(future))
        }
      }
    }
  }

  var warnings = List<Warning>()
  for future in [worst_future(meals), :dry, :late, :soon] {
    next = warning_for(future, meals.of(future)) else continue
    if not warnings.any(given => given.week <= next.week and given.unfed_days >= next.unfed_days) {
      warnings.push(next)
    }
  }

  warnings
}

fn warning_for(future: Future, meals: [Meal]) -> Warning? {
  claim (result is none) == are_covered(meals)
  claim if result is some(warning) { warning.future == future and is_true_of(warning, meals) }

  unfed_days = meals.sum(meal => meal.unfed_days())
  Warning { future, week: try first_breach(meals), unfed_days }
}

// The warning goes by these meals, and so can't disagree with the shading about what's safe.
pub proof fn the_warning_covers_season_and_winter(season: [Week], winter: Winter) {
  require meals_until_turnout(season, winter) returns _
  claim are_covered(meals_until_turnout(season, winter))
    == (protects_reserve(season) and is_fed_until_turnout(winter))
}
