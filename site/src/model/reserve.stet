// What it takes for a season to protect the grass reserve.
import ./feed { Meal, keeps_reserves }
import ./season { follows_on }
import ./week { Week }

// Hunger counts too, or a ranch that kept no reserve would always look safe.
pub spec fn is_breach(meal: Meal) -> Bool { meal.reserve > 0 or meal.short > 0 }

pub spec fn protects_reserve(weeks: [Week]) -> Bool {
  every week in weeks { not is_breach(week.meal) }
}

pub spec fn are_covered(meals: [Meal]) -> Bool {
  every meal in meals { not is_breach(meal) }
}

// The first week in which the spare grass and the hay aren't enough.
pub fn first_breach(meals: [Meal]) -> Size? {
  claim (result is none) == are_covered(meals)
  claim if result is some(first) {
    first < meals.size and is_breach(meals[first]) and are_covered(meals[..first])
  }

  meals.find_where(meal => meal.grass + meal.hay < meal.need)
}

// What a rancher means by "protected": no pasture ends a week under its reserve, or under what it
// started with if that was less, and the herd never goes a day without feed.
pub proof fn a_protected_season_does_no_harm(weeks: [Week], at: Size) {
  require at < weeks.size and follows_on(weeks) and protects_reserve(weeks)
  claim keeps_reserves(weeks[0].opening.forage.stands, weeks[at].closing.forage.stands)
  claim weeks[at].meal.unfed_days() == 0

  if at > 0 { a_protected_season_does_no_harm(weeks, at - 1) }
}
