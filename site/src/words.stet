// How the page writes its figures and its moves.
import time
import ./model/feed { pounds_per_ton }
import ./model/plan { Decision, Move }
import ./model/ranch { Pasture }
import ./model/waiting { Subject }

pub const month_names: List<Text> = [
  "Jan", "Feb", "Mar", "Apr", "May", "Jun", "Jul", "Aug", "Sep", "Oct", "Nov", "Dec",
]

pub fn date(day: time.Date) -> Text { "{month_names[day.month - 1]} {day.day}" }

pub fn dollars(amount: Int) -> Text { "{minus(amount)}${amount.abs().with_commas()}" }

// Dollars to about three figures, for where there's little room.
pub fn short_dollars(amount: Int) -> Text {
  size = amount.abs()
  if size < 1000 { return dollars(amount) }
  figure = if size < 99_950 {
    "{tenths(size, 1000)}k"
  } else if size < 999_500 {
    "{(size + 500) / 1000}k"
  } else {
    "{tenths(size, 1_000_000)}M"
  }

  "{minus(amount)}${figure}"
}

pub fn gain(amount: Int) -> Text {
  if amount > 0 { "+{short_dollars(amount)}" } else { short_dollars(amount) }
}

// Only nothing at all is written as 0, since a few pounds can be what breaks the reserve.
pub fn tons(pounds: Int) -> Text {
  if 0 < pounds < pounds_per_ton / 20 { return "<0.1 t" }
  if pounds < 100 * pounds_per_ton { return "{tenths(pounds, pounds_per_ton)} t" }
  "{((pounds + pounds_per_ton / 2) / pounds_per_ton).with_commas()} t"
}

// The same figure, for a sentence.
pub fn tons_in_full(pounds: Int) -> Text {
  short = tons(pounds)
  if short == "1 t" { "1 ton" } else { short.replace(" t", " tons") }
}

pub fn count(number: Int) -> Text { number.with_commas() }

// A decision in the middle of a sentence, such as "sell 70 older cows".
pub fn deed(decision: Decision) -> Text {
  match decision {
    :wean => "wean early"
    :sell(class, head) => "sell {head.with_noun(class.one, class.many)}"
    :buy_hay(amount) => "buy {amount.with_noun("ton", "tons")} of hay"
    :buy_enough_hay => "buy enough hay"
  }
}

pub fn deed_of(subject: Subject, moves: [Move]) -> Text {
  if subject is :one_move(_) and moves.first_where(move => subject.covers(move)) is some(move) {
    deed(move.decision)
  } else {
    "make all your sales"
  }
}

// Names up to three pastures, and counts the rest.
pub fn pasture_list(pastures: [Pasture]) -> Text {
  var names = pastures[..min(pastures.size, 3)].map(pasture => pasture.name)
  if pastures.size > 3 {
    names.push((pastures.size - 3).with_noun("more pasture", "more pastures"))
  }

  last = names.pop() else return ""
  if names.is_empty() { last } else { "{names.join(", ")} and {last}" }
}

pub fn capitalized(phrase: Str) -> Text { phrase[..1].upper_ascii() + phrase[1..] }

fn minus(amount: Int) -> Str {
  if amount < 0 { "−" } else { "" }
}

// Divides to the nearest tenth, and leaves off a ".0".
fn tenths(amount: Int, unit: Int) -> Text {
  rounded = (amount + unit / 20) / (unit / 10)
  whole = (rounded / 10).with_commas()
  if rounded % 10 == 0 { whole } else { "{whole}.{rounded % 10}" }
}

expect [999, -1049, 1050, 99_950, 999_500].map(short_dollars)
  == ["$999", "−$1k", "$1.1k", "$100k", "$1M"]

expect [0, 5, -5].map(gain) == ["$0", "+$5", "−$5"]
expect [0, 1, 100, 7840, 2_401_000].map(tons) == ["0 t", "<0.1 t", "0.1 t", "3.9 t", "1,201 t"]
