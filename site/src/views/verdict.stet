// The answer in words: how long she can wait, and how the plan fares as it stands.
import icons { Icon }
import ../model/future { Future }
import ../model/short_pastures { pounds_short, short_pastures }
import ../model/tally { to_dollars }
import ../model/waiting { Subject, fails_only_in_winter, is_safe }
import ../model/warning { deficit, warnings_for }
import ../model/winter { biggest_buyer }
import ../results
import ../store
import ../words

pub view Verdict() {
  <section class="verdict" aria-label="The answer">
    if results.subject is some(subject) {
      <Deadline deed={words.deed_of(subject, store.moves)}/>
    } else {
      <h2>"How long can you wait?"</h2>
      <p id="reason">
        "Add a move to the calendar, and see what each week of putting it off costs."
      </p>
    }
    <WinterHay/>
    <ShortPastures/>
    <div class="standing">
      <PlanStanding/>
      if results.subject is some(subject) { <MoveButton subject={subject}/> }
    </div>
  </section>
}

const remedies = "Sell more, buy hay, bring other moves forward, or make them even if it rains."

view Deadline(deed: Str) {
  if results.last_safe is some(week) {
    if week == store.ranch.weeks - 1 {
      <h2>"You can wait " <em>"all season"</em> " to {deed}."</h2>
    } else if week == 0 {
      <h2>"The time to {deed} is " <em>"now, {results.date_of(0)}"</em> "."</h2>
    } else {
      <h2>"You can wait until " <em>{results.date_of(week)}</em> " to {deed}."</h2>
    }
    <p id="reason">
      "{results.date_of(week)} is the last week that protects your grass reserve"
      if store.ranch.winter.weeks > 0 { " and feeds the herd until turnout," }
      " whether rain comes soon, late or never."
      if not results.trials[..week].all(is_safe) { " The shaded weeks before it don't." }
      if results.trials.get(week + 1) is some(next) and fails_only_in_winter(next) {
        " The week of {results.date_of(week + 1)} is unsafe only because of the winter."
      }
    </p>
    <HayForWaiting week={week}/>
  } else if results.trials.any(fails_only_in_winter) {
    <h2><em>"No week"</em> " to {deed} gets you safely to turnout."</h2>
    <p id="reason">
      "Any week that protects your reserve is unsafe only because of the winter. {remedies}"
    </p>
  } else {
    <h2><em>"No week"</em> " to {deed} protects your reserve."</h2>
    <p id="reason">"At least one future runs short. {remedies}"</p>
  }
}

view HayForWaiting(week: Int) {
  extra = results.hay_for_waiting else return
  planned = if extra.planned == 0 { "none" } else { extra.planned.with_commas() }

  <p id="extra-hay" class="caution">
    "Waiting until {results.date_of(week)} takes " <b>{extra.waiting.with_noun("ton", "tons")}</b>
    " from \"Buy enough hay\" {extra.future.condition}, where your plan now buys {planned}."
  </p>
}

view WinterHay() {
  future = biggest_buyer(results.winters)
  winter = results.winters.of(future)

  <p id="winter-hay">
    if store.ranch.winter.weeks == 0 {
      "Winter isn't counted. To count it, give its weeks under Winter."
    } else if winter.tons_bought == 0 {
      "As planned, you buy no winter hay in any of the three futures."
    } else {
      "As planned, you buy " <b>{winter.tons_bought.with_noun("ton", "tons")}</b>
      " of winter hay for " <b>{words.dollars(to_dollars(winter.hay_cents))}</b>
      " {future.condition}."
    }
  </p>
}

view ShortPastures() {
  pastures = short_pastures(store.ranch)

  if pastures.is_empty() { return }

  names = words.pasture_list(pastures)
  tons = words.tons_in_full(pounds_short(store.ranch))

  <p id="short-pastures" class="caution">
    if pastures.size == 1 {
      "{names} starts {tons} short of its reserve. It's rested, and may still be under its reserve when a safe season ends."
    } else {
      "{names} start {tons} short of their reserves in all. They're rested, and may still be under their reserves when a safe season ends."
    }
  </p>
}

view PlanStanding() {
  warnings = warnings_for(results.meals)

  <p id="standing" class.broken={not warnings.is_empty()} role="status">
    if not warnings.is_empty() {
      <Icon name={icons.triangle_alert}/>
      for i, warning in warnings key i {
        feed = feed_in(warning.week)
        if i == 0 {
          "As planned, your {feed}"
        } else if feed == feed_in(warnings[i - 1].week) {
          " They"
        } else {
          " Your {feed}"
        }
        " run out in the week of {results.date_of(warning.week)} {warning.future.condition}"
        if warning.unfed_days > 0 {
          ", and the herd goes unfed for {warning.unfed_days.with_noun("day", "days")}"
        }
        "."
      }
    } else {
      <Icon name={icons.circle_check}/>
      "As planned, the herd is fed"
      if store.ranch.winter.weeks > 0 { " until turnout" }
      " and the reserve is never grazed, in all three futures."
    }
  </p>
}

// In winter the herd can run short while there's spare grass that it can't get at.
fn feed_in(week: Int) -> Text {
  if week < store.ranch.weeks { "spare grass and hay" } else { "winter grazing and hay" }
}

view MoveButton(subject: Subject) {
  week = results.last_safe else return

  is_needed = Future.all.any(future => deficit(results.meals.of(future)) > 0)

  if store.moves.any(move => subject.covers(move) and move.week != week) {
    <button class="small" class.primary={is_needed} on.click={store.reschedule(subject, week)}>
      "Move {if subject is :all_sales { "them" } else { "it" }} to {results.date_of(week)}"
    </button>
  }
}
