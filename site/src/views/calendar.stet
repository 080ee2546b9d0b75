// The plan, with a lane for each move to slide along.
import icons { Icon }
import ../model/future { by_future }
import ../model/outcome { Outcome, outcome_of }
import ../model/plan { Decision, Move }
import ../model/tally { to_dollars }
import ../results
import ../store
import ../words
import ./band { Column, Plot, Readout }
import ./dot { DotHandle }
import ./move_dialog { MoveDialog, title_of }

// What each kind of move starts as, in its form.
const new_decisions: List<Decision> = [:sell(:cows, 20), :wean, :buy_hay(25)]

pub view Calendar() {
  var adding: Move? = none
  var changing: Move? = none

  <div id="calendar" role="group" aria-label="Your plan" tabindex="-1">
    <div class="toolbar">
      <h3>"Your plan"</h3>
      for i, decision in new_decisions key i {
        <button
          class="small"
          aria-label="Add a move: {title_of(decision)}"
          on.click={@adding = Move { id: 0, week: results.cursor, decision }}
        >
          <Icon name={icons.plus}/>{title_of(decision)}
        </button>
      }
      <p>
        if store.moves.is_empty() {
          "Nothing is planned yet."
        } else {
          "Drag a dot to another week, or press a name to change it."
        }
      </p>
    </div>
    for move in store.moves { <Lane move={move} on.open={@changing = move}/> }
  </div>
  if @adding is some(move) {
    <MoveDialog key={move.id} move={move} is_new={true} on.close={@adding = none}/>
  }
  if @changing is some(move) {
    <MoveDialog key={move.id} move={move} is_new={false} on.close={@changing = none}/>
  }
}

view Lane(move: Move, on.open) {
  live name = words.capitalized(words.deed(move.decision))
  live last_week = store.ranch.weeks - 1
  live shown_week = min(move.week, @last_week)

  fn slide(week: Int) {
    store.slide(move.id, week)
    results.point_at(week)
  }

  <div
    class="band lane"
    class.weighed={results.subject?.covers(move) else false}
    data-move={move.id}
  >
    <button class="plain band-title" aria-label="Change: {@name}" on.click={on.open()}>
      <DecisionIcon decision={move.decision}/><span>{@name}</span>
    </button>
    <Plot>
      <Column week={@shown_week} class="tag" class.flipped={@shown_week * 2 > @last_week}>
        <span>
          {results.date_of(move.week)}
          if not move.only_if_dry { ", rain or not" }
        </span>
      </Column>
      <input
        id="week-of-{move.id}"
        type="range"
        class="week-slider"
        aria-label="Week to {words.deed(move.decision)}"
        aria-valuetext={results.date_of(move.week)}
        min="0"
        max={@last_week}
        value={@shown_week}
        on.input={slide(value)}
        on.change={store.end_slide()}
      />
      <DotHandle week={@shown_week} slider_id="week-of-{move.id}" on.slide={slide(value)}/>
    </Plot>
    <Readout
      texts={by_future(
        future => describe(outcome_of(move, store.moves, results.seasons.of(future)))
      )}
    />
  </div>
}

view DecisionIcon(decision: Decision) {
  match decision {
    :wean => <Icon name={icons.milk_off}/>
    :sell(_, _) => <Icon name={icons.truck}/>
    :buy_hay(_) | :buy_enough_hay => <Icon name={icons.wheat}/>
  }
}

fn describe(outcome: Outcome) -> Text {
  match outcome {
    :after_the_season => "too late"
    :called_off => "called off"
    :weaned(0) | :sold(0, _) => "none left"
    :weaned(calves) => calves.with_noun("calf", "calves")
    :sold(head, true) => "{head.with_commas()} +calves"
    :sold(head, false) => "{head.with_commas()} sold"
    :bought(cents) => words.short_dollars(-to_dollars(cents))
    :bought_enough(0) => "none needed"
    :bought_enough(tons) => tons.with_noun("ton", "tons")
  }
}
