// The central chart, which sets what waiting gains if rain comes against what it loses if it fails.
import widgets/menus
import ../drawing { scale_for }
import ../model/future { ByFuture, Future, by_future }
import ../model/waiting { Subject, fails_only_in_winter, gains, is_safe }
import ../results
import ../store
import ../words
import ./band { Bars, Column, Gridlines, Picture, Plot, Readout, Title }

pub view WaitingChart() {
  subject = results.subject else return
  gained = by_future(future => gains(results.trials, future))

  <div class="question">
    <SubjectPicker subject={subject}/>
    <Stakes gained={gained}/>
  </div>
  <Gains gained={gained}/>
  <OneMoreWeek gained={gained}/>
}

view SubjectPicker(subject: Subject) {
  live choices = store.moves.map(move => Subject.one_move(move.id))
  live has_several_sales = store.moves.count(move => Subject.all_sales.covers(move)) > 1

  <menus.Select aria-label="Decision to weigh" class="small">
    view label() { "Waiting to {words.deed_of(subject, store.moves)}" }
    for i, choice in @choices + [Subject.all_sales] key i {
      if choice is :all_sales and not @has_several_sales { continue }
      <menus.Option selected={choice == subject} on.click={results.weigh(choice)}>
        "Waiting to {words.deed_of(choice, store.moves)}"
      </menus.Option>
    }
  </menus.Select>
}

view Stakes(gained: ByFuture<List<Int>>) {
  <p id="stakes">
    if results.cursor == 0 {
      "Point at a later week to compare it with acting on {results.date_of(0)}."
    } else {
      "until {results.date_of(results.cursor)} "
      for future in Future.all {
        if future is :dry { "and " }
        <b class="future-{future.name}">{stake(gained.of(future)[results.cursor])}</b>
        " {future.condition}"
        if future is :dry { "." } else { ", " }
      }
    }
  </p>
}

fn stake(dollars: Int) -> Text {
  if dollars == 0 { return "changes nothing" }
  "{if dollars > 0 { "gains" } else { "loses" }} {words.dollars(dollars.abs())}"
}

view Gains(gained: ByFuture<List<Int>>) {
  live scale = scale_for(gained.soon + gained.late + gained.dry, 6)

  <div class="band" id="waiting">
    <Title
      name="Gain or loss"
      note="against acting on {results.date_of(0)}, with sold cows bought back"
    />
    <Plot>
      for week, trial in results.trials key week {
        if not is_safe(trial) { <Column week={week} class="unsafe" data-week={week}/> }
      }
      <Gridlines scale={@scale} write={words.gain}/>
      <Picture label="What waiting until each week gains or loses, in each future">
        <Bars scale={@scale} series={gained}/>
      </Picture>
      if results.last_safe is some(week) {
        <Column week={week} class="deadline" class.early={(week + 1) * 2 < store.ranch.weeks}>
          <span>"Last safe week: {results.date_of(week)}"</span>
        </Column>
      }
    </Plot>
    <Readout texts={by_future(future => words.gain(gained.of(future)[results.cursor]))}/>
    <p class="safety" class.broken={not is_safe(results.trials[results.cursor])}>
      {safety(results.cursor)}
      if fails_only_in_winter(results.trials[results.cursor]) { ",\nonly because of the winter" }
    </p>
  </div>
}

fn safety(week: Int) -> Text {
  match Future.all.filter(future => not results.trials[week].of(future).holds()) {
    [] => "The reserve holds in all three"
    [future] => "Not safe {future.condition}"
    [_, _] => "Not safe in two of the three"
    else => "Not safe in any of the three"
  }
}

// Only the dry future is drawn, since the jump when rain calls a sale off would dwarf it.
view OneMoreWeek(gained: ByFuture<List<Int>>) {
  live steps = by_future(future => differences(gained.of(future)))
  live scale = scale_for(@steps.dry, 2)

  <div class="band" id="one-more-week">
    <Title name="One more week" note="bars are for no rain"/>
    <Plot>
      <Picture label="What each further week of waiting gains or loses, if the rain fails">
        <path class="bars future-dry" d={@scale.bars(@steps.dry, 11, 78)}/>
      </Picture>
    </Plot>
    <Readout
      texts={by_future(
        future => @steps.of(future).get(results.cursor).map(step => words.gain(step)) else "–"
      )}
    />
  </div>
}

fn differences(values: [Int]) -> List<Int> {
  List.filled_by(max(values.size - 1, 0), i => values[i + 1] - values[i])
}
