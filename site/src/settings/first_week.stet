// The field for the first week. A date that's picked counts at once. One that's being typed passes
// through years such as 0002, so it counts only on Enter or on leaving.
import time
import widgets/toasts
import ../model/ranch { StartDate }
import ../store { change_ranch }
import ./date_box { DateBox }

pub view FirstWeekField() {
  live saved = "{store.ranch.start}"

  // If this were a date, Stet would add a message of its own, for some ways of leaving the field.
  var shown = "{store.ranch.start}"

  // Undo, a file or another tab can change the first week too.
  task follow_the_ranch {
    restart on @saved

    @shown = @saved
  }

  fn finish() {
    if not save(@shown) {
      toasts.show(
        "The first week needs a whole date, with a year from 1900 to 2999.",
        kind: :warning,
      )
    }

    @shown = @saved
  }

  <label class="field wide">
    <span>"First week"</span>
    <DateBox
      text={edit @shown}
      is_unsaved={@shown != @saved}
      on.pick={_ = save(@shown)}
      on.blur={finish()}
      on.keydown.enter={finish()}
    />
  </label>
}

// Returns false if this isn't a date that can be saved.
fn save(text: Str) -> Bool {
  start = StartDate.of(time.Date.parse(text) else return false) else return false
  change_ranch(it => it.start = start)
  true
}
