// A date field that tells a pick in its calendar from typing, as none of the browser's events does.
import page

// A browser that doesn't know :open finds no match for this.
const open_calendar = "[type=date]:is(:open)"

pub view DateBox(edit text: Text, is_unsaved: Bool, on.pick, ...input) {
  // Typing and picking both send a change, but typing sends it while a key is down in the field.
  var is_key_down = false

  // Picking the date that has just been typed changes nothing, and so sends no event at all.
  task hear_a_pick_of_what_was_typed {
    run while is_unsaved

    loop {
      await calendar_closing()
      on.pick()
    }
  }

  <input
    type="date"
    value={edit @text}
    on.keydown={@is_key_down = not opens_calendar(event)}
    on.keyup={@is_key_down = false}
    on.blur={@is_key_down = false}
    on.change={if not @is_key_down { on.pick() }}
    ...
  />
}

// The field never hears such a key come up, since the calendar has the keys by then.
fn opens_calendar(key: KeyEvent) -> Bool { key.alt or key.key is " " | "Enter" | "F4" }

// This has to poll. Window.wait_for_match doesn't notice a calendar that closes with no event.
fn calendar_closing() {
  loop {
    was_open = page.exists(open_calendar)
    await sleep(100ms)
    if was_open and not page.exists(open_calendar) { return }
  }
}
