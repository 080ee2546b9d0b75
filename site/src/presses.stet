// Keeps a click to what it was aimed at, when the page changes under the pointer, and ends an entry
// that she has moved on from.
import browser
import page

// The button that opens a date's calendar is within this many pixels of the field's end.
const calendar_button_width = 26.0

const field_being_entered = "#assumptions input:focus"

// The control that's being pressed, and takes the focus once it's let go.
var awaiting_focus: HTMLElement? = none

pub fn press(event: PointerEvent) {
  // A field is saved as it loses the focus, and the new answer could push the control out from
  // under the pointer. So the field keeps the focus until the click has found its target.
  is_entering = event.button == 0 and page.exists(field_being_entered)
  @awaiting_focus = if is_entering { control_that_needs_a_click(event) } else { none }
  if @awaiting_focus is not none { event.prevent_default() }
}

// This comes just before the click, which then acts on what was entered.
pub fn release() {
  control = @awaiting_focus.take() else return
  control.focus(focus_visible: not control.matches("button"), prevent_scroll: true)
}

// Ends an entry where nothing else would take the focus from it, and waits until it's saved.
pub fn leave_field() {
  field = document.query_selector(field_being_entered) else return
  field.blur()
  await next_draw()
}

// A field needs only the press, which puts its caret in place. The entry's own label would just
// hand the focus back, and leave the entry unsaved.
fn control_that_needs_a_click(press: PointerEvent) -> HTMLElement? {
  target = try browser.event_of(press.handle)?.target?.as<Element>()
  control = try target.closest("button, input, label")?.as<HTMLElement>()
  is_on_calendar = control.matches("[type=date]")
    and press.client_x >= control.get_bounding_client_rect().right - calendar_button_width
  if control.matches("input, label:focus-within") and not is_on_calendar { none } else { control }
}
