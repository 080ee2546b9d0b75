// When an entry counts. What's typed in a field of the assumptions is saved when she presses Enter
// or the field loses the focus. If it's refused, it's put back by the time that the focus has gone.
// The browser and Stet see to that, and count a number that's stepped with an arrow key at once.
// Scrolling and pointing leave the focus alone, and so end nothing.
//
// This file covers the three cases where the focus would go at the wrong time, or not at all:
//
//     She clicks or taps a control   hold_focus, and then release_focus
//     She drags a dot or a pasture   finish
//     The page closes or reloads     finish_as_the_page_goes
//
// All three move the focus from the page's own code, and Stet then doesn't put back a refused
// number. So each number's field asks it to, however its focus went. That's `report_leaving`, which
// is in field.stet because no other file may send an event.
//
// The first week also counts when it's picked from its calendar, which first_week.stet sees to.
import browser
import page

const field_being_entered = "#assumptions input:focus"

// The control that's being pressed, and takes the focus once it's let go.
var awaiting_focus: HTMLElement? = none

// Saving an entry changes the answer, which could push a control out from under the pointer. So
// the field keeps the focus until the click has found its target.
pub fn hold_focus(press: PointerEvent) {
  is_entering = press.button == 0 and page.exists(field_being_entered)
  @awaiting_focus = if is_entering { control_that_needs_a_click(press) } else { none }
  if @awaiting_focus is not none { press.prevent_default() }
}

// This comes just before the click, which then acts on what was entered.
pub fn release_focus() {
  control = @awaiting_focus.take() else return
  control.focus(focus_visible: not control.matches("button"), prevent_scroll: true)
}

// Ends an entry where nothing else would take the focus from it, and waits until it's saved.
pub fn finish() {
  field = document.query_selector(field_being_entered) else return
  field.blur()
  await next_draw()
}

task finish_as_the_page_goes {
  loop {
    await Window.wait_for(["pagehide"])
    await finish()
  }
}

// A field needs only the press, which puts its caret in place. The entry's own label would just
// hand the focus back, and leave the entry unsaved.
fn control_that_needs_a_click(press: PointerEvent) -> HTMLElement? {
  target = try browser.event_of(press.handle)?.target?.as<Element>()
  control = try target.closest("button, input, label")?.as<HTMLElement>()
  if is_on_calendar_button(press, control) { return control }
  if control.matches("input, label:focus-within") { none } else { control }
}

// An event names the whole date field as its target, so its button can only be told by position.
// Chromium's is 18 pixels wide, and ends at the field's 6 of padding (in settings.css) and 1 of
// border. One more allows for a field that ends between two pixels.
const calendar_button_reach = 18.0 + 6.0 + 1.0 + 1.0

fn is_on_calendar_button(press: PointerEvent, control: HTMLElement) -> Bool {
  control.matches("[type=date]")
    and press.client_x >= control.get_bounding_client_rect().right - calendar_button_reach
}
