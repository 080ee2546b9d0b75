// Keeps a click to what it was aimed at, when the page changes under the pointer.
import page

var began_in_form = false

// Whether this is the second half of a double click, whose first half closed a form.
pub fn is_left_over(press: PointerEvent) -> Bool {
  press.click_count > 1 and @began_in_form and not page.exists("dialog")
}

pub fn press(event: PointerEvent) {
  if event.click_count == 1 { @began_in_form = page.exists("dialog") }

  // Stet drops such a click, but its press would still take the focus or move a slider.
  if is_left_over(event) { event.prevent_default() }
}
