// A double click on a form's button does just what one click does. Its first half closes the form,
// so its second would otherwise land on whatever was behind.
import page

var began_in_form = false

// Whether this is the second half of a double click, whose first half closed a form.
pub fn is_left_over(press: PointerEvent) -> Bool {
  press.click_count > 1 and @began_in_form and not page.exists("dialog")
}

// This has to hear every press on the page, to know where each double click began.
pub fn drop_if_left_over(press: PointerEvent) {
  if press.click_count == 1 { @began_in_form = page.exists("dialog") }

  // Stet drops such a click, but its press would still take the focus or move a slider.
  if is_left_over(press) { press.prevent_default() }
}
