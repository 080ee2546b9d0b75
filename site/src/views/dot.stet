// The handle that a move is dragged by. The browser's slider jumps to any press on its line, so
// that only draws the dot and takes the keys, and this lies over it and takes the pointer.
import ../double_click
import ../settings/entry
import ../store
import ./band { Column }

// A press on the dot, which was then in `week`.
data Hold { press: PointerEvent, week: Int, is_dragging: Bool = false }

pub view DotHandle(week: Int, slider_id: Str, on.slide: Int) {
  var hold: Hold? = none

  fn follow(pointer: PointerEvent) {
    edit held = @hold else return
    if pointer.id != held.press.id { return }
    held.is_dragging = held.is_dragging or has_gone_sideways(held.press, pointer)
    if not held.is_dragging { return }
    pointer.stop_propagation()

    // The handle is one week wide.
    position = F64(held.week) + (pointer.client_x - held.press.client_x) / pointer.width

    // A finger's drag doesn't take the focus, as the mouse's press does.
    await entry.finish()
    reached = position.round().to_int_clamped(0, store.ranch.weeks - 1)
    if reached != week { await on.slide(reached) }
  }

  // A context menu can swallow the release, so losing the pointer counts too.
  fn let_go(pointer: PointerEvent) {
    held = @hold.take() else return
    store.end_slide()
    if held.is_dragging { pointer.stop_propagation() }
    if not pointer.touch { Window.focus(slider_id) }
  }

  // The browser has taken the finger, as it does to scroll.
  fn give_up() {
    @hold = none
    store.cancel_slide()
  }

  <Column
    week={week}
    class="dot-handle"
    on.pointerdown={if event.button == 0 { @hold = Hold { press: event, week } }}
    on.mousedown={if double_click.is_left_over(event) { @hold = none }}
    on.pointermove={await follow(event)}
    on.pointerup={let_go(event)}
    on.pointercancel={give_up()}
    on.lostpointercapture={let_go(event)}
  />
}

// A click or a tap can wobble by a few pixels.
fn has_gone_sideways(press: PointerEvent, now: PointerEvent) -> Bool {
  across = (now.client_x - press.client_x).abs()
  across > (now.client_y - press.client_y).abs() and across > if now.touch { 8.0 } else { 4.0 }
}
