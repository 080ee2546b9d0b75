// The handle that a move is dragged by. The browser's slider jumps to any press on its line, so
// that only draws the dot and takes the keys, and this lies over it and takes the pointer.
import ../double_click
import ../settings/entry
import ../store
import ./band { Column }

// A drag of the dot, from the press until it's let go. It slides the move only once it has gone
// sideways.
data Drag { press: PointerEvent, from_week: Int, is_sliding: Bool = false }

pub view DotHandle(week: Int, slider_id: Str, on.slide: Int) {
  var drag: Drag? = none

  fn follow(pointer: PointerEvent) {
    edit current = @drag else return
    if pointer.id != current.press.id { return }
    current.is_sliding = current.is_sliding or has_gone_sideways(current.press, pointer)
    if not current.is_sliding { return }
    pointer.stop_propagation()

    // The handle is one week wide.
    position = F64(current.from_week) + (pointer.client_x - current.press.client_x) / pointer.width

    // A finger's drag doesn't take the focus, as the mouse's press does.
    await entry.finish()
    reached = position.round().to_int_clamped(0, store.ranch.weeks - 1)
    if reached != week { await on.slide(reached) }
  }

  // A context menu can swallow the release, so losing the pointer counts too.
  fn let_go(pointer: PointerEvent) {
    ended = @drag.take() else return
    store.end_slide()
    if ended.is_sliding { pointer.stop_propagation() }
    if not pointer.touch { Window.focus(slider_id) }
  }

  // The browser has taken the finger, as it does to scroll.
  fn give_up() {
    @drag = none
    store.cancel_slide()
  }

  <Column
    week={week}
    class="dot-handle"
    on.pointerdown={if event.button == 0 { @drag = Drag { press: event, from_week: week } }}
    on.mousedown={if double_click.is_left_over(event) { @drag = none }}
    on.pointermove={await follow(event)}
    on.pointerup={let_go(event)}
    on.pointercancel={give_up()}
    on.lostpointercapture={let_go(event)}
  />
}

// A click or a tap can wobble by a few pixels.
fn has_gone_sideways(press: PointerEvent, now: PointerEvent) -> Bool {
  across = (now.client_x - press.client_x).abs()
  across > (now.client_y - press.client_y).abs() and across > if now.touch { 8.0 } else { 4.0 }
}
