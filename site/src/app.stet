// A drought model that shows a rancher what each further week of waiting costs.
import widgets/dialog
import widgets/shortcuts { Command }
import widgets/toasts
import widgets/tooltips
import ./double_click
import ./settings/entry
import ./settings/panel { Assumptions }
import ./store
import ./views/axis { Axis }
import ./views/books { Books }
import ./views/calendar { Calendar }
import ./views/charts { SeasonCharts }
import ./views/masthead { Masthead }
import ./views/pastures { Pastures }
import ./views/verdict { Verdict }
import ./views/waiting_chart { WaitingChart }

// The browser keeps one ranch, and Undo doesn't outlast the tab, so hers goes only if she agrees.
claim before store.replace_everything(_) {
  store.holds_just_the_sample returned true or dialog.confirm returned true
}

// A form can outlast the ranch that it was opened on, so each one checks before it acts.
claim before store.add_move(_) { store.check_still_open returned true }
claim before store.edit_move(_, _) { store.check_still_open returned true }
claim before store.remove_move(_) { store.check_still_open returned true }
claim before store.replace_everything(_) { store.check_still_open returned true }

type Shortcut = undo | redo

const commands = [
  Command { id: Shortcut.undo, label: "Undo", keys: "mod+z" },
  Command { id: Shortcut.redo, label: "Redo", keys: "mod+shift+z" },
]

view Page() {
  var listener = shortcuts.Listener()

  fn press(key: KeyEvent) {
    match @listener.press(key, commands) else return {
      :undo => store.undo()
      :redo => store.redo()
    }
  }

  <div
    on.keydown={press(event)}
    on.mousedown={
      double_click.drop_if_left_over(event)
      entry.hold_focus(event)
    }
    on.mouseup={entry.release_focus()}
  >
    <Masthead/>
    <main>
      <div class="answer">
        if store.is_unreadable {
          <p class="alert warning">
            "The ranch that was saved in this browser couldn't be read, so this is the sample."
          </p>
        }
        <Verdict/>
        <section class="charts" aria-label="The season" style.--weeks={store.ranch.weeks}>
          <Axis/>
          <WaitingChart/>
          <Calendar/>
          <SeasonCharts/>
          <Pastures/>
        </section>
      </div>
      <Assumptions/>
      <Books/>
    </main>
    <dialog.ConfirmDialog/>
    <toasts.ToastList/>
    <tooltips.Tooltips/>
  </div>
}
