// Keeps a ranch in a file, opens one, or goes back to the sample.
import browser
import icons { Icon }
import json
import uploads
import widgets/dialog
import widgets/menus
import widgets/toasts
import ../store { Saved }

pub view RanchMenu() {
  var is_opening = false

  <menus.Menu class="ghost icon" aria-label="Ranch file" data-tip="Save, open or start over">
    view label() { <Icon name={icons.folder_open}/> }
    <menus.MenuItem on.click={Files.download(File([store.as_json()], "ranch.json"))}>
      "Save to a file"
    </menus.MenuItem>
    <menus.MenuItem on.click={@is_opening = true}>"Open a file"</menus.MenuItem>
    <menus.MenuItem on.click={await switch_to(store.first_visit)}>
      "Go back to the sample ranch"
    </menus.MenuItem>
  </menus.Menu>
  if @is_opening { <OpenDialog on.close={@is_opening = false}/> }
}

fn switch_to(saved: Saved) {
  if store.is_current(saved) { return toasts.show("{saved.ranch.name} is already open.") }
  opening = store.opening
  if not store.holds_just_the_sample() and not await may_replace_with(saved) { return }
  if not store.check_still_open(opening) { return }
  store.replace_everything(saved)
  toasts.show("Opened {saved.ranch.name}. Undo brings back what you had.")
}

fn may_replace_with(saved: Saved) -> Bool {
  await dialog.confirm(
    "Replace your ranch with {saved.ranch.name}?",
    detail: "This browser keeps one ranch and its plan. To come back to yours later, save it to a file first.",
    accept: "Replace it",
    decline: "Keep mine",
    is_destructive: true,
  )
}

view OpenDialog(on.close) {
  var has_failed = false

  action open(file: File) {
    queue if running

    text = await Files.read_text(file)
    if json.try_decode<Saved>(text else "") is some(saved) {
      await switch_to(saved)
      await on.close()
    } else {
      @has_failed = true
    }
  }

  <dialog.Dialog aria-label="Open a ranch" on.close={on.close()}>
    <form on.submit={on.close()}>
      <h2>"Open a ranch"</h2>
      <uploads.DropZone class="empty" on.files={for file in value { open(file) }}>
        <p>"Drop a saved ranch here."</p>
        <uploads.FileButton on.files={for file in value { open(file) }}>
          "Choose a file"
        </uploads.FileButton>
      </uploads.DropZone>
      if @has_failed {
        <p class="alert danger" role="alert">
          "That file isn't a ranch that this page can read, so nothing has changed."
        </p>
      }
      <footer><button>"Cancel"</button></footer>
    </form>
  </dialog.Dialog>
}
