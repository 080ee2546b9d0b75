// Chooses a future, for a part of the page that only has room for one.
import ../model/future { Future }

pub view FuturePicker(label: Str, edit chosen: Future) {
  <div class="segmented" role="group" aria-label={label}>
    for future in Future.all {
      <button
        class="small future-{future.name}"
        aria-label="{label}: {future.label}"
        aria-pressed={@chosen == future}
        on.click={@chosen = future}
      >
        {future.label}
      </button>
    }
  </div>
}
