// The fields that assumptions are entered in.
import browser

// A number's type keeps a bad entry out of the ranch. These repeat the types' ranges for the
// browser, which can then say what's wrong, and step a field with the arrow keys.
pub table Limits | least: Int   | most: Int   | step: Literal {
  head           | 0            | 100_000     | "1"
  amount         | 0            | 1_000_000   | "1"
  rate           | 0            | 10_000      | "1"
  percent        | 0            | 500         | "1"
  fine           | 0            | 100         | "0.1"
  fee            | 0            | 1000        | "0.01"
  weeks          | 0            | 52          | "1"
  balance        | -100_000_000 | 100_000_000 | "1"
  season_length  | 8            | 44          | "1"
  winter_length  | 0            | 30          | "1"
  share          | 0            | 100         | "1"
}

pub view NumberBox(label: Str, limits: Limits, ...input) {
  <input
    type="number"
    required
    aria-label={label}
    min={limits.least}
    max={limits.most}
    step={limits.step}
    on.blur={await report_leaving(event)}
    ...
  />
}

// Stet puts back a refused number and says why at a focusout, but passes over one that the page's
// own code caused, as entry.stet does. An awaited event comes from outside that code.
fn report_leaving(blur: BasicEvent) {
  field = browser.event_of(blur.handle)?.target else return
  _ = await field.dispatch_event(FocusEvent("focusout", bubbles: true))
}

pub view Field(label: Str, unit: Str, limits: Limits, ...NumberBox) {
  <label class="field">
    <span>{label}</span>
    <NumberBox label={label} limits={limits} .../>
    <small>{unit}</small>
  </label>
}

pub view Group(title: Str, note: Str = "", children: view()) {
  <section class="group">
    <h3>{title}</h3>
    if not note.is_empty() { <p>{note}</p> }
    children()
  </section>
}
