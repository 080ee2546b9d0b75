// The form that adds a move to the calendar, or changes or removes one.
import widgets/dialog
import ../model/herd { Class, Head }
import ../model/plan { Decision, Move }
import ../model/ranch { Amount, Weeks }
import ../results
import ../store

// Nothing is saved until the form is sent, so closing it half filled changes nothing.
pub view MoveDialog(move: Move, is_new: Bool, on.close) {
  var class = if move.decision is :sell(sold, _) { sold } else { Class.cows }
  var head: Head? = move.head_to_sell(@class)
  var tons: Amount? = if move.decision is :buy_hay(typed) { typed } else { none }
  var just_enough = move.decision is :buy_enough_hay
  var week: Weeks = move.week
  var only_if_dry = move.only_if_dry
  var opening = store.opening

  fn submit() {
    decision: Decision = match move.decision {
      :wean => :wean
      :sell(_, _) => :sell(@class, @head else return)
      :buy_hay(_) | :buy_enough_hay if @just_enough => :buy_enough_hay
      :buy_hay(_) | :buy_enough_hay => :buy_hay(@tons else return)
    }

    changed = Move { id: move.id, week: @week, decision, only_if_dry: @only_if_dry }
    if store.check_still_open(@opening) {
      if is_new { store.add_move(changed) } else { store.edit_move(move, changed) }
    }

    on.close()
  }

  fn remove() {
    if store.check_still_open(@opening) { store.remove_move(move.id) }
    on.close()
  }

  <dialog.Dialog aria-label={title_of(move.decision)} on.close={on.close()}>
    <form on.submit={submit()}>
      <h2>{title_of(move.decision)}</h2>
      match move.decision {
        :wean => <p>"A dry cow eats less, but each weaned calf needs a ration that you pay for."</p>
        :sell(_, _) => <SaleFields kind={edit @class} head={edit @head}/>
        :buy_hay(_) | :buy_enough_hay => <HayFields
          just_enough={edit @just_enough}
          tons={edit @tons}
        />
      }
      <label>
        "In the week of"
        <select value={edit @week}>
          for choice in 0..max(store.ranch.weeks, move.week + 1) {
            <option value="{choice}">{results.date_of(choice)}</option>
          }
        </select>
      </label>
      <label>
        <input type="checkbox" checked={edit @only_if_dry}/>
        "Call it off if the rain has come by then"
      </label>
      <footer>
        if not is_new {
          <button type="button" class="danger" on.click={remove()}>"Remove"</button>
        }
        <button type="button" on.click={on.close()}>"Cancel"</button>
        <button class="primary">
          if is_new { "Add to plan" } else { "Save" }
        </button>
      </footer>
    </form>
  </dialog.Dialog>
}

view SaleFields(edit kind: Class, edit head: Head?) {
  <label>
    "Class"
    <select value={edit @kind}>
      for choice in Class.all { <option value={choice.name}>{choice.label}</option> }
    </select>
  </label>
  <label>
    "Head to sell"
    <input type="number" min="1" required aria-label="Head to sell" value={edit @head}/>
    <small>
      "You start with {store.ranch.herd.of(@kind).head.with_noun(@kind.one, @kind.many)}, and a sale takes no more than are left."
      if @kind is :cows | :older_cows { " Before weaning, their calves go with them." }
    </small>
  </label>
}

view HayFields(edit just_enough: Bool, edit tons: Amount?) {
  <label><input type="checkbox" checked={edit @just_enough}/>"Buy just enough"</label>
  if @just_enough {
    <p>
      "It buys the fewest tons that carry the herd to the season's end without grazing the reserve. It doesn't count on rain or moves that come after its week."
    </p>
  } else {
    <label>"Tons" <input type="number" min="1" required autofocus value={edit @tons}/></label>
  }
}

pub fn title_of(decision: Decision) -> Text {
  match decision {
    :wean => "Wean early"
    :sell(_, _) => "Sell cattle"
    :buy_hay(_) | :buy_enough_hay => "Buy hay"
  }
}
