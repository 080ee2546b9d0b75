// The ranch and its plan, which are saved in the browser. Every change to them can be undone.
import json { Json }
import storage
import extra/undo { History }
import widgets/toasts
import ./model/herd { Class }
import ./model/ids { unused_id }
import ./model/plan { Move }
import ./model/ranch { Ranch, Stock, Weeks }
import ./model/sample { sample_moves, sample_ranch }
import ./model/waiting { Subject, rescheduled }

pub const storage_key = "waiting-for-rain"

// `opening` is drawn each time that a file or the sample is opened, and kept through every change.
// It tells one ranch from the next, since they can have the same name and the same ids.
pub data Saved { ranch: Ranch, moves: List<Move>, opening: Int? = none }
  where are_distinct(moves.map(move => move.id))
    and are_distinct(ranch.pastures.map(pasture => pasture.id))

pub Saved is Json

// Just the ranch and its plan, as a file holds them.
pub fn Saved.contents(self) -> Saved { Saved { ..self, opening: none } }

fn are_distinct(ids: [Int]) -> Bool { Set.of(ids).size == ids.size }

pub const first_visit = Saved { ranch: sample_ranch, moves: sample_moves }

var history = History<Saved>.new()

// A slide takes a move along its lane, by a drag of its dot or by one press of a key. `before` is
// what was saved as it began.
data Slide { id: Int, before: Saved }

var current_slide: Slide? = none

live slot = storage.slot(storage_key, first_visit, on.outside_change: forget_history())
live has_slid = @current_slide is some(begun) and not is_current(begun.before)

pub live ranch = @slot.value.ranch
pub live moves = @slot.value.moves
pub live opening = @slot.value.opening
pub live can_undo = @history.can_undo() or @has_slid
pub live can_redo = @history.can_redo() and not @has_slid
pub live is_unreadable = @slot.is_unreadable

pub fn is_current(saved: Saved) -> Bool { saved.ranch == @ranch and saved.moves == @moves }

// A form asks this before it changes anything. If the answer is no, she's told why.
pub fn check_still_open(form_opening: Int?) -> Bool {
  if form_opening == @opening { return true }
  toasts.show(
    "Another ranch has replaced the one that this form was for, so nothing has changed.",
    kind: :warning,
    duration: 10s,
  )
  false
}

pub fn as_json() -> Text { json.encode(@slot.value.contents()) }

pub fn holds_just_the_sample() -> Bool { is_current(first_visit) }

pub fn replace_everything(next: Saved) { save(Saved { ..next, opening: random_id() }) }

fn random_id() -> Int { Random.below(1_000_000_000_000) }

fn save(next: Saved) {
  if is_current(next) { return }
  end_slide()
  @history.record(@slot.value)
  @slot.set(next)
}

pub fn change_ranch(make_change: fn(edit Ranch)) {
  var changed = copy @ranch
  make_change(edit changed)
  save(Saved { ..@slot.value, ranch: changed })
}

pub fn change_stock(class: Class, make_change: fn(edit Stock)) {
  change_ranch(it => make_change(edit it.herd.of(class)))
}

fn save_moves(plan: List<Move>) { save(Saved { ..@slot.value, moves: plan }) }

// The move gets a new id. It's drawn at random, since a form in another tab or the top chart may
// still hold the id of a move that has gone.
pub fn add_move(move: Move) {
  id = unused_id(@moves.map(other => other.id), random_id())
  save_moves(@moves + [Move { ..move, id }])
}

// If another tab has removed the move meanwhile, it's added again.
pub fn edit_move(before: Move, after: Move) {
  at = @moves.find_where(move => move.id == before.id) else return add_move(after)
  var plan = copy @moves
  plan[at].apply_edit(before, after)
  save_moves(plan)
}

pub fn remove_move(id: Int) { save_moves(@moves.filter(move => move.id != id)) }

pub fn reschedule(subject: Subject, week: Weeks) { save_moves(rescheduled(@moves, subject, week)) }

// Each week that a move slides through is saved, so closing the page loses nothing. The whole
// slide becomes one step when it ends, unless it has changed nothing.
pub fn slide(id: Int, week: Weeks) {
  if @current_slide?.id != id {
    end_slide()
    @current_slide = Slide { id, before: @slot.value }
  }

  @slot.set(Saved { ..@slot.value, moves: rescheduled(@moves, :one_move(id), week) })
}

pub fn end_slide() {
  if @current_slide.take() is some(ended) and not is_current(ended.before) {
    @history.record(ended.before)
  }
}

pub fn cancel_slide() {
  if @current_slide.take() is some(canceled) { @slot.set(canceled.before) }
}

pub fn undo() {
  end_slide()
  var saved = copy @slot.value
  if @history.undo(edit saved) { @slot.set(saved) }
}

pub fn redo() {
  end_slide()
  var saved = copy @slot.value
  if @history.redo(edit saved) { @slot.set(saved) }
}

// Once another tab has saved, an Undo here would erase its work.
fn forget_history() {
  @history.clear()
  @current_slide = none
}
