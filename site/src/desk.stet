// The show that's open. Every change to it goes through here, to be saved and to be undoable.
import router
import storage
import extra/undo { History }
import widgets/toasts
import ./music/part { all_parts }
import ./music/rule { Rule }
import ./music/sample { sample }
import ./music/show { Show, read_show }

var history = History<Show>.new(max_steps: 100)

// The field that made the last change, if one did. More typing there joins the same step of Undo.
var last_field: Text? = none

// Once another tab has changed the show, an Undo here would erase its work.
live saved = storage.slot(
  "show",
  sample,
  from_text: read_show,
  area: :unsent,
  on.outside_change: forget_history(),
)

pub live show = @saved.value
pub live score = @show.score
pub live parts = all_parts(@show)
pub live is_unreadable = @saved.is_unreadable
pub live can_undo = @history.can_undo()
pub live can_redo = @history.can_redo()

// The notice of a failed save can be dismissed, and the work is then only in this tab.
task guard_unsaved_work {
  run while @saved.has_failed

  await router.ask_before_leaving("Your latest changes couldn't be saved. Leave without them?")
}

pub fn change(make_change: fn(edit Show), field: Text? = none) {
  if catch_up() { return }
  var next = copy @show
  make_change(edit next)
  if next == @show { return }
  if field is none or field != @last_field { @history.record(@show) }
  @last_field = field
  save(next)
}

// Makes a change that loses work, and says so in a toast that can take it back.
pub fn change_with_notice(notice: Str, make_change: fn(edit Show)) {
  if catch_up() { return }
  before = copy @show
  change(make_change)
  if @show != before { offer_undo(notice) }
}

// Any later change stops this, so that the toast's button can't undo something else.
action offer_undo(notice: Text) {
  restart if running

  if await toasts.show_with_button(notice, "Undo that") { undo() }
}

pub fn change_rule(id: Int, make_change: fn(edit Rule), field: Text? = none) {
  at = @show.rules.find_where(rule => rule.id == id) else return
  change(next => make_change(edit next.rules[at]), field: field)
}

pub fn undo() {
  if catch_up() { return }
  var next = copy @show
  finish_typing()
  if @history.undo(edit next) { save(next) }
}

pub fn redo() {
  if catch_up() { return }
  var next = copy @show
  finish_typing()
  if @history.redo(edit next) { save(next) }
}

fn save(next: Show) {
  @saved.set(next)
  offer_undo.stop()
}

// Takes in any save that this tab hasn't heard of yet, and returns true if there was one. Whatever
// was being done was aimed at the older show, so it mustn't go ahead.
pub fn catch_up() -> Bool {
  shown = copy @show
  @saved.read_again()
  if @show == shown { return false }
  toasts.show("Another tab had changed the show, so that wasn't done.", kind: :warning)
  true
}

pub fn finish_typing() { @last_field = none }

fn forget_history() {
  @history.clear()
  offer_undo.stop()
  finish_typing()
}
