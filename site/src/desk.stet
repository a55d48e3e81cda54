// The show that's open. Every change to it goes through here, to be saved and to be undoable.
import storage
import extra/undo { History }
import ./music/part { all_parts }
import ./music/rule { Rule }
import ./music/sample { sample }
import ./music/show { Show }

var history = History<Show>.new(max_steps: 100)

// The field that made the last change, if one did. More typing there joins the same step of Undo.
var last_field: Text? = none

// Once another tab has changed the show, an Undo here would erase its work.
live saved = storage.slot("show", sample, area: :unsent, on.outside_change: forget_history())

pub live show = @saved.value
pub live score = @show.score
pub live parts = all_parts(@show)
pub live is_unreadable = @saved.is_unreadable
pub live can_undo = @history.can_undo()
pub live can_redo = @history.can_redo()

pub fn change(make_change: fn(edit Show), field: Text? = none) {
  var next = copy @show
  make_change(edit next)
  if next == @show { return }
  if field is none or field != @last_field { @history.record(@show) }
  @last_field = field
  @saved.set(next)
}

pub fn change_rule(id: Int, make_change: fn(edit Rule), field: Text? = none) {
  at = @show.rules.find_where(rule => rule.id == id) else return
  change(next => make_change(edit next.rules[at]), field: field)
}

pub fn undo() {
  var next = copy @show
  if @history.undo(edit next) { @saved.set(next) }
  finish_typing()
}

pub fn redo() {
  var next = copy @show
  if @history.redo(edit next) { @saved.set(next) }
  finish_typing()
}

pub fn finish_typing() { @last_field = none }

fn forget_history() {
  @history.clear()
  finish_typing()
}
