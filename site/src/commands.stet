// The keyboard shortcuts that belong to the whole page.
import browser
import widgets/shortcuts { Command, Listener }
import ./desk
import ./music/level { Level }
import ./selection

type Action = undo | redo | fill(Level)

const undoing: List<Command<Action>> = [
  Command { id: Action.undo, label: "Undo", keys: "mod+z" },
  Command { id: Action.redo, label: "Redo", keys: "mod+shift+z" },
]

const filling: List<Command<Action>> = Level.all.map(level => Command {
  id: Action.fill(level),
  label: level.name,
  keys: "{level.loudness()}",
})

// After a click or a Tab to one of these, digits are meant for it and not for the chart. They still
// are if it's then removed, so where the focus is doesn't tell.
const takers_of_digits = "#rules, .pane:has(> #rules), input:not([type])"

var listener = Listener()
var are_digits_taken = false
var does_press_take_digits = false

fn is_in(event: Event, selector: Str) -> Bool {
  event.target?.as<browser.Element>()?.closest(selector) is not none
}

// These listen ahead of the controls, since a rule's drag handle keeps its presses to itself.
task follow_clicks_and_tabs {
  // A press only counts once it ends. A finger may just be scrolling, and a menu that the press
  // closes moves the focus meanwhile.
  window.on_pointerdown(
    event => @does_press_take_digits = is_in(event, takers_of_digits),
    capture: true,
  )
  window.on_pointerup(_ => @are_digits_taken = @does_press_take_digits, capture: true)
  window.on_focusin(follow_focus, capture: true)
  await until false
}

fn follow_focus(event: FocusEvent) {
  // What Tab can't reach only has the focus because something else has lost it.
  if is_in(event, `:scope[tabindex="-1"]`) { return }
  @are_digits_taken = is_in(event, takers_of_digits)
}

pub fn press(event: KeyEvent) {
  commands = if @are_digits_taken { undoing } else { undoing + filling }
  match @listener.press(event, commands) else return {
    :undo => desk.undo()
    :redo => desk.redo()
    :fill(level) => selection.fill(level)
  }
}
