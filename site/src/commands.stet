// The keyboard shortcuts that belong to the whole page.
import widgets/shortcuts { Command, Listener }
import ./desk
import ./digits
import ./music/level { Level }
import ./selection

type Action = undo | redo | fill(Level)

const undoing: List<Command<Action>> = [
  Command { id: Action.undo, label: "Undo", keys: "mod+z" },
  Command { id: Action.redo, label: "Redo", keys: "mod+shift+z" },
]

const filling: List<Command<Action>> = Level.all.map(level => Command {
  id: Action.fill(level),
  label: level.name,
  keys: "{level.loudness()}",
})

var listener = Listener()

pub fn press(event: KeyEvent) {
  commands = if digits.are_taken { undoing } else { undoing + filling }
  match @listener.press(event, commands) else return {
    :undo => desk.undo()
    :redo => desk.redo()
    :fill(level) => selection.fill(level)
  }
}
