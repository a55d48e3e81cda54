// The keyboard shortcuts that work anywhere on the page.
import widgets/shortcuts { Command, Listener }
import ./desk
import ./music/level { Level }
import ./selection

type Action = undo | redo | fill(Level)

const commands: List<Command<Action>> = [
  Command { id: Action.undo, label: "Undo", keys: "mod+z" },
  Command { id: Action.redo, label: "Redo", keys: "mod+shift+z" },
]
  + Level.all.map(level => Command {
    id: Action.fill(level),
    label: level.name,
    keys: "{level.loudness()}",
  })

var listener = Listener()

pub fn press(event: KeyEvent) {
  match @listener.press(event, commands) else return {
    :undo => desk.undo()
    :redo => desk.redo()
    :fill(level) => selection.fill(level)
  }
}
