// Copies bars within the chart, or to and from a spreadsheet that has a row for each player.
import browser
import extra/data_table/cells { Block }
import extra/data_table/clipboard_text
import widgets/shortcuts
import widgets/toasts
import ../desk
import ../music/level { read_level }
import ../selection
import ../words/bars { bar_span }

pub fn copy_on_shortcut(event: KeyEvent) {
  if shortcuts.keys_of(event) is not some("mod+c") or event.in_text_field { return }

  // Words that are highlighted are left for the browser to copy, unless the chart is in use.
  has_words = document.get_selection()?.to_string() is some(words) and not words.is_empty()
  is_in_chart = not Window.find("#who-plays:focus-within", "id").is_empty()
  if is_in_chart or not has_words { copy_selection() }
}

action copy_selection() {
  restart if running

  Block { top, bottom, left, right } = copy selection.block
  rows = desk.score.players[top..bottom + 1].map(
    player => player.levels[left..right + 1].map(level => "{level.name}")
  )
  if await Clipboard.write(clipboard_text.write(rows)) {
    toasts.show("Copied {bar_span(left, right + 1)}.", duration: 2s)
  } else {
    toasts.show("This browser wouldn't copy it.", kind: :error)
  }
}

// Either all of the text goes in, or none of it does.
pub fn paste(text: Str) {
  if text.is_empty() { return }
  rows =
    laid_over_selection(text) else return refuse("it runs past the last bar or the last player")
  words = rows.flat_map(pasted => pasted.texts)
  if words.first_where(word => read_level(word) is none) is some(strange) {
    return refuse("“{strange.first_bytes(30)}” isn't a rest or a dynamic from pp to ff")
  }

  left = selection.block.left
  desk.change(show => {
    for pasted in rows {
      for i, level in pasted.texts.filter_map(read_level) {
        show.score.set_level(pasted.row, left + i, level)
      }
    }
  })
}

fn laid_over_selection(text: Str) -> List<cells.Pasted>? {
  Block { top, bottom, left, right } = selection.block
  rows_below = List.filled_by(desk.score.players.size - top, i => Size(top + i))
  room = desk.score.bars.size - left
  cells.paste(clipboard_text.read(text), rows_below, room, bottom - top + 1, right - left + 1)
}

fn refuse(reason: Str) {
  toasts.show("Nothing was pasted, since {reason}.", kind: :error)
}
