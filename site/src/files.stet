// Starting a show, and keeping one in a file.
import browser
import icons { Icon }
import json
import uploads { FileButton }
import widgets/menus { Menu, MenuItem }
import widgets/toasts
import ./desk
import ./music/sample { blank, sample }
import ./music/show { Show, read_show }
import ./selection

pub view FileButtons() {
  <Menu class="ghost">
    view label() { <Icon name={icons.file_plus}/> "New" }
    <MenuItem on.click={start(desk.show.next_number(blank.score.bars.size))}>
      "Number with these players and rules"
    </MenuItem>
    <MenuItem on.click={start(blank)}>"Blank show"</MenuItem>
    <MenuItem on.click={start(sample)}>"Sample show"</MenuItem>
  </Menu>
  <FileButton
    class="ghost"
    accept=".json"
    multiple={false}
    on.files={for file in value { open_file(file) }}
  >
    <Icon name={icons.folder_open}/> "Open"
  </FileButton>
  <button class="ghost" data-tip="Download the chart and its rules" on.click={download()}>
    <Icon name={icons.download}/> "Save"
  </button>
}

fn start(next: Show) {
  desk.change_with_notice("The show that was open has been replaced.", show => show = next)
  selection.visit(0, 0)
}

action open_file(file: File) {
  queue if running

  text = await Files.read_text(file)
  if text is some(saved) and read_show(saved) is some(show) {
    start(show)
  } else {
    toasts.show("{Files.name(file)} isn't a show that Cue Desk can read.", kind: :error)
  }
}

fn download() {
  name = if desk.show.title.is_blank() { "Untitled" } else { desk.show.title.trim() }
  Files.download(File([json.encode(desk.show)], "{name}.json"))
}
