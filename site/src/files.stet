// Starting a show, and keeping one in a file.
import icons { Icon }
import json
import uploads { FileButton }
import widgets/dialog { AlertDialog }
import widgets/menus { Menu, MenuItem }
import widgets/toasts
import ./desk
import ./downloads { hand_over, json_name }
import ./music/sample { blank, sample }
import ./music/show { Show, read_show }
import ./selection

// What replaces the show. The next number is made from the show as it is by then.
type Next = next_number | blank | sample | file(Show)

// This waits while the copyist is asked about the show that it would replace.
var asking: Next? = none

// The show in the file that this tab last saved or opened, as JSON.
const filed_key = "filed"
var filed = Storage.get(:tab, filed_key)

pub view FileButtons() {
  <Menu class="ghost">
    view label() { <Icon name={icons.file_plus}/> "New" }
    <MenuItem on.click={start(:next_number)}>"Number with these players and rules"</MenuItem>
    <MenuItem on.click={start(:blank)}>"Blank show"</MenuItem>
    <MenuItem on.click={start(:sample)}>"Sample show"</MenuItem>
  </Menu>
  <FileButton
    class="ghost"
    accept=".json"
    multiple={false}
    on.files={for file in value { open_file(file) }}
  >
    <Icon name={icons.folder_open}/> "Open"
  </FileButton>
  <button class="ghost" data-tip="Download the chart and its rules" on.click={download()}>
    <Icon name={icons.download}/> "Save"
  </button>
  if @asking is some(next) { <Question next={next}/> }
}

view Question(next: Next) {
  <AlertDialog aria-label="Replace the show" on.close={@asking = none}>
    <div class="stack">
      <h2>"Save “{show_name()}” first?"</h2>
      <p>"It's about to be replaced, and this browser only keeps one show."</p>
      <div class="row">
        <button class="primary" on.click={go_on(next, saves_first: true)}>"Save and go on"</button>
        <button on.click={go_on(next)}>"Go on without saving"</button>
        <button on.click={@asking = none}>"Cancel"</button>
      </div>
    </div>
  </AlertDialog>
}

fn start(next: Next) {
  if desk.catch_up() { return }
  can_be_had_again = desk.show == sample or desk.show == blank or is_filed()
  if can_be_had_again { go_on(next) } else { @asking = next }
}

// The file is read again, since an older page may have written the same show in fewer words.
fn is_filed() -> Bool { @filed is some(text) and read_show(text) == desk.show }

fn go_on(next: Next, saves_first: Bool = false) {
  @asking = none
  if desk.catch_up() { return }
  if saves_first { download() }
  replacement = match next {
    :next_number => desk.show.next_number(blank.score.bars.size)
    :blank => blank
    :sample => sample
    :file(show) => show
  }

  desk.change_with_notice("The show that was open has been replaced.", show => show = replacement)
  if next is :file(show) { remember_file(json.encode(show)) }
  selection.visit(0, 0)
}

action open_file(file: File) {
  queue if running

  text = await Files.read_text(file)
  if text is some(saved) and read_show(saved) is some(show) {
    start(:file(show))
  } else {
    toasts.show("{Files.name(file)} isn't a show that Cue Desk can read.", kind: :error)
  }
}

fn download() {
  text = json.encode(desk.show)
  hand_over(text, json_name(show_name()))
  remember_file(text)
}

fn remember_file(text: Str) {
  @filed = text

  // If this can't be kept, the worst that follows is a needless question after a reload.
  _ = Storage.set(:tab, filed_key, text)
}

fn show_name() -> Text {
  if desk.show.title.is_blank() { "Untitled" } else { desk.show.title.trim() }
}
