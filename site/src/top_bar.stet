import icons { Icon }
import ./desk
import ./files { FileButtons }
import ./help { HelpButton }
import ./parts/printout { PrintMenu }

pub view TopBar() {
  <header class="dark">
    <h1><Icon name={icons.music_4}/>"Cue Desk"</h1>
    <input
      aria-label="Title"
      placeholder="Title of the show or number"
      value={desk.show.title}
      on.input={desk.change(show => show.title = value, field: "title")}
    />
    <div class="buttons">
      <button
        class="ghost icon"
        aria-label="Undo"
        data-tip="Undo"
        disabled={not desk.can_undo}
        on.click={desk.undo()}
      >
        <Icon name={icons.undo_2}/>
      </button>
      <button
        class="ghost icon"
        aria-label="Redo"
        data-tip="Redo"
        disabled={not desk.can_redo}
        on.click={desk.redo()}
      >
        <Icon name={icons.redo_2}/>
      </button>
      <FileButtons/>
      <PrintMenu/>
      <HelpButton/>
    </div>
  </header>
}
