import icons { Icon }
import widgets/dialog { Dialog }
import widgets/shortcuts { KeyCaps }

pub view HelpButton() {
  var is_open = false

  <button class="ghost icon" aria-label="Help" data-tip="Help" on.click={@is_open = true}>
    <Icon name={icons.circle_question_mark}/>
  </button>
  if @is_open { <Help on.close={@is_open = false}/> }
}

view Help(on.close) {
  <Dialog aria-label="How Cue Desk works" on.close={on.close()}>
    <div class="stack">
      <h2>"How Cue Desk works"</h2>
      <p>
        "After a long rest, a player needs a cue: a few small notes of what someone else plays just "
        "before the entrance. Your rules say when one is needed and who makes a good source."
      </p>
      <p>
        "In the chart, stronger color is louder. A dashed blue tag is a cue, and names its source. "
        "A red ! marks an entrance for which no source qualifies. Click either one to see why, or "
        "to choose a source yourself."
      </p>
      <p>
        "A signpost is a short cue part of the way through a long rest. A rule can add them, and "
        "you can place one at any counted bar. A flag marks a count that's still over its limit."
      </p>
      <p>
        "The chart holds no pitches, so a part's slashes and small notes only show where the music "
        "goes. Your work stays in this browser, and Save keeps a copy in a file."
      </p>
      <Keys/>
      <button class="primary" on.click={on.close()}>"Close"</button>
    </div>
  </Dialog>
}

view Keys() {
  <dl>
    <dt>"Select bars"</dt>
    <dd>"Drag, or Shift and the arrows"</dd>
    <dt>"Rest, or pp to ff"</dt>
    <dd>
      <KeyCaps keys="0"/>" or "<KeyCaps keys="1"/>" to "<KeyCaps keys="6"/>", except in Cue rules"
    </dd>
    <dt>"Copy and paste, also with a spreadsheet"</dt>
    <dd><KeyCaps keys="mod+c"/>" and "<KeyCaps keys="mod+v"/></dd>
    <dt>"Undo and redo"</dt>
    <dd><KeyCaps keys="mod+z"/>" and "<KeyCaps keys="mod+shift+z"/></dd>
  </dl>
}
