// The chart of who plays each bar, in which the pointer and the keys select as in a spreadsheet.
import extra/data_table/cells
import ../desk
import ../selection
import ./lane { Lane, Ruler, Span }
import ./stillness { HeldStill, hold_still }

const ruler_lanes = 2

// A mouse that has moved no more pixels than this since it was pressed is still clicking.
const shake = 3.0

type Press = released | clicking(x: F64, y: F64) | dragging

pub view Chart() {
  <HeldStill><Rows/></HeldStill>
}

view Rows() {
  <div
    id="chart"
    class="chart"
    on.mount={selection.scroll_chart()}
    style.--narrowest="{selection.narrowest_bar}px"
    style.--bars="{desk.score.bars.size}"
    style.--ruler="{ruler_lanes}"
  >
    <div class="names">
      for row, player in desk.score.players key row {
        <button
          class="plain family-{player.family.name}"
          aria-label="{player.label()} part"
          data-name={player.label()}
          aria-pressed={row == selection.cursor.line}
          on.click={selection.go_to(row, selection.cursor.column)}
        >
          {player.label()}
        </button>
      }
    </div>
    <Grid/>
    <CursorNews/>
  </div>
}

view Grid() {
  var mouse = Press.released
  var is_finger = false

  // allow(a11y): the arrow keys select whatever a click can.
  <div
    id="grid"
    role="application"
    tabindex="0"
    aria-label="Chart"
    on.pointerdown={
      @is_finger = event.touch
      if event.button != 0 or event.touch { return }
      @mouse = :clicking(event.x, event.y)
      point_at(event, event.shift)
    }
    on.pointermove={
      if @mouse is :clicking(x, y) and max((event.x - x).abs(), (event.y - y).abs()) > shake {
        @mouse = :dragging
      }
      if @mouse is :dragging { point_at(event, true) }
    }
    on.pointerup={@mouse = :released}
    on.pointercancel={@mouse = :released}
    on.click={
      // A finger that moves is scrolling, so only a tap selects. Its click comes after any field
      // has been left, so the new selection can't remove one that still holds a typed number.
      if @is_finger { point_at(event, false) }
    }
    on.keydown={press(event)}
  >
    <Ruler score={desk.score}/>
    for part in desk.parts { <Lane score={desk.score} part={part}/> }
    for at in desk.score.landmarks() {
      <Span class="landmark-line" from={at} to={at}/>
    }
    <Highlights/>
  </div>
}

// Tells a screen reader where the cursor is.
view CursorNews() {
  (player, bar) = (desk.score.players[selection.cursor.line], selection.cursor.column)

  <p class="sr-only" role="status">"{player.label()}, bar {bar + 1}: {player.levels[bar].name}"</p>
}

view Highlights() {
  (block, cursor) = (selection.block, selection.cursor)
  heard = if selection.signpost is some(it) {
    some(it.cue)
  } else {
    selection.decision?.outcome.cue()
  }

  if heard is some(cue) {
    <Span class="outline heard" from={cue.from} to={cue.to} style.--row="{cue.source}"/>
  }
  <Span
    class="outline selected"
    from={block.left}
    to={block.right + 1}
    style.--row="{block.top}"
    style.--rows="{block.bottom - block.top + 1}"
  />
  <Span
    id="cursor"
    class="outline"
    from={cursor.column}
    to={cursor.column + 1}
    style.--row="{cursor.line}"
  />
}

fn point_at(event: PointerEvent, extend: Bool) {
  (bars, lanes) = (desk.score.bars.size, ruler_lanes + desk.score.players.size)
  bar = (event.x / event.width * F64(bars)).floor().to_int_clamped(0, bars)
  lane = (event.y / event.height * F64(lanes)).floor().to_int_clamped(0, lanes)

  // The ruler picks a bar, and leaves the same part on show.
  row = if lane < ruler_lanes { selection.cursor.line } else { lane - ruler_lanes }
  hold_still()
  selection.go_to(row, bar, extend: extend)
}

fn press(event: KeyEvent) {
  if event.key is "Delete" | "Backspace" { return selection.fill(:rest) }
  move = cells.move_for(event.key, event.ctrl or event.meta, false) else return
  selection.step(move, event.shift)
  event.prevent_default()
}
