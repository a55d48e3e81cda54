// The fields for the rehearsal mark and the tempo of the first bar that's selected.
//
// Each bar gets new fields, or the browser's own Undo could bring in another bar's words. But the
// click that takes a bar number may be on one of these fields, which then has to stay. So
// tools.stet calls `renew` on the way into a number's field, and `keep` once that number has been
// taken.
import ../desk
import ../selection

var renewals = 0

// The bar that the fields were last renewed or kept for.
var kept_for: Int? = none

// The fields are replaced whenever this changes. It doesn't while `kept_for` follows the selection.
live fields_key = if @kept_for == selection.block.left {
  "renewal {@renewals}"
} else {
  "bar {selection.block.left}"
}

// Replaces the fields now, while the focus is elsewhere.
pub fn renew() {
  @renewals += 1
  keep()
}

// Keeps the fields that `renew` made, for the bar that has just been selected.
pub fn keep() { @kept_for = selection.block.left }

pub view LandmarkFields() {
  <Fields bar={selection.block.left} key={@fields_key}/>
}

view Fields(bar: Int) {
  <div class="group">
    // Any bar's number takes the same room, or a click could wrap the tools and move the chart.
    <span class="at-bar">
      "At bar " <span style.width="{"{desk.score.bars.size}".size}ch">"{bar + 1}"</span>
    </span>
    <input
      class="mark-field"
      aria-label="Rehearsal mark"
      placeholder="Mark"
      value={desk.score.bars[bar].mark}
      on.input={desk.change(show => show.score.set_mark(bar, value), field: "mark {bar}")}
    />
    <input
      class="tempo-field"
      aria-label="Tempo change"
      placeholder="Tempo change"
      value={desk.score.bars[bar].tempo}
      on.input={desk.change(show => show.score.set_tempo(bar, value), field: "tempo {bar}")}
    />
  </div>
}
