// The controls that edit what's selected in the chart.
import icons { Icon }
import widgets/menus
import ../desk
import ../music/level { Level }
import ../music/rule { BarCount }
import ../music/score { max_bars }
import ../selection
import ../words/bars { bar_count, bar_span, cut_words }

// Each bar gets new fields for its mark and tempo, or the browser's own Undo could bring in another
// bar's words. But the click that takes a bar number may be on one of those fields, which then has
// to stay. So they're replaced on the way into a number's field, and not when it's taken.
var numbers_begun = 0
var typed_bar: Int? = none

live landmarks_key = if @typed_bar == selection.block.left {
  "number {@numbers_begun}"
} else {
  "bar {selection.block.left}"
}

fn begin_bar_number() {
  @numbers_begun += 1
  @typed_bar = selection.block.left
}

fn take_bars(first: Int, final: Int) {
  selection.select_bars(first, final)
  @typed_bar = selection.block.left
}

pub view ChartTools() {
  <div class="tools">
    <SelectedBars/>
    <div class="segmented" role="group" aria-label="Dynamic">
      for level in Level.all {
        <button
          class="small"
          class.dynamic={level != :rest}
          aria-pressed={selection.is_all(level)}
          data-tip="Set the selected bars to {level.name}"
          data-tip-keys="{level.loudness()}"
          on.click={selection.fill(level)}
        >
          {level.name}
        </button>
      }
    </div>
    <Landmarks bar={selection.block.left} key={@landmarks_key}/>
  </div>
}

view SelectedBars() {
  block = selection.block

  <div class="group" on.focusin={begin_bar_number()}>
    <strong class="selected-players">
      if block.top == block.bottom {
        {desk.score.players[block.top].label()}
      } else {
        "{block.bottom - block.top + 1} players"
      }
    </strong>
    "bars"
    <input
      class="short"
      inputmode="numeric"
      aria-label="From bar"
      value={block.left + 1}
      on.change={take_bars(bar_numbered(value), max(bar_numbered(value), block.right))}
    />
    "to"
    <input
      class="short"
      inputmode="numeric"
      aria-label="To bar"
      value={block.right + 1}
      on.change={take_bars(min(block.left, bar_numbered(value)), bar_numbered(value))}
    />
  </div>
}

// A number that's outside the score stands for the nearest bar.
fn bar_numbered(number: Int) -> Int { number.clamp(1, desk.score.bars.size) - 1 }

view Landmarks(bar: Int) {
  <div class="group">
    // Any bar's number takes the same room, or a click could wrap the tools and move the chart.
    <span class="at-bar">
      "At bar " <span style.width="{"{desk.score.bars.size}".size}ch">"{bar + 1}"</span>
    </span>
    <input
      class="mark-field"
      aria-label="Rehearsal mark"
      placeholder="Mark"
      value={desk.score.bars[bar].mark}
      on.input={desk.change(show => show.score.set_mark(bar, value), field: "mark {bar}")}
    />
    <input
      class="tempo-field"
      aria-label="Tempo change"
      placeholder="Tempo change"
      value={desk.score.bars[bar].tempo}
      on.input={desk.change(show => show.score.set_tempo(bar, value), field: "tempo {bar}")}
    />
  </div>
}

pub view BarsPopover() {
  var count: BarCount? = 4
  live room = max_bars - desk.score.bars.size
  live fits = @count is some(count) and count <= @room

  fn insert(at: Int) {
    added = @count else return
    desk.change(show => show.insert_bars(at, added))
    selection.select_bars(at, at + added - 1)
    menus.close_popover()
  }

  fn cut(from: Int, to: Int) {
    desk.change_with_notice(cut_words(desk.score, from, to), show => show.remove_bars(from, to))
    selection.select_bars(from, from)
    menus.close_popover()
  }

  (left, right) = (selection.block.left, selection.block.right + 1)

  <menus.Popover class="ghost small" popup_label="Add or cut bars">
    view label() { <Icon name={icons.scissors}/> "Add or cut bars" }
    <div class="stack">
      <label>
        "Silent bars to add"
        <input inputmode="numeric" value={edit @count}/>
      </label>
      if not @fits {
        <small role="alert">"There's room for {bar_count(@room)} more."</small>
      }
      <div class="row">
        <button class="small" disabled={not @fits} on.click={insert(left)}>
          "Before bar {left + 1}"
        </button>
        <button class="small" disabled={not @fits} on.click={insert(desk.score.bars.size)}>
          "At the end"
        </button>
      </div>
      <hr/>
      <button
        class="small"
        disabled={right - left == desk.score.bars.size}
        on.click={cut(left, right)}
      >
        "Cut {bar_span(left, right)} from every part"
      </button>
    </div>
  </menus.Popover>
}
