// The controls that edit what's selected in the chart.
import icons { Icon }
import widgets/menus
import ../desk
import ../music/level { Level }
import ../music/rule { BarCount }
import ../music/score { max_bars }
import ../selection
import ../words/bars { bar_count, bar_span, cut_words }
import ./landmark_fields { LandmarkFields }

pub view ChartTools() {
  <div class="tools">
    <SelectedBars/>
    <div class="segmented" role="group" aria-label="Dynamic">
      for level in Level.all {
        <button
          class="small"
          class.dynamic={level != :rest}
          aria-pressed={selection.is_all(level)}
          data-tip="Set the selected bars to {level.name}"
          data-tip-keys="{level.loudness()}"
          on.click={selection.fill(level)}
        >
          {level.name}
        </button>
      }
    </div>
    <LandmarkFields/>
  </div>
}

view SelectedBars() {
  block = selection.block

  <div class="group" on.focusin={landmark_fields.renew()}>
    <strong class="selected-players">
      if block.top == block.bottom {
        {desk.score.players[block.top].label()}
      } else {
        "{block.bottom - block.top + 1} players"
      }
    </strong>
    "bars"
    <input
      class="short"
      inputmode="numeric"
      aria-label="From bar"
      value={block.left + 1}
      on.change={take_bars(bar_numbered(value), max(bar_numbered(value), block.right))}
    />
    "to"
    <input
      class="short"
      inputmode="numeric"
      aria-label="To bar"
      value={block.right + 1}
      on.change={take_bars(min(block.left, bar_numbered(value)), bar_numbered(value))}
    />
  </div>
}

fn take_bars(first: Int, final: Int) {
  selection.select_bars(first, final)
  landmark_fields.keep()
}

// A number that's outside the score stands for the nearest bar.
fn bar_numbered(number: Int) -> Int { number.clamp(1, desk.score.bars.size) - 1 }

pub view BarsPopover() {
  var count: BarCount? = 4
  live room = max_bars - desk.score.bars.size
  live fits = @count is some(count) and count <= @room

  fn insert(at: Int) {
    added = @count else return
    desk.change(show => show.insert_bars(at, added))
    selection.select_bars(at, at + added - 1)
    menus.close_popover()
  }

  fn cut(from: Int, to: Int) {
    desk.change_with_notice(cut_words(desk.score, from, to), show => show.remove_bars(from, to))
    selection.select_bars(from, from)
    menus.close_popover()
  }

  (left, right) = (selection.block.left, selection.block.right + 1)

  <menus.Popover class="ghost small" popup_label="Add or cut bars">
    view label() { <Icon name={icons.scissors}/> "Add or cut bars" }
    <div class="stack">
      <label>
        "Silent bars to add"
        <input inputmode="numeric" value={edit @count}/>
      </label>
      if not @fits {
        <small role="alert">"There's room for {bar_count(@room)} more."</small>
      }
      <div class="row">
        <button class="small" disabled={not @fits} on.click={insert(left)}>
          "Before bar {left + 1}"
        </button>
        <button class="small" disabled={not @fits} on.click={insert(desk.score.bars.size)}>
          "At the end"
        </button>
      </div>
      <hr/>
      <button
        class="small"
        disabled={right - left == desk.score.bars.size}
        on.click={cut(left, right)}
      >
        "Cut {bar_span(left, right)} from every part"
      </button>
    </div>
  </menus.Popover>
}
