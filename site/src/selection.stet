// What's selected in the chart. The part and the entrance that are on show follow from it.
import extra/data_table/cells { Block, Cell, Move }
import ./chart/stillness { scroll_unless_pressed }
import ./desk
import ./music/level { Level }

// The page opens on the sample's longest rest, which ends at the oboe's bar 45.
const opening = Cell { line: 3, column: 44 }

// This is a bar's width in pixels, in a chart that's too long to show all at once.
pub const narrowest_bar = 14
const bars_of_lead_in = 10

var anchor = opening
var reached = opening

live last = Cell { line: desk.score.players.size - 1, column: desk.score.bars.size - 1 }

// The score can shrink under the selection, as when a change is undone.
pub live cursor = within(@reached, @last)
pub live block = Block.between(within(@anchor, @last), @cursor)

pub live part = desk.parts[@cursor.line]

// This is the entrance that ends the cursor's rest, or else the one that began its phrase.
pub live decision = @part.decisions.get(
  @part.decisions.find_last_where(it => it.entrance.rest_from <= @cursor.column) else 0
)

pub live signpost = @part.signposts().first_where(it => it.cue.covers(@cursor.column))

fn within(cell: Cell, corner: Cell) -> Cell {
  Cell { line: min(cell.line, corner.line), column: min(cell.column, corner.column) }
}

pub fn go_to(row: Int, bar: Int, extend: Bool = false) {
  @reached = Cell { line: row.clamp(0, @last.line), column: bar.clamp(0, @last.column) }
  if not extend { @anchor = @reached }
}

// Goes to a bar that may be out of sight, and scrolls the chart to it without moving the page.
pub fn visit(row: Int, bar: Int, extend: Bool = false) {
  go_to(row, bar, extend: extend)
  scroll_chart()
}

pub fn scroll_chart() {
  scroll_unless_pressed(max(@cursor.column - bars_of_lead_in, 0) * narrowest_bar)
}

pub fn step(move: Move, extend: Bool) {
  next = @cursor.after(move, @last, 8)
  go_to(next.line, next.column, extend: extend)
  Window.scroll_into_view("cursor")
}

// Selects these bars, both included, in the rows that are already selected.
pub fn select_bars(first: Int, final: Int) {
  (from_row, to_row) = (@anchor.line, @reached.line)
  go_to(from_row, first)
  visit(to_row, final, extend: true)
}

pub fn is_all(level: Level) -> Bool {
  desk.score.players[@block.top..@block.bottom + 1].all(
    player => player.levels[@block.left..@block.right + 1].all(it => it == level)
  )
}

pub fn fill(level: Level) {
  Block { top, bottom, left, right } = @block
  desk.change(show => {
    for row in top..=bottom {
      for bar in left..=right { show.score.set_level(row, bar, level) }
    }
  })
}
