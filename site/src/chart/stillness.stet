// Keeps the chart still while it's being pointed at, since any move puts other bars under the
// pointer. Three things could move it:
//
// - Selecting shows another part, and so changes the page's height. If the page then ended above
//   the foot of the window, the browser would scroll it. `HeldStill` has a strut to stop that.
// - A press on the grid first takes any number that's being typed in a field. That can change the
//   page's height too, and a bar number asks to scroll the chart sideways.
// - A scroll bar could come or go. stillness.css keeps room for it.
//
// Labels in and above the chart must also keep their size, whatever is selected. This file finds
// the chart by the ids "chart" and "grid", which are in chart.stet.
import page

// How far down the window the chart was when it was last pointed at.
var held_at: F64? = none

// The strut reaches from the top of the chart to where the foot of the window was.
pub view HeldStill(children: view()) {
  <div class="anchored">
    children()
    if @held_at is some(top) { <div class="strut" style.--top="{top}px"></div> }
  </div>
}

// Call this before the pointer selects anything.
pub fn hold_still() { @held_at = page.rect("#chart")?.y }

// app.stet calls this whenever any field changes, which is before the grid hears of the press. A
// listener on the window won't do: with one, a number is lost when the layout changes.
pub fn hold_still_if_pressed() {
  if is_grid_pressed() { hold_still() }
}

pub fn scroll_unless_pressed(left: Int) {
  if not is_grid_pressed() { Window.scroll("chart", left, 0) }
}

// The browser knows this before any handler has heard the press.
fn is_grid_pressed() -> Bool { not Window.find("#grid:active", "id").is_empty() }
