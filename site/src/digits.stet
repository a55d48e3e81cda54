// Follows clicks and Tab, to know whether digits are meant for the chart. After a click or a Tab to
// Cue rules or a text field they aren't, even if that's then removed, so the focus doesn't tell.
import browser

// These selectors depend on other files' markup, and digits.tests tries each of them.
//
// rules/rule_list.stet gives Cue rules this id. In a wide window, app.stet puts it directly in a
// pane of extra/panes, which has the space under the last rule.
const cue_rules = "#rules, .pane:has(> #rules)"

// The page's own fields for words and numbers have no `type`. One that's given any won't count.
const text_field = "input:not([type])"

const takers_of_digits: Text = "{cue_rules}, {text_field}"

// Several views have this, to catch the focus when a control inside them is removed.
const out_of_tabs_reach = `:scope[tabindex="-1"]`

pub var are_taken = false
var does_press_take_digits = false

fn is_in(event: Event, selector: Str) -> Bool {
  event.target?.as<browser.Element>()?.closest(selector) is not none
}

// These listen ahead of the controls, since a rule's drag handle keeps its presses to itself.
task follow_clicks_and_tabs {
  // A press only counts once it ends. A finger may just be scrolling, and a menu that the press
  // closes moves the focus meanwhile.
  window.on_pointerdown(
    event => @does_press_take_digits = is_in(event, takers_of_digits),
    capture: true,
  )
  window.on_pointerup(_ => @are_taken = @does_press_take_digits, capture: true)
  window.on_focusin(follow_focus, capture: true)
  await until false
}

fn follow_focus(event: FocusEvent) {
  // What Tab can't reach only has the focus because something else has lost it.
  if is_in(event, out_of_tabs_reach) { return }
  @are_taken = is_in(event, takers_of_digits)
}
