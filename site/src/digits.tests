import test_tabs { BrowserTab, css, open_tab, wait }
import ./helpers { click_bar, kept, set_wide, type_keys }
import ./music/sample { sample }
import ./music/sample_names { oboe }

with test_tabs

fn has_sample_dynamics(tab: BrowserTab) -> Bool {
  (kept(tab) else sample).score.players == sample.score.players
}

test "digits set no dynamic after a clause is added, until the chart is clicked" {
  tab = open_tab("/")
  for label in ["Edit clauses of Long rests", "Add a condition", "The rest is long"] {
    tab.click(label)
  }

  type_keys(tab, "12")
  expect tab.is_visible("Oboe, bar 45: mp") and has_sample_dynamics(tab)
  click_bar(tab, oboe, 46)
  tab.press("5")
  expect tab.is_visible("Oboe, bar 46: f")
}

fn open_editor(is_wide: Bool) -> BrowserTab {
  tab = open_tab("/")
  set_wide(tab, is_wide)
  tab.click("Edit clauses of Long rests")
  tab
}

// Presses a digit, and says whether that set a dynamic. If it did, that's undone.
fn digit_sets_dynamic(tab: BrowserTab) -> Bool {
  tab.press("1")
  if has_sample_dynamics(tab) { return false }
  tab.press("ctrl+z")
  expect has_sample_dynamics(tab)
  true
}

// Each of these is some clicks in Cue rules. They end on a control, on plain words, in an open
// menu, or on something that then goes away.
const clicks_in_rules: List<List<Text>> = [
  [css("#rules h2")],
  [css(".open .sentence")],
  ["Use New tempo"],
  ["Move New tempo"],
  ["start at a mark or tempo up to 3 bars earlier"],
  ["Add a preference"],
  ["Add a requirement", "Is loud enough"],
  ["Remove condition 1"],
  ["Add signposts"],
  ["Raise preference 2"],
  ["Done"],
  ["Edit clauses of New tempo", "Delete"],
]

// And each of these is outside Cue rules, and leaves the chart's dynamics and the selection alone.
const clicks_elsewhere: List<Text> = [
  css("#who-plays h2"), css("h1"), "Oboe part", "Player's part", css(".verdict"), "Save",
]

test "after any click or tap in Cue rules a digit sets no dynamic, and after one elsewhere it does" {
  set_time_limit(5m)
  (is_wide, is_tap) = (each(true, false), each(false, true))
  tab = open_editor(is_wide)
  for i, clicks in clicks_in_rules {
    for target in clicks {
      if is_tap { tab.tap(target) } else { tab.click(target) }
    }

    expect (clicks, digit_sets_dynamic(tab)) == (clicks, false)
    tab.press("escape")
    expect (clicks, digit_sets_dynamic(tab)) == (clicks, false)
    elsewhere = clicks_elsewhere[i % clicks_elsewhere.size]
    if is_tap { tab.tap(elsewhere) } else { tab.click(elsewhere) }
    expect (elsewhere, digit_sets_dynamic(tab)) == (elsewhere, true)
  }
}

test "wherever Tab stops, a digit sets a dynamic just if that's outside Cue rules and no field" {
  set_time_limit(5m)
  tab = open_editor(each(true, false))
  tab.focus("Help")
  var stops_in_rules = 0, stops_elsewhere = 0
  for _ in 0..70 {
    tab.press("tab")
    if tab.count(css("#rules :focus")) > 0 {
      // In a field, the digit would change the rule, and so what Tab comes to next.
      if tab.count(css("#rules :is(input:not([type=checkbox]), select):focus")) > 0 { continue }
      expect not digit_sets_dynamic(tab)
      stops_in_rules += 1
    } else if tab.count(css("button:focus, #grid:focus")) > 0 {
      expect digit_sets_dynamic(tab)
      stops_elsewhere += 1
    }
  }

  expect stops_in_rules >= 15 and stops_elsewhere >= 15
}

test "a digit sets no dynamic when the page takes away what it was meant for" {
  tab = open_editor(true)
  match each("Tempo change", "Rehearsal mark", "Bars of rest", "Done", "Delete") {
    "Delete" => tab.press_in("Delete", "enter")
    target => {
      tab.focus(target)

      // The other layout draws everything afresh.
      set_wide(tab, false)
    }
  }

  expect not digit_sets_dynamic(tab)
}

test "a digit sets a dynamic before any click, and once a dialog's field has been closed" {
  tab = open_tab("/")
  expect digit_sets_dynamic(tab)
  tab.click("Add or cut bars")
  tab.click("Silent bars to add")
  tab.press("escape")
  expect digit_sets_dynamic(tab)
}

test "a click that closes a menu counts, and not the button that the focus goes back to" {
  tab = open_editor(true)
  (menu, words, sets_dynamic) =
    each(("Add a condition", "#who-plays h2", true), ("New", "#rules h2", false))
  tab.click(menu)
  tab.click(css(words))
  wait(1s)
  expect digit_sets_dynamic(tab) == sets_dynamic
}

test "the space under the last rule is part of Cue rules" {
  tab = open_tab("/")
  tab.resize(1280, 1600)
  tab.point_at(css("main"), 100.0, 1500.0)
  tab.pointer_down()
  tab.pointer_up()
  expect not digit_sets_dynamic(tab)
}
