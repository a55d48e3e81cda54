import json
import test_tabs { css, open_tab, role }
import ./helpers { enter, open_show, read_all }
import ./music/sample { blank }

with test_tabs

test "a burst of typing is one step of Undo" {
  tab = open_tab("/")
  tab.click("ff")
  for typed in ["F", "Fi", "Fin"] { tab.type("Title", typed) }
  tab.click("Undo")
  expect tab.value("Title") == sample.title and tab.is_visible("Oboe, bar 45: ff")
  tab.press("ctrl+z")
  expect tab.is_visible("Oboe, bar 45: mp") and tab.is_disabled("Undo")
  tab.click("Redo")
  tab.reload()
  expect tab.is_visible("Oboe, bar 45: ff")
}

test "Undo goes back 100 steps, and no further" {
  set_time_limit(5m)
  tab = open_tab("/")
  for press in 0..101 {
    tab.press(if press % 2 == 0 { "5" } else { "6" })
  }

  for _ in 0..99 { tab.click("Undo") }
  expect tab.is_visible("Oboe, bar 45: ff")
  tab.click("Undo")
  expect tab.is_visible("Oboe, bar 45: f") and tab.is_disabled("Undo")
}

test "the selection stays in the score when its bars are undone" {
  tab = open_tab("/")
  tab.click("Add or cut bars")
  tab.click("At the end")
  expect tab.value("From bar") == "57"
  tab.click("Undo")
  expect tab.value("From bar") == "56" and read_all(tab, ".tally strong") == ["56 bars"]
}

test "two tabs share the show, and neither can undo the other's work" {
  (first, second) = (open_tab("/"), open_tab("/"))
  first.click("ff")
  second.type("Title", "Finale")
  expect first.value("Title") == "Finale" and first.is_disabled("Undo")
  expect second.is_visible("Oboe, bar 45: ff")
}

test "a damaged save is reported" {
  tab = open_tab("/")
  tab.store(:unsent, "show", "[")
  tab.reload()
  expect tab.has_text(role(:alert), "can't be read")
}

test "the browser asks before work that couldn't be saved is left" {
  tab = open_tab("/")
  tab.set_storage_full(true)
  tab.click("ff")
  tab.click("Dismiss")
  tab.reload()
  expect tab.browser_messages() == ["Leave site?"]
}

test "edits that couldn't be saved build on each other, and are saved once there's room" {
  tab = open_tab("/")
  earlier: Text? = each(none, json.encode(sample), "[")
  tab.store(:unsent, "show", earlier)
  tab.set_storage_full(true)
  enter(tab, "Title", "Finale")
  tab.click("ff")
  tab.set_storage_full(false)
  tab.click("Use New tempo")
  tab.reload()
  expect tab.value("Title") == "Finale" and tab.is_visible("Oboe, bar 45: ff")
  expect not tab.is_checked("Use New tempo") and tab.browser_messages().is_empty()
}

type Act = retitle | undo | redo

test "a reload keeps the work, or else the browser asks first" {
  set_time_limit(2m)
  tab = open_show(blank)
  enter(tab, "Title", "Act One")
  var has_failed = false
  for at in 0..2 {
    is_full = each(false, true)
    tab.set_storage_full(is_full)
    before = tab.value("Title")
    match each(Act.all) {
      :retitle => enter(tab, "Title", "{at}")
      :undo => tab.press_in(css("#grid"), "ctrl+z")
      :redo => tab.press_in(css("#grid"), "ctrl+shift+z")
    }

    if tab.value("Title") != before { has_failed = is_full }
  }

  title = tab.value("Title")
  tab.reload()
  was_asked = tab.browser_messages() == ["Leave site?"]
  expect was_asked or tab.value("Title") == title
  expect has_failed or not was_asked
}

test "a tab that has missed another's save doesn't erase it" {
  tab = open_tab("/")
  tab.store(:unsent, "show", json.encode(blank), is_heard: false)
  tab.click("ff")
  tab.reload()
  expect tab.value("Title") == blank.title
}

type Attempt = set_level | rename | switch_rule | cut | start_anew | undo | redo

test "whatever is done in a tab that's behind, it catches up and saves nothing" {
  tab = open_tab("/")
  for level in ["ff", "pp", "Undo"] { tab.click(level) }
  newer = json.encode(blank)
  tab.store(:unsent, "show", newer, is_heard: false)
  match each(Attempt.all) {
    :set_level => tab.click("p")
    :rename => tab.press_in("Title", "x")
    :switch_rule => tab.click("Use New tempo")
    :cut => for label in ["Add or cut bars", "Cut bar 45 from every part"] { tab.click(label) }
    :start_anew => for label in ["New", "Sample show"] { tab.click(label) }
    :undo => tab.click("Undo")
    :redo => tab.click("Redo")
  }

  expect tab.stored(:unsent, "show") == newer and tab.value("Title") == blank.title
  expect tab.is_disabled("Undo") and tab.is_disabled("Redo")
  expect read_all(tab, ".toast").size == 1 and tab.has_text(css(".toast"), "Another tab")
  tab.click("ff")
  expect tab.stored(:unsent, "show") != newer and tab.is_enabled("Undo")
}
