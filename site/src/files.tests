import test_tabs { BrowserTab, css, open_tab }
import ./helpers { read_all }

with test_tabs

fn choose_file(tab: BrowserTab, text: Str) {
  tab.add_file("show.json", "application/json", text.bytes)
  tab.type(css("input[type=file]"), "show.json")
}

test "a saved file brings back the chart, the rules and the choices by hand" {
  tab = open_tab("/")
  tab.click("Use Cello as the source")
  tab.click("Use New tempo")
  tab.click("Save")
  tab.click("New")
  tab.click("Blank show")
  expect read_all(tab, ".names button") == ["Singer", "Flute", "Piano"]
  choose_file(tab, tab.downloads()[0].text())
  tab.click("Oboe part")
  expect read_all(tab, ".verdict") == ["Cued from Cello in bars 43–44, by your choice."]
  expect not tab.is_checked("Use New tempo")
}

test "a damaged file changes nothing" {
  tab = open_tab("/")
  (good, bad) =
    each((`"title"`, `"name"`), (`"ff",`, ""), (`"id":12`, `"id":1`), (`"length":4`, `"length":0`))
  choose_file(tab, json.encode(sample).replace(good, bad))
  expect tab.is_visible("show.json isn't a show that Cue Desk can read.")
  expect tab.is_disabled("Undo")
}

test "a new number keeps the players and the rules, and can be undone" {
  tab = open_tab("/")
  tab.click("Use New tempo")
  tab.click("New")
  tab.click("Number with these players and rules")
  expect read_all(tab, ".names button").size == 12 and not tab.is_checked("Use New tempo")
  expect read_all(tab, ".count") == ["32"]
  tab.click("Undo that")
  expect read_all(tab, ".tally strong") == ["56 bars"]
}

test "a file with a choice far outside its score opens, and takes more bars" {
  tab = open_tab("/")
  stray = show.Pin { player: 1, bar: Int.max_value(), choice: :no_cue }
  choose_file(tab, json.encode(Show { ..blank, pins: [stray] }))
  tab.click("Add or cut bars")
  tab.click("At the end")
  expect read_all(tab, ".count") == ["36"]
}
