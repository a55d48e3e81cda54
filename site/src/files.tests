import test_tabs { BrowserTab, css, open_tab }
import ./helpers { add_bars, choose_file, enter, kept, open_show, read_all, rename, select }
import ./music/decision { Choice }
import ./music/pins { Pin }
import ./music/sample_names { mara }

with test_tabs

test "a saved file brings back the chart, the rules and the choices by hand" {
  tab = open_tab("/")
  tab.click("Use Cello as the source")
  tab.click("Use New tempo")
  tab.click("Save")
  tab.click("New")
  tab.click("Blank show")
  expect read_all(tab, ".names button") == ["Singer", "Flute", "Piano"]
  choose_file(tab, tab.downloads()[0].text())
  tab.click("Oboe part")
  expect read_all(tab, ".verdict") == ["Cued from Cello in bars 43–44, by your choice."]
  expect not tab.is_checked("Use New tempo")
}

test "a damaged file changes nothing" {
  tab = open_tab("/")
  (good, bad) =
    each((`"title"`, `"name"`), (`"ff",`, ""), (`"id":12`, `"id":1`), (`"length":4`, `"length":0`))
  choose_file(tab, json.encode(sample).replace(good, bad))
  expect tab.is_visible("show.json isn't a show that Cue Desk can read.")
  expect tab.is_disabled("Undo")
}

test "a new number keeps the players and the rules, and can be undone" {
  tab = open_tab("/")
  tab.click("Use New tempo")
  tab.click("New")
  tab.click("Number with these players and rules")
  tab.click("Go on without saving")
  expect read_all(tab, ".names button").size == 12 and not tab.is_checked("Use New tempo")
  expect read_all(tab, ".count") == ["32"]
  tab.click("Undo that")
  expect read_all(tab, ".tally strong") == ["56 bars"]
}

test "a file with a choice far outside its score opens, and takes more bars" {
  tab = open_tab("/")
  stray = Pin { player: 1, bar: Int.max_value(), choice: Choice.no_cue }
  choose_file(tab, json.encode(Show { ..blank, entrance_pins: [stray] }))
  tab.click("Add or cut bars")
  tab.click("At the end")
  expect read_all(tab, ".count") == ["36"]
}

const act_two = Show { ..sample, title: "Act Two" }
const finale = Show { ..blank, title: "Finale" }

fn start_blank(tab: BrowserTab) {
  tab.click("New")
  tab.click("Blank show")
}

fn question(tab: BrowserTab) -> List<Text> { read_all(tab, "dialog h2") }

test "the sample and the blank show are replaced with no question" {
  tab = open_tab("/")
  start_blank(tab)
  expect question(tab).is_empty() and kept(tab) == blank
  choose_file(tab, json.encode(finale))
  expect question(tab).is_empty() and kept(tab) == finale
}

test "any other show is asked about by name, and a cancel leaves it as it was" {
  tab = open_tab("/")
  enter(tab, "Title", "Act Two")
  match each("Number with these players and rules", "Blank show", "Sample show", "Open") {
    "Open" => choose_file(tab, json.encode(finale))
    item => for label in ["New", item] { tab.click(label) }
  }

  expect question(tab) == ["Save “Act Two” first?"]
  if each(true, false) { tab.click("Cancel") } else { tab.press("escape") }
  expect question(tab).is_empty() and tab.downloads().is_empty()
  tab.reload()
  expect tab.value("Title") == "Act Two" and kept(tab) == act_two
}

test "saving and going on downloads the old show, and leaves the new one on the page" {
  tab = open_show(act_two)
  start_blank(tab)
  tab.click("Save and go on")
  expect tab.downloads().map(file => file.name) == ["Act Two.json"]
  expect question(tab).is_empty() and kept(tab) == blank
  choose_file(tab, tab.downloads()[0].text())
  expect kept(tab) == act_two
}

test "going on without saving downloads nothing, and Undo brings the show back" {
  tab = open_show(act_two)
  choose_file(tab, json.encode(finale))
  tab.click("Cancel")
  choose_file(tab, json.encode(finale))
  tab.click("Go on without saving")
  expect kept(tab) == finale and tab.downloads().is_empty()
  tab.click("Undo")
  expect kept(tab) == act_two
  start_blank(tab)
  expect question(tab) == ["Save “Act Two” first?"]
}

test "the file that was last saved or opened isn't asked about, until it's changed" {
  tab = open_tab("/")
  if each(true, false) {
    enter(tab, "Title", "Act Two")
    tab.click("Save")
  } else {
    choose_file(tab, " {json.encode(act_two)}\n")
  }

  if each(false, true) { tab.reload() }
  is_changed = each(false, true)
  if is_changed { tab.click("ff") }
  choose_file(tab, json.encode(finale))
  expect question(tab).size == if is_changed { 1 } else { 0 }
  expect (kept(tab) == finale) == not is_changed
}

test "a file that this tab saved before there were signposts isn't asked about" {
  tab = open_show(act_two)
  older = json.encode(act_two).replace(`,"signposts":[]`, "")
  expect not older.contains("signposts")
  tab.store(:tab, "filed", older)
  tab.reload()
  start_blank(tab)
  expect question(tab).is_empty() and kept(tab) == blank
}

test "a file counts as saved even if the browser can keep nothing" {
  tab = open_show(act_two)
  tab.set_storage_full(true)
  tab.click("Save")
  start_blank(tab)
  expect question(tab).is_empty() and tab.value("Title") == blank.title
}

test "an earlier file, another tab's file and a canceled one don't count" {
  tab = open_show(act_two)
  match each("earlier", "another tab's", "canceled") {
    "earlier" => {
      tab.click("Save")
      for label in ["ff", "Save", "Undo"] { tab.click(label) }
    }
    "another tab's" => open_tab("/").click("Save")
    else => {
      choose_file(tab, json.encode(act_two))
      tab.click("Cancel")
    }
  }

  start_blank(tab)
  expect question(tab) == ["Save “Act Two” first?"]
}

test "a file that can't be read is refused with no question" {
  tab = open_show(act_two)
  choose_file(tab, "[")
  expect tab.is_visible("show.json isn't a show that Cue Desk can read.")
  expect question(tab).is_empty() and kept(tab) == act_two
}

test "what another tab does during the question is named, saved and carried over" {
  (first, second) = (open_show(act_two), open_tab("/"))
  first.click("New")
  first.click("Number with these players and rules")
  enter(second, "Title", " ")
  second.click("Use New tempo")
  newer = kept(second)
  expect question(first) == ["Save “Untitled” first?"]
  first.click("Save and go on")
  expect read_show(first.downloads()[0].text()) == newer
  expect second.value("Title") == "New number" and not second.is_checked("Use New tempo")
}

test "no answer replaces a show that the tab hadn't heard of" {
  tab = open_show(act_two)
  start_blank(tab)
  tab.store(:unsent, "show", json.encode(finale), is_heard: false)
  tab.click(each("Save and go on", "Go on without saving"))
  expect kept(tab) == finale and tab.has_text(css(".toast"), "Another tab")
  expect question(tab).is_empty() and tab.downloads().is_empty()
}

test "a file's name has as many whole characters of the title as fit in 200 bytes" {
  (letter, count, fitting) = each(
    ("a", 50, 50),
    ("a", 200, 200),
    ("a", 201, 200),
    ("ж", 130, 100),
    ("灯", 90, 66),
    ("🎻", 50, 50),
    ("🎻", 70, 50),
  )
  show = Show { ..sample, title: " {letter.repeat(count)} " }
  tab = open_show(show)
  tab.click("Save")
  expect tab.downloads().map(file => file.name) == ["{letter.repeat(fitting)}.json"]
  expect read_show(tab.downloads()[0].text()) == show
}

test "a player, a rule and a show that have no name are each given one" {
  tab = open_tab("/")
  rename(tab, mara, "")
  tab.click("Edit clauses of Long rests")
  for field in ["Rule name", "Title"] { tab.type(field, "") }
  expect read_all(tab, ".verdict") == ["Cued from Unnamed in bars 41–44, by “Unnamed rule”."]
  tab.click("Save")
  expect tab.downloads().map(file => file.name) == ["Untitled.json"]
}

// The oboe gets a cue and a signpost by hand, and then 4 more bars before them both.
fn save_choices_by_hand() -> BrowserTab {
  tab = open_tab("/")
  tab.click("Use Piano as the source")
  select(tab, "Oboe", 21, 21)
  tab.click("Place a signpost at bar 21")
  tab.click("Use Horn for the signpost")
  add_bars(tab, 4, before: 10)
  tab.click("Save")
  tab
}

test "choices and signposts by hand are saved in the form that old files have" {
  expect save_choices_by_hand()
    .downloads()[0]
    .text()
    .ends_with(
      `"pins":[{"player":4,"bar":48,"choice":{"source":[10,4]}}],`
        + `"signposts":[{"player":4,"bar":24,"choice":{"source":6,"length":2}}]}`
    )
}

test "a new number has none of the last one's marks, tempos, choices or signposts" {
  tab = save_choices_by_hand()
  tab.click("New")
  tab.click("Number with these players and rules")
  expect tab.value("Title") == "New number"
  expect read_all(tab, ".mark, .tempo, .unused").is_empty()
  expect tab.stored(:unsent, "show") is some(text) and text.ends_with(`"pins":[],"signposts":[]}`)
  expect read_all(tab, ".tally") == ["0 played + 32 counted + 0 cued = 32 bars"]
}
