// A number only reaches the show when its field is left, so the page mustn't remove the field
// first. Nor may it remove the next field, since the digits meant for that would set dynamics.
import json
import test_tabs { BrowserTab, css, open_tab }
import ./helpers { kept, open_show, read_all, select, set_wide, type_keys }
import ./music/sample { sample }
import ./music/sample_names { id_of, long_rests, oboe, piano }
import ./music/show { Show }

with test_tabs

test "a cue's length is kept when a finger taps the chart" {
  tab = open_tab("/")
  tab.click("Use Piano as the source")
  tab.type("Bars of this cue", "7")
  tab.tap(css("#grid"))
  tab.click("Oboe part")
  expect read_all(tab, ".tally") == ["16 played + 33 counted + 7 cued = 56 bars"]
}

test "a rule's number is kept when a tablet is turned" {
  tab = open_tab("/")
  tab.click("Edit clauses of Long rests")
  tab.type("Bars of cue", "7")
  tab.resize(800, 1280)
  expect read_all(tab, ".sentence")[long_rests].contains("cue 2 to 7 bars")
}

type Leaving = tap_chart | click_chart | tap_measure | tap_name | tap_results | tap_done | turn

fn leave(tab: BrowserTab, way: Leaving, is_wide: Bool) {
  match way {
    :tap_chart => tab.tap(css("#grid"))
    :click_chart => tab.click(css("#grid"))
    :tap_measure => tab.tap(css(".numbers", text: "1"))
    :tap_name => tab.tap("Horn part")
    :tap_results => tab.tap("All cues")
    :tap_done => tab.tap("Done")
    :turn => set_wide(tab, not is_wide)
  }
}

// Gives what's saved after 7 is typed in a field, and the field is left in some way.
fn saved_after(show: Show, field: Str, is_wide: Bool, leave_field: fn(BrowserTab)) -> Text? {
  tab = open_show(show)
  set_wide(tab, is_wide)
  tab.click("Edit clauses of Long rests")
  tab.type(field, "7")
  leave_field(tab)
  saved = tab.stored(:unsent, "show")
  tab.close()
  saved
}

test "however a field is left, the show is as if Tab had been pressed" {
  set_time_limit(5m)
  (field, is_wide) = (each("Bars of this cue", "Bars of rest", "Rehearsal mark"), each(true, false))
  var show = sample

  // A cue of 8 bars takes as many measures as one of 7, so nothing moves from under a finger.
  show.choose(oboe, 44, :source(id_of(piano), 8))
  expected = saved_after(show, field, is_wide, tab => tab.press("tab"))
  expect expected != json.encode(show)
  losing = Leaving.all.filter(
    way => saved_after(show, field, is_wide, tab => leave(tab, way, is_wide)) != expected
  )
  expect losing == []
}

test "a tempo that's typed straight after a bar number goes to that bar" {
  tab = open_tab("/")
  select(tab, "Piano", 56, 56)
  tab.type("From bar", "41")
  tab.click("Tempo change")
  type_keys(tab, "Allegro 120")
  var expected = sample
  expected.score.set_tempo(40, "Allegro 120")
  expect (tab.value("From bar"), tab.value("To bar")) == ("41", "56")
  expect kept(tab) == expected
}

test "a mark that's typed straight after the second bar number goes to the first bar" {
  tab = open_tab("/")
  tab.type("To bar", "30")
  tab.click("Rehearsal mark")
  type_keys(tab, "30")
  var expected = sample
  expected.score.set_mark(29, "30")
  expect kept(tab) == expected
}

const number_fields: List<Text> = ["From bar", "To bar", "Bars of rest", "Bars of cue"]
const word_fields: List<Text> = ["Rehearsal mark", "Tempo change", "Title", "Rule name"]

test "whichever number is left for whichever field, it's taken, and the keys go to that field" {
  set_time_limit(5m)
  (left, is_tap) = (number_fields[each(0..number_fields.size)], each(false, true))
  tab = open_tab("/")
  tab.click("Edit clauses of Long rests")
  for i, next in word_fields + number_fields {
    if next == left { continue }

    // Each number is lower than the last, so either bar number moves the selection's first bar.
    number = "{8 - i}"
    tab.type(left, number)
    if is_tap { tab.tap(next) } else { tab.click(next) }
    expect (next, tab.is_focused(next), tab.value(left)) == (next, true, number)
    if not word_fields.has(next) { continue }
    type_keys(tab, "60")
    show = kept(tab) else panic("typing saves the show")
    first = show.score.bars[(tab.value("From bar").to_int() else panic("it's a number")) - 1]
    expect [first.mark, first.tempo, show.title, show.rules[long_rests].name][i].contains("60")
    expect show.score.players == sample.score.players
  }
}

test "the field that's clicked after a bar number shows that bar's own words" {
  tab = open_tab("/")
  tab.type("Tempo change", "a tempo")
  tab.type("From bar", "17")
  if each(false, true) { tab.tap("Tempo change") } else { tab.click("Tempo change") }
  expect (tab.value("Rehearsal mark"), tab.value("Tempo change")) == ("B", "Con moto")
}

test "the browser's own Undo and Redo never bring another bar's words into the field" {
  tab = open_tab("/")
  select(tab, "Oboe", 41, 45)
  tab.tap("Tempo change")
  type_keys(tab, "abc")
  for key in ["ctrl+z", "ctrl+shift+z"] {
    tab.press(key)
    expect (tab.value("Tempo change") == "abc") == (key != "ctrl+z")
  }

  before = kept(tab)
  if each(false, true) { tab.type("From bar", "42") } else { tab.click(css("#grid")) }
  tab.click("Tempo change")
  for key in ["ctrl+z", "ctrl+z", "ctrl+z", "ctrl+shift+z", "ctrl+shift+z", "ctrl+shift+z"] {
    tab.press_in("Tempo change", key)
    expect kept(tab) == before
  }
}
