// A number only reaches the show when its field is left, so the page mustn't remove the field
// first.
import test_tabs { css, open_tab }
import ./helpers { read_all }

with test_tabs

test "a cue's length is kept when a finger taps the chart" {
  tab = open_tab("/")
  tab.click("Use Piano as the source")
  tab.type("Bars of this cue", "7")
  tab.tap(css("#grid"))
  tab.click("Oboe part")
  expect read_all(tab, ".tally") == ["16 played + 33 counted + 7 cued = 56 bars"]
}

test "a rule's number is kept when a tablet is turned" {
  tab = open_tab("/")
  tab.click("Edit clauses of Long rests")
  tab.type("Bars of cue", "7")
  tab.resize(800, 1280)
  expect read_all(tab, ".sentence")[0].contains("cue 2 to 7 bars")
}
