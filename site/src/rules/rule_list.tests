import test_tabs { css, open_tab }
import ../helpers { read_all }
import ../music/sample_names { long_rests }

with test_tabs

test "each rule reads as a sentence, and counts the cues that it gave" {
  tab = open_tab("/")
  expect read_all(tab, ".sentence")[long_rests]
    == "For all instruments, when the rest is at least 16 bars, "
      + "cue 2 to 4 bars from someone who is sounding, is at least p and is within one dynamic of "
      + "the loudest. Prefer singers, then the loudest."

  // The second rule cues the flute at bars 22 and 49, the drums at 47 and the trombone at 49.
  expect read_all(tab, ".rule .badge") == ["6 cues", "4 cues", "6 cues"]
}

test "a rule that's switched off leaves its entrances to the others" {
  tab = open_tab("/")
  tab.click("Use Long rests")
  expect read_all(tab, ".rule .badge") == ["0 cues", "10 cues", "6 cues"]
  expect read_all(tab, ".tally") == ["16 played + 38 counted + 2 cued = 56 bars"]
}

test "a rule that's moved to the top is tried first" {
  tab = open_tab("/")
  tab.press_in(css(".rules > li:nth-child(3) > button"), "space")
  for key in ["up", "up", "space"] { tab.press(key) }
  expect read_all(tab, ".rule h3") == ["Short reminders", "Long rests", "New tempo"]
  expect read_all(tab, ".rule .badge") == ["16 cues", "0 cues", "0 cues"]
}
