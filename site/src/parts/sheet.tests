import test_tabs { BrowserTab, open_tab }
import ../helpers { add_bars, cued_bars, open_show, read_all, select, signposted, ticked }
import ../music/sample_names { long_rests, new_tempo }

with test_tabs

test "the oboe counts its forty bars between the landmarks, and then hears Mara" {
  tab = open_tab("/")
  expect read_all(tab, ".sheet h3") == ["Oboe"]
  expect read_all(tab, ".sheet .count") == ["4", "8", "12", "5", "3", "4"]
  expect read_all(tab, ".sheet .long .numbers")
    == ["5–8", "9–16", "17–28", "29–33", "34–36", "37–40"]
  expect read_all(tab, ".sheet .source") == ["Mara"]
  expect cued_bars(tab) == ["41", "42", "43", "44"]
  expect read_all(tab, ".sheet .dynamic") == ["mp", "mp", "f", "ff"]
  expect read_all(tab, ".sheet .mark") == ["A", "B", "C", "D", "E"]
  expect read_all(tab, ".sheet .measure:has(.tempo) .numbers")
    == ["1", "17–28", "34–36", "37–40", "49"]
  expect read_all(tab, ".sheet .tally") == ["16 played + 36 counted + 4 cued = 56 bars"]
}

test "a double barline comes before each landmark, and a final one ends the part" {
  tab = open_tab("/")
  expect read_all(tab, ".measure:has(.double) .numbers")
    == ["5–8", "9–16", "17–28", "29–33", "34–36", "48"]
  expect read_all(tab, ".measure:has(.final) .numbers") == ["56"]
}

// What's written on each rest that's labelled "G.P.".
fn pauses(tab: BrowserTab) -> List<Text> { read_all(tab, ".sheet .measure:has(.pause)") }

test "only the bars between a cue and its entrance are labelled as a general pause" {
  tab = open_tab("/")
  add_bars(tab, 2, before: 45)
  expect cued_bars(tab) == ["41", "42", "43", "44"]
  expect pauses(tab) == ["2 G.P. 45–46"]
  expect read_all(tab, ".tally") == ["16 played + 38 counted + 4 cued = 58 bars"]
  tab.click("Piano part")
  expect read_all(tab, ".sheet .measure:has(.rest)").has("2 45–46") and pauses(tab).is_empty()
  select(tab, "Oboe", 46, 46)
  tab.type("Rehearsal mark", "X")
  expect pauses(tab) == ["1 G.P. 45", "X 1 G.P. 46"]
  tab.click("Give no cue here")
  expect pauses(tab).is_empty() and read_all(tab, ".sheet .long .numbers").last() == "37–45"
}

test "the violin counts, hears the clarinet, and waits out a pause of one bar" {
  tab = open_tab("/")
  select(tab, "Clarinet", 36, 36)
  tab.click("rest")
  tab.click("Violin part")
  expect read_all(tab, ".sheet .measure:not(:has(.slash)) .numbers")
    == ["9–12", "21–28", "29–33", "34", "35", "36", "41–44"]
  expect read_all(tab, ".sheet .source") == ["Clarinet"] and pauses(tab) == ["1 G.P. 36"]
}

fn plays(tab: BrowserTab) -> List<Text> { read_all(tab, ".sheet .measure:has(.play) .numbers") }

test "an entrance that has a cue says “Play”, and the bar after a signpost doesn't" {
  tab = open_show(signposted(8))
  expect read_all(tab, ".sheet .play") == ["Play"] and plays(tab) == ["45"]
  tab.click("Violin part")
  expect read_all(tab, ".sheet .source") == ["Mara"] and plays(tab).is_empty()
  select(tab, "Oboe", 45, 45)
  tab.click("Give no cue here")
  expect plays(tab).is_empty()
}

test "after a general pause, “Play” is at the entrance" {
  tab = open_show(signposted(24))
  add_bars(tab, 30, before: 45)
  expect cued_bars(tab) == ["29", "30", "41", "42", "43", "44"]
  expect pauses(tab) == ["30 G.P. 45–74"] and plays(tab) == ["75"]
}

test "a cue that starts at B still ends at its general pause, and then says “Play”" {
  tab = open_show(ticked([long_rests, new_tempo]))
  add_bars(tab, 2, before: 22)
  tab.click("Flute part")
  expect read_all(tab, ".sheet .measure")[7..14]
    == ["B Con moto Tobias 17", "18", "19", "20", "21", "2 G.P. 22–23", "Play mp 24"]
}
