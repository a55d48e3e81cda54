import test_tabs { open_tab }
import ../helpers { read_all }

with test_tabs

test "the oboe counts its forty bars between the landmarks, and then hears Mara" {
  tab = open_tab("/")
  expect read_all(tab, ".sheet h3") == ["Oboe"]
  expect read_all(tab, ".sheet .count") == ["4", "8", "12", "5", "3", "4"]
  expect read_all(tab, ".sheet .long .numbers")
    == ["5–8", "9–16", "17–28", "29–33", "34–36", "37–40"]
  expect read_all(tab, ".sheet .source") == ["Mara"]
  expect read_all(tab, ".sheet .measure:has(.cue-note) .numbers") == ["41", "42", "43", "44"]
  expect read_all(tab, ".sheet .dynamic") == ["mp", "mp", "f", "ff"]
  expect read_all(tab, ".sheet .mark") == ["A", "B", "C", "D", "E"]
  expect read_all(tab, ".sheet .measure:has(.tempo) .numbers")
    == ["1", "17–28", "34–36", "37–40", "49"]
  expect read_all(tab, ".sheet .tally") == ["16 played + 36 counted + 4 cued = 56 bars"]
}

test "a double barline comes before each landmark, and a final one ends the part" {
  tab = open_tab("/")
  expect read_all(tab, ".measure:has(.double) .numbers")
    == ["5–8", "9–16", "17–28", "29–33", "34–36", "48"]
  expect read_all(tab, ".measure:has(.final) .numbers") == ["56"]
}
