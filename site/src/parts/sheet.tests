import random
import test_tabs { open_tab }
import ../helpers { open_show, read_all }
import ../music/part { all_parts }
import ../music/level { Level, dynamics }
import ../music/sample { sample }
import ../music/show { Show }

with test_tabs

test "the oboe counts its forty bars between the landmarks, and then hears Mara" {
  tab = open_tab("/")
  expect read_all(tab, ".sheet h3") == ["Oboe"]
  expect read_all(tab, ".sheet .count") == ["4", "8", "12", "5", "3", "4"]
  expect read_all(tab, ".sheet .long .numbers")
    == ["5–8", "9–16", "17–28", "29–33", "34–36", "37–40"]
  expect read_all(tab, ".sheet .source") == ["Mara"]
  expect read_all(tab, ".sheet .measure:has(.cue-note) .numbers") == ["41", "42", "43", "44"]
  expect read_all(tab, ".sheet .dynamic") == ["mp", "mp", "f", "ff"]
  expect read_all(tab, ".sheet .mark") == ["A", "B", "C", "D", "E"]
  expect read_all(tab, ".sheet .measure:has(.tempo) .numbers")
    == ["1", "17–28", "34–36", "37–40", "49"]
  expect read_all(tab, ".sheet .tally") == ["16 played + 36 counted + 4 cued = 56 bars"]
}

test "a double barline comes before each landmark, and a final one ends the part" {
  tab = open_tab("/")
  expect read_all(tab, ".measure:has(.double) .numbers")
    == ["5–8", "9–16", "17–28", "29–33", "34–36", "48"]
  expect read_all(tab, ".measure:has(.final) .numbers") == ["56"]
}

// The page is compiled separately from the tests, so this checks that the two builds agree.
test "the page draws the parts that the proved code lays out" {
  show = scrambled_sample(each(1, 2, 3))
  tab = open_show(show)
  for part in all_parts(show) {
    tab.click("{show.score.players[part.row].name} part")
    expect read_all(tab, ".numbers") == part.measures.map(it => bar_numbers(it.from, it.to))
  }
}

fn scrambled_sample(seed: u64) -> Show {
  var show = sample, dice = random.new(seed)
  for _ in 0..300 {
    level = if dice.below(3) > 0 { Level.rest } else { dynamics[dice.below(dynamics.size)] }
    show.score.set_level(dice.below(12), dice.below(56), level)
  }

  show
}
