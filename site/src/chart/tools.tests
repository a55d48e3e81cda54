import json
import test_tabs { BrowserTab, css, open_tab }
import ../helpers { add_bars, enter, read_all, select }
import ../music/sample { sample }

with test_tabs

test "a cue shrinks, and then moves to someone else, as its source falls silent" {
  tab = open_tab("/")
  select(tab, "Mara", 41, 42)
  tab.click("rest")
  tab.click("Oboe part")
  expect read_all(tab, ".sheet .source") == ["Mara"]
  expect read_all(tab, ".tally") == ["16 played + 38 counted + 2 cued = 56 bars"]
  select(tab, "Mara", 44, 44)
  tab.press_in(css("#grid"), "delete")
  tab.click("Oboe part")
  expect read_all(tab, ".sheet .source") == ["Cello"]
}

test "a number key sets a dynamic, unless it's typed in a field" {
  tab = open_tab("/")
  tab.press_in("Title", "1")
  expect tab.is_visible("Oboe, bar 45: mp")
  tab.press_in(css("#grid"), "6")
  expect read_all(tab, ".sheet .dynamic") == ["mp", "ff", "mp", "f", "ff"]
}

test "a new mark or tempo splits a rest, and clearing one joins it" {
  tab = open_tab("/")
  select(tab, "Oboe", 20, 22)
  tab.type("Rehearsal mark", "B2")
  select(tab, "Oboe", 28, 28)
  tab.type("Tempo change", "accel.")
  select(tab, "Oboe", 9, 9)
  tab.type("Rehearsal mark", " ")
  expect read_all(tab, ".count") == ["12", "3", "8", "1", "5", "3", "4"]
}

test "bars are added and cut" {
  tab = open_tab("/")
  select(tab, "Oboe", 10, 10)
  tab.click("Add or cut bars")
  tab.click("Before bar 10")
  expect read_all(tab, ".count") == ["4", "12", "12", "5", "3", "4"]
  select(tab, "Oboe", 3, 5)
  tab.click("Add or cut bars")
  tab.click("Cut bars 3–5 from every part")
  expect read_all(tab, ".tally") == ["14 played + 39 counted + 4 cued = 57 bars"]
}

test "the score can't be emptied or overfilled" {
  tab = open_tab("/")
  select(tab, "Oboe", 0, 999)
  enter(tab, "To bar", "998")
  expect tab.value("To bar") == "56"
  tab.click("Add or cut bars")
  expect tab.is_disabled("Cut bars 1–56 from every part")
  tab.type("Silent bars to add", "1945")
  expect tab.is_disabled("At the end")
  tab.type("Silent bars to add", "1944")
  expect tab.is_enabled("At the end")
}

fn cut(tab: BrowserTab, first: Int, last: Int) {
  select(tab, "Oboe", first, last)
  tab.click("Add or cut bars")
  tab.click(css("button", showing: "from every part"))
}

fn landmarks_at(tab: BrowserTab, bar: Int) -> (Text, Text) {
  select(tab, "Oboe", bar, bar)
  (tab.value("Rehearsal mark"), tab.value("Tempo change"))
}

test "a cut that takes a mark and moves a tempo says so, and can be taken back" {
  tab = open_tab("/")
  cut(tab, 15, 18)
  expect tab.is_visible("Cut bars 15–18, along with 1 rehearsal mark. “Con moto” moved to bar 15.")
  expect landmarks_at(tab, 15) == ("", "Con moto")
  expect read_all(tab, ".long .numbers") == ["5–8", "9–14", "15–24", "25–29", "30–32", "33–36"]
  tab.click("Undo that")
  expect tab.stored(:unsent, "show") == json.encode(sample)
}

test "the last tempo in a cut moves to the next bar, if there's one with none of its own" {
  (first, last, tempo, notice) = each(
    (16, 35, "rit.", ", along with 2 rehearsal marks and 1 tempo change. “rit.” moved to bar 16."),
    (33, 36, "Colla voce", ", along with 1 tempo change."),
    (49, 56, "", ", along with 1 rehearsal mark and 1 tempo change."),
    (1, 4, "Andante", ". “Andante” moved to bar 1."),
  )
  tab = open_tab("/")
  cut(tab, first, last)
  expect tab.is_visible("Cut bars {first}–{last}{notice}")
  expect landmarks_at(tab, first).1 == tempo
}

test "the opening tempo stays on bar 1 when bars are added before it" {
  tab = open_tab("/")
  add_bars(tab, 2, before: 1)
  expect landmarks_at(tab, 1) == ("", "Andante") and landmarks_at(tab, 3) == ("", "")
}

test "a cut reports just the marks and tempos that have gone from the part" {
  (first, last) = each((1, 8), (2, 8), (9, 9), (10, 17), (18, 33), (34, 34), (2, 56))
  tab = open_tab("/")
  cut(tab, first, last)
  for (kind, before, noun) in [("mark", 5, "rehearsal mark"), ("tempo", 5, "tempo change")] {
    gone = before - read_all(tab, ".sheet .{kind}").size
    expect tab.count(css(".toast"), showing: " {gone} {noun}") == if gone > 0 { 1 } else { 0 }
  }
}

test "the lowest number of all selects the first bar" {
  tab = open_tab("/")
  enter(tab, "From bar", "{Int.min_value()}")
  expect tab.value("From bar") == "1"
}

test "any number selects the nearest bar, and pushes the other end along" {
  number = each(Int.min_value(), -1, 0, 1, 44, 46, 56, 57, Int.max_value())
  nearest = if number < 1 { 1 } else if number > 56 { 56 } else { number }
  (field, from, to) =
    each(("From bar", nearest, max(nearest, 45)), ("To bar", min(nearest, 45), nearest))
  tab = open_tab("/")
  enter(tab, field, "{number}")
  tab.focus("Title")
  expect (tab.value("From bar"), tab.value("To bar")) == ("{from}", "{to}")
}
