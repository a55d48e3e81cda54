import test_tabs { css, open_tab }
import ../helpers { read_all, select }

with test_tabs

test "bars are copied from one player to another" {
  tab = open_tab("/")
  select(tab, "Mara", 38, 42)
  tab.press_in(css("#grid"), "ctrl+c")
  select(tab, "Oboe", 9, 9)
  tab.paste(css("#grid"), tab.copied() else "")
  expect read_all(tab, ".sheet .dynamic") == ["mp", "p", "mp", "mp", "f", "ff"]
  expect read_all(tab, ".count")[..3] == ["4", "1", "3"]
}

test "bars can be copied straight after their dynamic is clicked" {
  tab = open_tab("/")
  tab.click("ff")
  tab.press("ctrl+c")
  expect tab.copied()?.trim() == "ff"
}

test "a block from a spreadsheet goes in from the selection's corner" {
  tab = open_tab("/")
  select(tab, "Violin", 55, 55)
  tab.paste(css("#grid"), "\t PP\r\nmf\t-\r\n")
  expect tab.is_visible("Violin, bar 55: rest")
  for (key, cell) in [
    ("right", "Violin, bar 56: pp"),
    ("down", "Cello, bar 56: rest"),
    ("left", "Cello, bar 55: mf"),
  ] {
    tab.press_in(css("#grid"), key)
    expect tab.is_visible(cell)
  }
}

test "a paste that doesn't fit, or can't be read, changes nothing" {
  tab = open_tab("/")
  select(tab, "Violin", 55, 55)
  tab.paste(css("#grid"), each("p\tp\tp", "p\np\np", "p\tloud"))
  expect tab.has_text(css(".toast"), "Nothing was pasted") and tab.is_disabled("Undo")
}

test "a bar that's clicked in the part is copied" {
  tab = open_tab("/")
  tab.click(css(".numbers", text: "53"))
  tab.press("ctrl+c")
  expect tab.copied()?.trim() == "ff"
}

test "wherever the focus is, bars can be copied just when they can be pasted" {
  (clicked, is_heard) = each(
    (css("h1"), true),
    (css("#grid"), true),
    ("Oboe part", true),
    (css(".numbers", text: "45"), true),
    ("Find in the part", true),
    ("All cues", true),
    ("Use Long rests", true),
    ("Title", false),
    ("Rehearsal mark", false),
    ("Help", false),
  )
  tab = open_tab("/")
  tab.click(clicked)
  tab.press("ctrl+c")
  expect tab.count(css(".toast"), showing: "Copied bar") == if is_heard { 1 } else { 0 }
  before = read_all(tab, ".run")
  tab.paste(if tab.count(css(":focus")) == 0 { clicked } else { css(":focus") }, "pp")
  expect (read_all(tab, ".run") != before) == is_heard
}

test "highlighted words are left to the browser, until the chart is clicked" {
  tab = open_tab("/")
  tab.point_at(css(".verdict"), 10.0, 8.0)
  tab.double_click(css(".verdict"))
  tab.press("ctrl+c")
  expect tab.count(css(".toast")) == 0
  tab.click(css("#grid"))
  tab.press("ctrl+c")
  expect tab.count(css(".toast"), showing: "Copied bar") == 1
}
