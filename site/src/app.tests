import test_tabs { css, open_blank_tab, open_tab }
import ./helpers { cued_bars, open_show, read_all, select, with_horn_signpost, with_three_flags }
import ./music/sample_names { horn, id_of, oboe }
import ./music/signposts { SignpostChoice }

with test_tabs

test "README.md's example goes from a rule to a printed part" {
  tab = open_tab("/")
  expect read_all(tab, ".verdict") == ["Cued from Mara in bars 41–44, by “Long rests”."]
  tab.click("Edit clauses of Long rests")
  expect tab.value("Bars of cue") == "4"
  tab.type("Bars of cue", "6")
  tab.press("enter")
  expect read_all(tab, ".verdict") == ["Cued from Mara in bars 39–44, by “Long rests”."]
  tab.click("Print")
  tab.click("Only Oboe")
  tab.set_printing(true)
  expect read_all(tab, ".sheet header > *") == ["Oboe", "No. 7, The Lighthouse Keeper"]
  expect read_all(tab, ".count") == ["4", "8", "12", "5", "3", "2"]
  expect cued_bars(tab) == ["39", "40", "41", "42", "43", "44"]
  expect read_all(tab, ".source") == ["Mara"]
  expect read_all(tab, ".measure:has(.play) .numbers") == ["45"]
  expect read_all(tab, ".tally") == ["16 played + 34 counted + 6 cued = 56 bars"]
}

test "the page fits a phone, with the selected bar in view" {
  tab = open_tab("/")
  tab.resize(360, 740)
  expect 0.0 < tab.bounding_box(css(".selected")).x < 340.0
  tab.click("Rules")
  expect tab.bounding_box(css("#rules")).y < 100.0
  tab.click("Edit clauses of Long rests")
  expect not tab.overflows_horizontally(css("html"))
}

test "on a phone, the top bar takes three rows at most" {
  tab = open_blank_tab()
  if each(false, true) { tab.add_touch_screen() }
  tab.visit("/")
  tab.resize(360, 740)
  buttons = ["Undo", "Redo", "New", "Open", "Save", "Print", "Help"].map(it => tab.bounding_box(it))
  expect buttons.all(it => (it.y - buttons[0].y).abs() < 8.0 and it.x + it.width <= 360.0)
  expect tab.bounding_box(css(".app > header")).height < 140.0
}

test "the help opens and closes, and a key that it names does nothing behind it" {
  tab = open_tab("/")
  tab.click("Help")
  expect tab.is_visible("How Cue Desk works")
  tab.press("6")
  tab.click("Close")
  expect not tab.is_visible("How Cue Desk works") and tab.is_disabled("Undo")
}

test "clicking and typing at random breaks nothing" {
  set_time_limit(5m)
  open_tab("/").run_random_steps(80)
}

test "random clicks and keys break nothing with a signpost selected, and some counts flagged" {
  set_time_limit(5m)
  var show = with_three_flags()
  show.set_signpost(oboe, 20, SignpostChoice { source: id_of(horn), length: 3 })
  tab = open_show(show)
  select(tab, "Oboe", 22, 22)
  tab.run_random_steps(80)
}

test "when a button goes as it's pressed, the focus stays in the same place" {
  tab = open_show(with_horn_signpost())
  select(tab, "Oboe", 21, 21)
  tab.click("Edit clauses of Long rests")
  (button, place) = each(
    ("Give no cue here", ".by-hand"),
    ("Remove this signpost", ".signposts"),
    ("Remove signposts", ".signposting"),
    ("Remove condition 1", ".editor > ul"),
  )
  tab.press_in(button, "enter")
  expect tab.count(css("{place}:focus-within")) == 1
}
