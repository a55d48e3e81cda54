import test_tabs { BrowserTab, css, open_tab }
import ../helpers { open_show, read_all, select, with_horn_signpost }
import ../music/sample { sample }
import ../music/sample_names { cello, horn, id_of, mara, oboe, trumpet }

with test_tabs

fn lines(tab: BrowserTab) -> List<Text> { read_all(tab, "#unused-choices li > div") }

fn silence(tab: BrowserTab, player: Str, bar: Int) {
  select(tab, player, bar, bar)
  tab.click("rest")
  select(tab, "Oboe", 45, 45)
}

test "a choice is listed while its entrance has moved, and comes back with it" {
  tab = open_tab("/")
  tab.click("Use Piano as the source")
  expect read_all(tab, ".unused").is_empty()
  silence(tab, "Oboe", 45)
  expect read_all(tab, ".verdict") == ["Cued from Cello in bars 43–45, by “Long rests”."]
  tab.click("1 choice is unused")
  expect lines(tab) == ["Oboe, bar 45 There's no entrance there"]
  tab.click("Undo")
  expect read_all(tab, ".unused").is_empty() and read_all(tab, ".sheet .source") == ["Piano"]
}

test "a choice whose source is silent is listed, and Undo takes back its removal" {
  tab = open_tab("/")
  tab.click("Use Piano as the source")
  silence(tab, "Piano", 44)
  expect read_all(tab, ".verdict") == ["Cued from Mara in bars 41–44, by “Long rests”."]
  tab.click("1 choice is unused")
  expect lines(tab) == ["Oboe, bar 45 The source is silent"]
  tab.click("Remove the choice for Oboe, bar 45")
  expect read_all(tab, ".unused").is_empty()
  match each("Undo", "Undo that", "ctrl+z") {
    "ctrl+z" => tab.press("ctrl+z")
    button => tab.click(button)
  }

  expect read_all(tab, ".unused") == ["1 choice is unused"]
}

fn open_list_of_three() -> BrowserTab {
  var show = sample
  show.choose(cello, 3, :no_cue)
  show.choose(oboe, 44, :source(id_of(trumpet), 2))
  show.choose(horn, 20, :no_cue)  // This one is in use.
  show.choose(oboe, 9, :source(id_of(mara), 2))
  tab = open_show(show)
  tab.click("All cues")
  tab.click("3 choices are unused")
  tab
}

test "the list is in order, and stays open while choices are removed" {
  tab = open_list_of_three()
  expect lines(tab) == [
    "Oboe, bar 10 There's no entrance there",
    "Oboe, bar 45 The source is silent",
    "Cello, bar 4 There's no entrance there",
  ]
  tab.press_in("Remove the choice for Oboe, bar 45", "enter")
  expect read_all(tab, "#unused-choices .link") == ["Oboe, bar 10", "Cello, bar 4"]
  tab.press("escape")
  expect lines(tab).is_empty() and tab.is_focused("2 choices are unused")
}

test "a line leads to its bar of the part" {
  tab = open_list_of_three()
  tab.click("Show Cello, bar 4")
  expect read_all(tab, ".sheet h3") == ["Cello"] and lines(tab).is_empty()
  expect read_all(tab, "#current-measure .numbers") == ["4"]
}

test "the list opens in place, and a line scrolls to a bar that's far down the part" {
  var show = sample
  show.insert_bars(56, 600)
  for bar in 56..656 { show.score.set_level(oboe, bar, :mf) }
  show.choose(oboe, 600, :no_cue)
  tab = open_show(show)
  count = tab.bounding_box(css(".unused"))
  tab.click("1 choice is unused")
  expect tab.bounding_box(css(".unused")) == count
  tab.click("Show Oboe, bar 601")
  expect 0.0 < tab.bounding_box(css("#current-measure")).y < 800.0
}

test "the list isn't printed, even while it's open" {
  tab = open_list_of_three()
  tab.set_printing(true)
  expect lines(tab).is_empty() and read_all(tab, ".unused").is_empty()
  expect read_all(tab, ".sheet h3").size == 12
}

test "a signpost by hand waits while its source is silent, or it has no room" {
  tab = open_show(with_horn_signpost())
  silence(tab, "Horn", 23)
  expect read_all(tab, ".measure:has(.source)") == ["C Mara 29", "Mara 41"]
  tab.click("1 choice is unused")
  expect lines(tab) == ["Oboe, bar 21 (signpost) The source is silent"]
  tab.click("Undo")
  select(tab, "Oboe", 17, 17)
  tab.click("mf")
  expect read_all(tab, ".measure:has(.source) .numbers") == ["15", "41"]
  tab.click("1 choice is unused")
  expect lines(tab) == ["Oboe, bar 21 (signpost) There's no room"]
  tab.click("Undo")
  select(tab, "Oboe", 16, 16)
  tab.click("mf")
  expect read_all(tab, ".measure:has(.source)").has("Horn 21")
    and read_all(tab, ".unused").is_empty()
}

test "a signpost and an entrance's choice wait at one bar, and each is removed alone" {
  var show = with_horn_signpost()
  show.score.set_level(horn, 22, :rest)
  show.choose(oboe, 20, :no_cue)
  tab = open_show(show)
  tab.click("2 choices are unused")
  expect lines(tab)
    == ["Oboe, bar 21 There's no entrance there", "Oboe, bar 21 (signpost) The source is silent"]
  (removed, kept) =
    each(("Oboe, bar 21", "Oboe, bar 21 (signpost)"), ("Oboe, bar 21 (signpost)", "Oboe, bar 21"))
  tab.click("Remove the choice for {removed}")
  expect read_all(tab, "#unused-choices .link") == [kept]
}
