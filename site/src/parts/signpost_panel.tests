import test_tabs { BrowserTab, css, open_tab }
import ../music/sample { blank }
import ../helpers {
  choose_file, cue_sheet_rows, cued_bars, open_show, read_all, select, signposted,
  with_horn_signpost, with_three_flags,
}

with test_tabs

fn verdict(tab: BrowserTab) -> List<Text> { read_all(tab, ".placed, .why, .waiting") }
fn sources(tab: BrowserTab) -> List<Text> { read_all(tab, ".signposts li > div") }

test "a rule's signpost says who placed it, why there, and who else could be its source" {
  tab = open_show(signposted(24))
  expect verdict(tab).is_empty()
  tab.click(css(".numbers", text: each("29", "30")))
  expect verdict(tab) == [
    "Signpost from Mara in bars 29–30, by “Long rests”.",
    "The count of 36 in bars 5–40 was over the limit of 24 bars. Bar 29, after 24 bars, is the "
      + "latest possible bar within the limit that has a mark or tempo.",
  ]
  expect sources(tab) == [
    "Mara The rule's first choice",
    "Tobias Ties, but is lower in the score",
    "Trumpet The rule prefers singers",
    "Flute The rule prefers singers",
    "Horn The rule prefers singers",
    "Piano The rule prefers singers",
    "Cello The rule prefers singers",
    "Clarinet Drowned out in bar 29",
  ]
  tab.click("Use Clarinet for the signpost")
  expect verdict(tab)
    == ["Signpost from Clarinet in bars 29–30, by your choice.", "You placed it at bar 29."]
}

test "a signpost that isn't at a landmark says why, and so does a flagged count" {
  tab = open_show(signposted(8))
  select(tab, "Oboe", 27, 27)
  expect read_all(tab, ".why") == [
    "The count of 22 in bars 19–40 was over the limit of 8 bars. Bar 27, after 8 bars, is the "
      + "latest possible bar within the limit, and none of those has a mark or tempo.",
  ]
  flagged = open_show(with_three_flags())
  select(flagged, "Oboe", 29, 29)
  expect read_all(flagged, ".why") == [
    "The count of 38 in bars 5–42 was over the limit of 20 bars. Bar 29, after 24 bars, is the "
      + "earliest possible bar, since none is within the limit.",
  ]
  expect read_all(flagged, ".too-long").is_empty()
  select(flagged, "Oboe", 28, 28)
  expect read_all(flagged, ".too-long")[0].starts_with("The count of 24 in bars 5–28 is over")
}

test "a signpost is placed by hand, saved in a file, and outlasts the rule's" {
  tab = open_show(signposted(24))
  select(tab, "Oboe", 21, 21)
  tab.click("Place a signpost at bar 21")
  expect sources(tab) == ["Tobias", "Clarinet", "Horn", "Drums", "Piano", "Cello"]
  tab.type("Bars of this signpost", "3 bars")
  expect sources(tab) == ["Clarinet", "Horn", "Drums", "Piano", "Cello"]
  tab.click("Use Horn for the signpost")
  expect cued_bars(tab) == ["21", "22", "23", "41", "42", "43", "44"]
  expect read_all(tab, ".tally") == ["16 played + 33 counted + 7 cued = 56 bars"]
  for label in ["Save", "New", "Blank show"] { tab.click(label) }
  choose_file(tab, tab.downloads()[0].text())
  tab.click("All cues")
  expect cue_sheet_rows(tab).filter(row => row.starts_with("Oboe|")) == [
    "Oboe|45|40|Horn|bars 21–23|Your choice (signpost)",
    "Oboe|45|40|Mara|bars 41–44|Long rests",
  ]
  for label in ["Edit clauses of Long rests", "Remove signposts", "Show Oboe at bar 21"] {
    tab.click(label)
  }

  expect verdict(tab)[0] == "Signpost from Horn in bars 21–23, by your choice."
}

test "a signpost by hand is changed and removed from any of its bars, and Undo takes each back" {
  tab = open_show(with_horn_signpost())
  select(tab, "Oboe", 23, 23)
  tab.type("Bars of this signpost", "1 bar")
  expect verdict(tab)[0] == "Signpost from Horn in bar 21, by your choice."
  tab.click("Use Tobias for the signpost")
  expect read_all(tab, ".sheet .source") == ["Tobias", "Mara"]
  tab.type("Bars of this signpost", "8 bars")
  expect verdict(tab)
    == ["Your signpost from Tobias in bars 21–28 is unused. Tobias is silent in bar 23."]
  tab.click("Remove this signpost")
  expect verdict(tab).is_empty() and read_all(tab, ".unused").is_empty()
  for _ in 0..4 { tab.press("ctrl+z") }
  expect verdict(tab)[0] == "Signpost from Horn in bars 21–23, by your choice."
}

test "giving no cue leaves a signpost by hand, and the rule doesn't take its place" {
  tab = open_show(with_horn_signpost())
  tab.click("Give no cue here")
  expect cued_bars(tab) == ["21", "22", "23"]
  select(tab, "Oboe", 21, 21)
  tab.click("Remove this signpost")
  expect cued_bars(tab).is_empty() and read_all(tab, ".flag, .play").is_empty()
}

test "a signpost is offered at counted bars alone, with a warning where it has no room" {
  tab = open_tab("/")
  for bar in [4, 41] {
    select(tab, "Oboe", bar, bar)
    expect not tab.is_visible("Place a signpost at bar {bar}")
  }

  select(tab, "Oboe", 35, 35)
  tab.click("Place a signpost at bar 35")
  expect verdict(tab).is_empty()
  tab.type("Bars of this signpost", "3 bars")
  expect verdict(tab) == ["{no_room}, so it would wait among the unused choices."]
  expect tab.is_visible("Nobody sounds throughout bars 35–37.")
  select(tab, "Oboe", 8, 8)
  tab.click("Place a signpost at bar 8")
  tab.click("Use Piano for the signpost")
  expect verdict(tab) == ["Your signpost from Piano in bars 8–9 is unused. {no_room}."]
  expect read_all(tab, ".unused") == ["1 choice is unused"]
}

test "a selected signpost or flag can lose its rule, its source or its whole show" {
  (show, bar) = each((with_three_flags(), 29), (with_three_flags(), 10), (with_horn_signpost(), 22))
  tab = open_show(show)
  select(tab, "Oboe", bar, bar)
  expect read_all(tab, ".placed, .too-long").size == 1
  for label in ["Edit clauses of Long rests", "Delete", "Players", "Delete Horn", "Close"] {
    tab.click(label)
  }

  expect read_all(tab, ".placed, .too-long, .flag").is_empty()
  for _ in 0..2 { tab.click("Undo") }
  expect read_all(tab, ".placed, .too-long").size == 1
  _ = open_show(blank)
  expect read_all(tab, ".placed, .too-long, .flag").is_empty() and tab.value("Title") == blank.title
}
