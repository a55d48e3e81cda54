import test_tabs { css, open_tab }
import ../helpers { add_bars, enter, open_show, read_all, select, ticked }
import ../music/sample_names { new_tempo, piano }

with test_tabs

test "everyone who sounds before an entrance is listed, with how they fared" {
  tab = open_tab("/")
  expect tab.is_visible("after resting for 40 bars")
  expect read_all(tab, ".verdict") == ["Cued from Mara in bars 41–44, by “Long rests”."]
  expect read_all(tab, ".candidates li > div") == [
    "Mara The rule's first choice",
    "Cello The rule prefers singers",
    "Clarinet Softer than p in bar 44",
    "Piano Softer than p in bar 44",
  ]
  expect read_all(tab, ".candidates li:first-child .level") == ["p", "mp", "mp", "mp"]
}

test "the rules that were passed over say why" {
  tab = open_tab("/")
  tab.click("Horn part")
  expect tab.is_disabled("Next entrance")
  expect read_all(tab, ".steps li") == [
    "“Long rests” only applies when the rest is at least 16 bars.",
    "“New tempo” only applies when the rest is at least 12 bars.",
    "“Short reminders” applies, and finds a source.",
  ]
  tab.click("Previous entrance")
  expect read_all(tab, ".verdict") == ["Cued from Tobias in bars 17–20, by “Long rests”."]
  expect read_all(tab, ".candidates li > div").has("Drums Drowned out in bar 20")
  tab.click(css(".numbers", text: "47"))
  expect read_all(tab, ".verdict") == ["Cued from Oboe in bars 45–46, by “Short reminders”."]
}

test "a source that ties, or comes in too late, is told apart from one that's outranked" {
  tab = open_tab("/")
  select(tab, "Trumpet", 53, 53)
  expect read_all(tab, ".candidates li > div")[1] == "Tobias Ties, but is lower in the score"
  tab.click("Previous entrance")
  expect read_all(tab, ".candidates li > div")[1] == "Tobias Ties, but its cue is shorter"
  select(tab, "Tobias", 27, 27)
  tab.click("rest")
  tab.click("Trumpet part")
  expect read_all(tab, ".candidates li > div").has("Tobias Silent in bar 27")
}

test "a source that's chosen by hand is dropped when it falls silent" {
  tab = open_tab("/")
  tab.click("Use Piano as the source")
  enter(tab, "Bars of this cue", "30")
  expect read_all(tab, ".verdict") == ["Cued from Piano in bars 37–44, by your choice."]
  select(tab, "Piano", 44, 44)
  tab.click("rest")
  tab.click("Oboe part")
  expect read_all(tab, ".sheet .source") == ["Mara"]
  expect tab.is_visible("The source that you chose is silent in bar 44, so the rules decide.")
}

test "a cue is declined, and brought back" {
  tab = open_tab("/")
  tab.click("Give no cue here")
  expect read_all(tab, ".tally") == ["16 played + 40 counted + 0 cued = 56 bars"]
  tab.click("Go back to the rules")
  expect read_all(tab, ".sheet .source") == ["Mara"]
}

test "an entrance that can't be cued says so, as does a part with no entrances" {
  tab = open_tab("/")
  select(tab, "Clarinet", 1, 56)
  tab.click("rest")
  expect tab.is_visible("This part never comes in after a rest, so it needs no cues.")
  add_bars(tab, 16, before: 45)
  select(tab, "Piano", 61, 61)
  expect read_all(tab, ".verdict") == ["“Long rests” asks for a cue, but no source qualifies."]
  expect tab.is_visible("Nobody is sounding in bars 45–60, so there's nothing to cue.")
  expect read_all(tab, ".candidates li").is_empty()
}

test "the possible sources are those before a general pause" {
  tab = open_tab("/")
  add_bars(tab, 2, before: 45)
  expect tab.is_visible("after resting for 42 bars")
  expect read_all(tab, ".verdict") == ["Cued from Mara in bars 41–44, by “Long rests”."]
  expect read_all(tab, ".candidates li > div") == [
    "Mara The rule's first choice",
    "Cello The rule prefers singers",
    "Clarinet Softer than p in bar 44",
    "Piano Softer than p in bar 44",
  ]
  expect read_all(tab, ".candidates li:first-child .level") == ["p", "mp", "mp", "mp"]
  tab.click("Use Cello as the source")
  enter(tab, "Bars of this cue", "4")
  expect read_all(tab, ".verdict") == ["Cued from Cello in bars 43–44, by your choice."]
  select(tab, "Cello", 44, 44)
  tab.click("rest")
  tab.click("Oboe part")
  expect tab.is_visible("The source that you chose is silent in bar 44, so the rules decide.")
}

test "a rule that finds no source before a general pause hands over to the next" {
  tab = open_tab("/")
  select(tab, "Clarinet", 36, 36)
  tab.click("rest")
  select(tab, "Violin", 37, 37)
  expect read_all(tab, ".verdict") == ["Cued from Clarinet in bars 34–35, by “New tempo”."]
  expect read_all(tab, ".steps li")
    == ["“Long rests” applies, but finds no source.", "“New tempo” applies, and finds a source."]
}

test "a lengthened cue says where it reached back to and why, from any of its bars" {
  tab = open_show(ticked([new_tempo]))
  tab.click("Flute part")
  expect read_all(tab, ".run-up").is_empty()
  tab.click(css(".numbers", text: each("17", "21")))
  expect read_all(tab, ".verdict, .run-up") == [
    "Cued from Piano in bars 17–21, by “New tempo”.",
    "It reaches back 3 bars to bar 17, which has the mark “B” and the tempo “Con moto”, because "
      + "“New tempo” starts its cues at a mark or tempo up to 3 bars earlier.",
  ]
  tab.click("Use Cello as the source")
  expect read_all(tab, ".verdict, .run-up") == ["Cued from Cello in bars 20–21, by your choice."]
}

test "a cue that a silence keeps from its mark or tempo says so" {
  var show = ticked([new_tempo])
  show.score.set_level(piano, 18, :rest)
  is_mark = each(true, false)
  if is_mark { show.score.set_tempo(16, "") } else { show.score.set_mark(16, "") }
  sign = if is_mark { "the mark “B”" } else { "the tempo “Con moto”" }
  show.rules[new_tempo].conditions = [:rest_of(12)]
  tab = open_show(show)
  select(tab, "Flute", 21, 21)
  expect read_all(tab, ".verdict, .run-up") == [
    "Cued from Piano in bars 20–21, by “New tempo”.",
    "It can't reach back to bar 17, which has {sign}, because Piano is silent in bar 19.",
  ]
}
