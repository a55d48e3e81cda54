import csv
import test_tabs { css, open_tab }
import ../helpers {
  add_bars, cue_sheet_rows, open_show, read_all, rename, select, signposted, ticked,
}
import ../music/sample { blank }
import ../music/sample_names { mara, new_tempo }

with test_tabs

const sample_cues: List<Text> = [
  "Flute|22|15|Piano|bars 20–21|New tempo",
  "Flute|49|14|Piano|bars 47–48|New tempo",
  "Oboe|45|40|Mara|bars 41–44|Long rests",
  "Clarinet|15|6|Mara|bars 13–14|Short reminders",
  "Clarinet|43|6|Mara|bars 41–42|Short reminders",
  "Horn|21|18|Tobias|bars 17–20|Long rests",
  "Horn|47|11|Oboe|bars 45–46|Short reminders",
  "Trumpet|29|28|Mara|bars 25–28|Long rests",
  "Trumpet|53|18|Mara|bars 49–52|Long rests",
  "Trombone|31|30|Mara|bars 27–30|Long rests",
  "Trombone|49|14|Piano|bars 47–48|New tempo",
  "Drums|17|16|Mara|bars 13–16|Long rests",
  "Drums|31|6|Trumpet|bars 29–30|Short reminders",
  "Drums|47|13|Piano|bars 45–46|New tempo",
  "Violin|37|16|No source||Long rests",
  "Cello|17|8|Violin|bars 15–16|Short reminders",
  "Cello|43|8|Mara|bars 41–42|Short reminders",
]

test "the cue sheet lists every cue, on the page and in its file" {
  tab = open_tab("/")
  tab.click("All cues")
  expect cue_sheet_rows(tab) == sample_cues
  tab.click("Download these rows")
  expect csv.rows(tab.downloads()[0].text(), ',')[1..].map(row => row.join("|")) == sample_cues
  tab.click("Show Horn at bar 21")
  expect read_all(tab, ".verdict") == ["Cued from Tobias in bars 17–20, by “Long rests”."]
}

test "the file has just the rows that a search finds, and quotes a name with a comma" {
  tab = open_tab("/")
  rename(tab, mara, "Mara, the Keeper")
  tab.click("All cues")
  tab.type(css(".cue-sheet input[type=search]"), "Trumpet")
  tab.click("Download these rows")
  expect tab.downloads()[0].text().lines() == [
    "Part,Enters at,Bars of rest,Source,Cue,Decided by",
    `Trumpet,29,28,"Mara, the Keeper",bars 25–28,Long rests`,
    `Trumpet,53,18,"Mara, the Keeper",bars 49–52,Long rests`,
    "Drums,31,6,Trumpet,bars 29–30,Short reminders",
  ]
}

test "a signpost has a line before its entrance's, which leads to its own bars" {
  tab = open_show(signposted(24))
  tab.click("All cues")
  expect cue_sheet_rows(tab)
    == sample_cues[..2]
      + ["Oboe|45|40|Mara|bars 29–30|Long rests (signpost)"]
      + sample_cues[2..9]
      + ["Trombone|31|30|Tobias|bars 17–18|Long rests (signpost)"]
      + sample_cues[9..]
  tab.click("Download these rows")
  expect tab.downloads()[0].text().lines().filter(line => line.starts_with("Oboe"))
    == ["Oboe,45,40,Mara,bars 29–30,Long rests (signpost)", "Oboe,45,40,Mara,bars 41–44,Long rests"]
  tab.click("Show Trombone at bar 17")
  expect read_all(tab, ".sheet h3") == ["Trombone"]
  expect read_all(tab, "#current-measure .numbers") == ["17"]
}

test "the warning leads to each entrance that has no source, until it's dealt with" {
  tab = open_tab("/")
  select(tab, "Horn", 37, 37)
  tab.click("p")
  select(tab, "Horn", 29, 35)
  tab.click("rest")
  for part in ["Horn", "Violin", "Horn"] {
    tab.click("2 entrances have no source")
    expect read_all(tab, ".sheet h3") == [part]
  }

  expect tab.is_visible("16 cues in all")
  tab.click("Use Clarinet as the source")
  tab.click("1 entrance has no source")
  tab.click("Give no cue here")
  expect tab.is_visible("17 cues in all") and read_all(tab, ".trouble").is_empty()
}

test "a silent show has an empty cue sheet" {
  tab = open_show(blank)
  tab.click("All cues")
  expect tab.is_visible("No entrance needs a cue yet.")
}

test "after a general pause, those who rested only in the pause have no source" {
  tab = open_tab("/")
  add_bars(tab, 6, before: 45)
  tab.click("All cues")
  expect cue_sheet_rows(tab).filter(row => row.contains("|51|")) == [
    "Oboe|51|46|Mara|bars 41–44|Long rests",
    "Clarinet|51|6|No source||Short reminders",
    "Piano|51|6|No source||Short reminders",
    "Violin|51|10|Cello|bars 43–44|Short reminders",
    "Cello|51|6|No source||Short reminders",
  ]
}

test "a run-up is part of its cue's line, on the page and in its file" {
  tab = open_show(ticked([new_tempo]))
  expect tab.is_visible("16 cues in all")
  tab.click("All cues")
  expect cue_sheet_rows(tab) == ["Flute|22|15|Piano|bars 17–21|New tempo"] + sample_cues[1..]
  tab.click("Download these rows")
  expect tab.downloads()[0].text().lines()[1] == "Flute,22,15,Piano,bars 17–21,New tempo"
}
