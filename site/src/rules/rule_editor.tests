import test_tabs { BrowserTab, css, open_tab, role }
import ../helpers { choose_file, cued_bars, enter, open_show, read_all }
import ../music/sample { sample }
import ../music/sample_names { clarinet, id_of, long_rests, new_tempo, oboe }
import ../music/show { Show }
import ../music/signposts { SignpostChoice }

with test_tabs

fn open_new_rule() -> BrowserTab {
  tab = open_show(Show { ..sample, rules: [] })
  tab.click("Add a rule")
  tab
}

fn add(tab: BrowserTab, noun: Str, clause: Str) {
  tab.click("Add a {noun}")
  tab.click(clause)
}

fn pick(tab: BrowserTab, field: Str, name: Str) {
  tab.type(field, name.lower_ascii())
  tab.click(role(:option, name))
}

test "a rule is built clause by clause, and the part follows each one" {
  tab = open_new_rule()
  expect read_all(tab, ".sheet .source") == ["Mara"]
  add(tab, "requirement", "Is none of these…")
  pick(tab, "Barred sources", "Singers")
  expect read_all(tab, ".sheet .source") == ["Cello"]
  add(tab, "preference", "These players…")
  pick(tab, "Favorite sources", "Piano")
  expect read_all(tab, ".sheet .source") == ["Cello"]
  tab.click("Raise preference 2")
  expect read_all(tab, ".sheet .source") == ["Piano"]
  add(tab, "requirement", "Is loud enough")
  expect read_all(tab, ".sheet .source").is_empty()
  tab.type("Softest source", "p")
  expect read_all(tab, ".sheet .source") == ["Cello"]
  tab.click("Remove requirement 1")
  expect read_all(tab, ".sheet .source") == ["Mara"]
}

test "each condition's number is its exact limit" {
  // The oboe rests for 40 bars, the last 8 of them unbroken, and joins 4 others at mp.
  (clause, field, passing, failing) = each(
    ("The rest is long", "Bars of rest", "40", "41"),
    ("The count since the last mark or tempo is long", "Bars in the last count", "8", "9"),
    ("The entrance is exposed", "Others sounding", "4", "3"),
    ("The entrance is loud", "Softest entrance", "mp", "mf"),
  )
  tab = open_new_rule()
  tab.click("Remove condition 1")
  add(tab, "condition", clause)
  enter(tab, field, passing)
  expect read_all(tab, ".sheet .source") == ["Mara"]
  enter(tab, field, failing)
  expect read_all(tab, ".sheet .source").is_empty()
}

test "an entrance that's exposed to no others is one where the player enters alone" {
  tab = open_tab("/")
  tab.click("Edit clauses of Long rests")
  add(tab, "condition", "The entrance is exposed")
  enter(tab, "Others sounding", "0")
  expect read_all(tab, ".sentence")[long_rests]
    .contains("when the rest is at least 16 bars and the player enters alone,")
  expect read_all(tab, ".verdict") == ["Cued from Mara in bars 43–44, by “New tempo”."]
}

test "a cue's two lengths push each other along, and nonsense changes neither" {
  tab = open_new_rule()
  enter(tab, "Fewest bars of cue", "5")
  expect tab.value("Bars of cue") == "5"
  enter(tab, "Bars of cue", "3")
  expect tab.value("Fewest bars of cue") == "3"
  for nonsense in ["0", "", "many", "99999"] { enter(tab, "Bars of cue", nonsense) }
  expect read_all(tab, ".tally") == ["16 played + 37 counted + 3 cued = 56 bars"]
  tab.focus("Rule name")
  expect tab.value("Bars of cue") == "3"
}

test "singers get cues once a rule is for them" {
  tab = open_new_rule()
  tab.click("Tobias part")
  expect read_all(tab, ".sheet .source").is_empty()
  pick(tab, "Parts", "Singers")
  expect read_all(tab, ".sheet .source") == ["Mara", "Mara", "Oboe"]
}

test "a copy of a rule is edited on its own, and a deleted rule comes back with Undo" {
  tab = open_tab("/")
  tab.click("Edit clauses of New tempo")
  tab.click("Duplicate")
  expect tab.is_focused("Rule name")
  tab.type("Rule name", "Brass")
  expect read_all(tab, ".rule h3") == ["Long rests", "New tempo", "Short reminders", "Brass"]
  tab.click("Edit clauses of Long rests")
  tab.click("Delete")
  expect read_all(tab, ".rule h3") == ["New tempo", "Short reminders", "Brass"]
  tab.click("Undo")
  expect read_all(tab, ".rule h3")[0] == "Long rests"
}

fn add_signposts() -> BrowserTab {
  tab = open_tab("/")
  tab.click("Edit clauses of Long rests")
  tab.click("Add signposts")
  tab
}

test "signposts are added to a rule, counted as its cues, and taken out again" {
  tab = add_signposts()
  expect read_all(tab, ".sentence")[long_rests]
    .ends_with("the loudest. Add signposts of 2 bars, to keep counts within 24 bars.")
  expect read_all(tab, ".sheet .long .numbers")
    == ["5–8", "9–16", "17–28", "31–33", "34–36", "37–40"]
  expect cued_bars(tab) == ["29", "30", "41", "42", "43", "44"]
  expect read_all(tab, ".sheet .source") == ["Mara", "Mara"]
  expect read_all(tab, ".tally") == ["16 played + 34 counted + 6 cued = 56 bars"]
  expect tab.is_visible("18 cues in all") and read_all(tab, ".rule .badge")[long_rests] == "8 cues"
  enter(tab, "Longest count", "8")
  expect read_all(tab, ".sheet .source") == ["Mara", "Tobias", "Mara", "Trumpet", "Mara"]
  tab.reload()
  expect tab.is_visible("28 cues in all")
  tab.click("Edit clauses of Long rests")
  tab.click("Remove signposts")
  expect tab.is_visible("16 cues in all")
    and not read_all(tab, ".sentence")[long_rests].contains("signposts")
}

test "a signpost's length and the limit keep to their ranges" {
  (field, allowed, refused) = each(
    ("Bars of each signpost", "1", "0"),
    ("Bars of each signpost", "8", "9"),
    ("Longest count", "8", "7"),
    ("Longest count", "2000", "2001"),
  )
  tab = add_signposts()
  enter(tab, field, allowed)
  enter(tab, field, refused)
  tab.reload()
  tab.click("Edit clauses of Long rests")
  expect tab.value(field) == allowed
}

const start_earlier = "start at a mark or tempo up to 3 bars earlier"

fn tick(tab: BrowserTab, rule: Str) {
  tab.click("Edit clauses of {rule}")
  tab.click(start_earlier)
}

test "the box to start earlier is clear in the sample and in a new rule" {
  tab = open_tab("/")
  tab.click(
    each(
      "Edit clauses of Long rests",
      "Edit clauses of New tempo",
      "Edit clauses of Short reminders",
      "Add a rule",
    )
  )
  expect not tab.is_checked(start_earlier)
  expect not read_all(tab, ".sentence").any(it => it.contains("earlier"))
}

test "a ticked box is in its rule's sentence, its file and its duplicate, and can be cleared" {
  tab = open_tab("/")
  tick(tab, "New tempo")
  expect read_all(tab, ".sentence").map(it => it.contains("earlier")) == [false, true, false]
  expect read_all(tab, ".sentence")[new_tempo]
    .ends_with("the longest cue. Start at a mark or tempo up to 3 bars earlier.")
  for label in ["Done", "Save", "New", "Blank show"] { tab.click(label) }
  choose_file(tab, tab.downloads()[0].text())
  tab.click("Flute part")
  expect read_all(tab, ".tally") == ["22 played + 27 counted + 7 cued = 56 bars"]
  for label in ["Edit clauses of New tempo", "Duplicate"] { tab.click(label) }
  expect tab.value("Rule name") == "New tempo (copy)" and tab.is_checked(start_earlier)
  tick(tab, "New tempo")
  expect read_all(tab, ".sentence").map(it => it.contains("earlier")) == [false, false, false, true]
  expect read_all(tab, ".tally") == ["22 played + 30 counted + 4 cued = 56 bars"]
}

test "Undo clears the box, and gives a signpost back its room" {
  var show = sample
  show.score.set_tempo(38, "rit.")
  show.set_signpost(oboe, 34, SignpostChoice { source: id_of(clarinet), length: 2 })
  tab = open_show(show)
  tick(tab, "Long rests")
  expect cued_bars(tab) == ["39", "40", "41", "42", "43", "44"]
  tab.click("1 choice is unused")
  expect read_all(tab, "#unused-choices li > div") == ["Oboe, bar 35 (signpost) There's no room"]
  tab.click("Undo")
  expect cued_bars(tab) == ["35", "36", "41", "42", "43", "44"]
  expect not tab.is_checked(start_earlier) and read_all(tab, ".unused").is_empty()
}
