import ./sketch { sketch }

const band = sketch([
  ("Mara", :voices, "333333 ."),
  ("Flute", :woodwinds, "222222 ."),
  ("Horn", :brass, "....55 ."),
  ("Tuba", :brass, "66.66. ."),
  ("Oboe", :woodwinds, "...... 4"),
  ("Cello", :strings, "444244 ."),
])

const plain = Rule { id: 1, name: "", length: 3 }

// Returns each source that could cue the oboe, best first, with the length of its cue.
fn ranking(rule: Rule) -> Text {
  cues = audition(band, rule, Entrance { row: 4, rest_from: 0, cue_to: 6, bar: 6 })
  cues.map(cue => "{band.players[cue.source].name} {cue.bar_count()}").join(", ")
}

test "a source has to be sounding right up to the entrance" {
  expect ranking(plain) == "Mara 3, Flute 3, Cello 3, Horn 2"
  expect ranking(Rule { ..plain, shortest: 3 }) == "Mara 3, Flute 3, Cello 3"
  expect ranking(Rule { ..plain, length: 2, shortest: 9 }) == "Mara 2, Flute 2, Horn 2, Cello 2"
}

test "a cue is never longer than the rest" {
  expect ranking(Rule { ..plain, length: 9, shortest: 8 }) == "Mara 6, Flute 6, Cello 6"
}

test "a requirement has to be met in every bar of the cue" {
  expect ranking(Rule { ..plain, requirements: [:at_least(:mp)] }) == "Mara 3, Horn 2, Cello 2"
  expect ranking(Rule { ..plain, requirements: [:not_covered] }) == "Horn 2, Cello 1"
  expect ranking(Rule { ..plain, requirements: [:one_of([:pit])] }) == "Flute 3, Cello 3, Horn 2"
  expect ranking(Rule { ..plain, requirements: [:none_of([:player(1)]), :at_least(:mp)] })
    == "Horn 2, Cello 2"
}

test "each preference has its own favorite" {
  expect ranking(Rule { ..plain, preferences: [:loudest] }) == "Horn 2, Cello 3, Mara 3, Flute 3"
  expect ranking(Rule { ..plain, preferences: [:nearest] }) == "Cello 3, Horn 2, Flute 3, Mara 3"
  expect ranking(Rule { ..plain, preferences: [:own_family] }) == "Flute 3, Mara 3, Cello 3, Horn 2"
  expect ranking(Rule { ..plain, preferences: [:fresh_entry] })
    == "Horn 2, Mara 3, Flute 3, Cello 3"
}

test "a later preference only breaks the ties of an earlier one" {
  expect ranking(Rule { ..plain, preferences: [:longest, :loudest] })
    == "Cello 3, Mara 3, Flute 3, Horn 2"
  expect ranking(Rule { ..plain, preferences: [:among([:family(:voices)]), :loudest] })
    == "Mara 3, Horn 2, Cello 3, Flute 3"
}
