// Bars count from 1 in the expected texts, and from 0 everywhere else.
import ./part { Tally, all_parts, cue_count, part_for }
import ./rule { Signposting }
import ./sample { sample }
import ./sample_names {
  cello, clarinet, flute, id_of, long_rests, mara, new_tempo, oboe, piano, short_reminders, tobias,
}
import ./show { Show }
import ./signposts { Count, SignpostChoice }
import ./sketch { sketch }
import ./unused { Unused, unused_choices }
import ../helpers { ticked }
import ../words/bars { bar_numbers }

// The part's signposts and cues, in order.
fn cues_of(show: Show, row: Int) -> List<Text> {
  part_for(show, row).decisions
    .flat_map(it => it.cues())
    .map(it => "{show.score.players[it.source].name} {bar_numbers(it.from, it.to)}")
}

test "the flute's cue starts at B, and no other changes" {
  show = ticked([new_tempo])
  expect cues_of(sample, flute) == ["Piano 20–21", "Piano 47–48"]
  expect cues_of(show, flute) == ["Piano 17–21", "Piano 47–48"]
  expect part_for(show, flute).tally() == Tally { played: 22, rested: 27, cued: 7 }
  expect all_parts(show).filter(it => it.row != flute)
    == all_parts(sample).filter(it => it.row != flute)
  expect cue_count(all_parts(show)) == 16
}

test "only the box of the rule that gave the cue counts, and 4 bars is too far" {
  show = ticked([long_rests, short_reminders])
  expect all_parts(show) == all_parts(sample)
  expect cues_of(show, clarinet)[0] == "Mara 13–14"
}

test "a cue reaches back to the nearest mark, unless it starts at one" {
  (bar, mark, cue) =
    each((18, "X", "Piano 19–21"), (19, "X", "Piano 20–21"), (18, " ", "Piano 17–21"))
  var show = ticked([new_tempo])
  show.score.set_mark(bar, mark)
  expect cues_of(show, flute)[0] == cue
}

test "a cue that's chosen by hand isn't lengthened" {
  var show = ticked([new_tempo])
  show.choose(flute, 21, :source(id_of(cello), 2))
  expect cues_of(show, flute)[0] == "Cello 20–21"
}

// With "rit." on bar 39.
fn slowing(rules: [Int]) -> Show {
  var show = ticked(rules)
  show.score.set_tempo(38, "rit.")
  show
}

test "a cue reaches back to a tempo, even if its source is soft and drowned out there" {
  var show = slowing([long_rests])
  expect cues_of(show, oboe) == ["Mara 39–44"]
  expect cues_of(show, clarinet)[1] == "Mara 41–42" and cues_of(show, cello)[1] == "Mara 41–42"
  for bar in 38..40 {
    show.score.set_level(mara, bar, :pp)
    show.score.set_level(piano, bar, :ff)
  }

  expect cues_of(show, oboe) == ["Mara 39–44"]
}

test "a cue isn't lengthened at all if its source is silent in any bar of the run-up" {
  var show = ticked([new_tempo])
  show.score.set_level(piano, each(16, 17, 18), :rest)
  expect cues_of(show, flute)[0] == "Piano 20–21"
}

test "a cue that was cut short by a soft bar is lengthened from where it starts" {
  var show = ticked([new_tempo])
  show.rules[new_tempo].preferences = [:among([:player(id_of(piano))])]
  show.score.set_level(piano, 19, :pp)
  expect cues_of(show, flute)[0] == "Piano 21"
  show.score.set_mark(17, "X")
  expect cues_of(show, flute)[0] == "Piano 18–21"
}

test "a cue reaches the opening tempo or the start of its rest, but never leaves the rest" {
  var show = ticked([new_tempo])
  show.rules[new_tempo].conditions = [:rest_of(3)]
  expect cues_of(show, clarinet)[0] == "Piano 1–4"
  for bar in 6..16 { show.score.set_level(flute, bar, :p) }
  expect cues_of(show, flute)[0] == "Piano 17–21"
  show.score.set_level(flute, 16, :p)
  expect cues_of(show, flute)[0] == "Piano 20–21"
}

test "a rule's signposts go by the count that the longer cue leaves" {
  var show = slowing([])
  show.rules[long_rests].signposts = Signposting { length: 2, limit: 35 }
  expect cues_of(show, oboe) == ["Mara 29–30", "Mara 41–44"]
  show.rules[long_rests].starts_at_landmark = true
  expect cues_of(show, oboe) == ["Mara 39–44"] and part_for(show, oboe).flags().is_empty()
}

// Each is 2 bars after a mark that its source sounds from, and that's too early for a signpost.
test "a signpost isn't lengthened, whether it's by rule or by hand" {
  score = sketch([("Oboe", :woodwinds, ".......... 4"), ("Horn", :brass, "5555555555 5")])
  rule = Rule { id: 1, name: "", length: 1, starts_at_landmark: true }
  var show = Show { title: "", score, rules: [rule] }
  show.score.set_mark(2, "A")
  if each(true, false) {
    show.rules[0].signposts = Signposting { length: 1, limit: 8 }
  } else {
    show.set_signpost(0, 4, SignpostChoice { source: 2, length: 1 })
  }

  expect cues_of(show, 0) == ["Horn 5", "Horn 10"]
}

test "a flag ends where the longer cue starts" {
  var show = slowing([long_rests])
  show.rules[long_rests].requirements = [:one_of([:player(id_of(mara))])]
  show.rules[long_rests].signposts = Signposting { length: 2, limit: 8 }
  for bar in 16..38 { show.score.set_level(mara, bar, :rest) }
  expect cues_of(show, oboe) == ["Mara 9–10", "Mara 15–16", "Mara 39–44"]
  expect part_for(show, oboe).flags().map(it => it.count) == [Count { from: 16, to: 38 }]
}

test "a longer cue can take the room of a signpost by hand" {
  var show = slowing([])
  show.set_signpost(oboe, 34, SignpostChoice { source: id_of(clarinet), length: 2 })
  expect cues_of(show, oboe) == ["Clarinet 35–36", "Mara 41–44"]
  show.rules[long_rests].starts_at_landmark = true
  expect cues_of(show, oboe) == ["Mara 39–44"]
  expect unused_choices(show, all_parts(show))
    == [Unused { row: oboe, bar: 34, reason: :no_room, is_signpost: true }]
}

test "a cue before a general pause is lengthened by its own rule's box" {
  var show = ticked([new_tempo])
  show.insert_bars(21, 2)
  expect part_for(show, flute).decisions[1].outcome
    == :by_rule(long_rests, Cue { source: tobias, from: 17, to: 21 })
  show.rules[long_rests].starts_at_landmark = true
  expect cues_of(show, flute)[0] == "Tobias 17–21"
}
