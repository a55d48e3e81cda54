import ../music/part { all_parts, cue_count, cues_from_rule }
import ../music/rule { Rule }
import ../music/sketch { sketch }

test "each outcome is reported as itself, and only a missing source as “No source”" {
  score = sketch([
    ("Oboe", :woodwinds, ".4 ..4 ..4 ...4 ..4 ..4"),
    ("Horn", :brass, "55 555 555 5555 5.."),
  ])
  rules: List<Rule> = [
    Rule { id: 1, name: "Off", is_on: false },
    Rule { id: 2, name: "Two", conditions: [:rest_of(2)] },
  ]
  var show = Show { title: "", score, rules }
  show.choose(0, 7, :no_cue)
  show.choose(0, 11, :source(2, 1))

  parts = all_parts(show)
  expect as_csv(cue_lines(show, parts)).lines()[1..] == [
    "Oboe,5,2,Horn,bars 3–4,Two",
    "Oboe,8,2,No cue,,Your choice",
    "Oboe,12,3,Horn,bar 11,Your choice",
    "Oboe,15,2,Horn,bar 13,Two",
    "Oboe,18,2,No source,,Two",
  ]
  expect (cue_count(parts), cues_from_rule(parts, 0), cues_from_rule(parts, 1)) == (3, 0, 2)
}
