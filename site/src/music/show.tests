import ./sketch { sketch }

const trio = Show {
  title: "Trio",
  score: sketch([("Oboe", :woodwinds, "..4"), ("Horn", :brass, "555"), ("Mara", :voices, ".3.")]),
  rules: [Rule { id: 1, name: "", parts: [:player(1)], requirements: [:none_of([:player(3)])] }],
  entrance_pins: [Pin { player: 1, bar: 2, choice: :source(2, 1) }],
}

fn reopened(show: Show) -> Show {
  read_show(json.encode(show)) else panic("a show that was saved can be read")
}

test "a show reads back as it was saved" { expect reopened(trio) == trio }

test "a file in which two rules share an id isn't read" {
  expect read_show(json.encode(Show { ..trio, rules: trio.rules + trio.rules })) is none
}

test "bars can be added to a file that has a choice outside its score" {
  stray = Pin { player: 1, bar: each(Int.max_value(), 3, -1), choice: Choice.no_cue }
  var show = reopened(Show { ..trio, entrance_pins: [stray] + trio.entrance_pins })
  show.insert_bars(0, 1)
  expect show.entrance_pins.map(pin => pin.bar) == [3]
}

test "a new player inherits nothing from a file that names someone who isn't in it" {
  rule = Rule {
    id: 1,
    name: "",
    parts: [:player(4), :player(2)],
    requirements: [:one_of([:player(5), :pit]), :none_of([:player(6)])],
    preferences: [:among([:player(7)])],
  }

  pins: List<Pin<Choice>> = [
    Pin { player: 4, bar: 2, choice: :no_cue },
    Pin { player: 1, bar: 2, choice: :source(4, 1) },
  ]

  var show = reopened(Show { ..trio, rules: [rule], entrance_pins: pins })
  show.score.add_player("Harp", :strings)
  expect show.score.players[3].id == 4 and show.entrance_pins.is_empty()
  expect show.rules == [
    Rule {
      ..rule,
      parts: [:player(2)],
      requirements: [:one_of([:pit]), :none_of([])],
      preferences: [:among([])],
    },
  ]
}

test "a show that was saved before there were signposts opens with none" {
  show = read_show(
    `{"title":"","score":{"bars":[{}],"players":[{"id":1,"name":"","family":"brass",`
      + `"levels":["p"]}]},"rules":[{"id":1,"name":""}],"pins":[]}`
  ) else panic("it can be read")
  expect show.signpost_pins.is_empty() and show.rules[0].signposts is none
}

test "a rule that was saved before cues could start at a mark opens with its box clear" {
  older = json.encode(trio).replace(`"starts_at_landmark":false,`, "")
  expect not older.contains("starts_at_landmark")
  expect read_show(older) == trio and not trio.rules[0].starts_at_landmark
}

test "a signpost is dropped from a file that hasn't its bar, player or source, or has it twice" {
  good = Pin { player: 1, bar: 1, choice: SignpostChoice { source: 2, length: 8 } }
  stray = each(
    Pin { ..good, bar: Int.max_value() },
    Pin { ..good, bar: -1 },
    Pin { ..good, player: 4 },
    Pin { ..good, bar: 0, choice: SignpostChoice { source: 4, length: 1 } },
    Pin { ..good, choice: SignpostChoice { source: 3, length: 1 } },
  )
  expect reopened(Show { ..trio, signpost_pins: [good, stray] }).signpost_pins == [good]
}
