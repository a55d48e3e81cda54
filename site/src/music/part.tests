import ./pins { Pin }
import ./rule { Rule }
import ./score { max_bars }
import ./sketch { sketch }
import ./cue { Cue }

const singers = Rule { id: 1, name: "", requirements: [:one_of([:family(:voices)])] }
const loudest = Rule { id: 2, name: "", preferences: [:loudest] }
const from_horn = Cue { source: 1, from: 3, to: 5 }

fn quartet(rules: List<Rule>) -> Show {
  score = sketch([
    ("Oboe", :woodwinds, ".....4"),
    ("Horn", :brass, "555555"),
    ("Cello", :strings, ".22222"),
    ("Mara", :voices, "4444.."),
  ])
  Show { title: "", score, rules }
}

fn oboe_outcome(show: Show) -> Outcome { part_for(show, 0).decisions[0].outcome }

test "a rule that finds no source hands over to the next" {
  expect oboe_outcome(quartet([])) == :not_needed
  expect oboe_outcome(quartet([singers, singers])) == :no_source(0)
  expect oboe_outcome(quartet([singers, loudest, loudest])) == :by_rule(1, from_horn)
  expect part_for(quartet([loudest]), 0).tally() == Tally { played: 1, rested: 3, cued: 2 }
}

test "the last of many rules still gets its turn" {
  off = Rule { ..loudest, is_on: false }
  expect oboe_outcome(quartet(List.filled(40, singers) + [loudest])) == :by_rule(40, from_horn)
  expect oboe_outcome(quartet(List.filled(40, off) + [singers, singers])) == :no_source(40)
}

test "an entrance after the longest rest there can be gets its cue" {
  last = max_bars - 1
  score = sketch([("Oboe", :woodwinds, ".".repeat(last) + "4"), ("Horn", :brass, "5".repeat(last))])
  length = each(1, max_bars)
  cue = Cue { source: 1, from: max(last - length, 0), to: last }
  part = part_for(Show { title: "", score, rules: [Rule { ..loudest, length }] }, 0)
  expect part.decisions.map(it => it.outcome) == [:by_rule(0, cue)]
}

test "a player who comes in at every other bar gets a cue each time" {
  (oboe, horn) = (".4".repeat(max_bars / 2), "5.".repeat(max_bars / 2))
  score = sketch([("Oboe", :woodwinds, oboe), ("Horn", :brass, horn)])
  expect all_parts(Show { title: "", score, rules: [loudest] }).map(part => part.tally())
    == [Tally { played: 1000, cued: 1000 }, Tally { played: 1000, rested: 1, cued: 999 }]
}

test "a choice by hand beats the rules, but only for the bars in which its source sounds" {
  var show = quartet([loudest])
  show.choose(0, 5, :source(3, 9))
  expect oboe_outcome(show) == :by_hand(Cue { source: 2, from: 1, to: 5 })
  show.choose(0, 5, :source(4, 9))
  expect oboe_outcome(show) == :by_rule(0, from_horn)
  show.choose(0, 5, :no_cue)
  expect oboe_outcome(show) == :declined
  show.choose(0, 5, none)
  expect oboe_outcome(show) == :by_rule(0, from_horn)
}

test "a choice by hand follows its entrance through added and cut bars" {
  var show = quartet([loudest])
  show.choose(0, 5, :no_cue)
  show.insert_bars(5, 3)
  show.insert_bars(9, 1)
  expect oboe_outcome(show) == :declined
  show.remove_bars(6, 8)
  expect oboe_outcome(show) == :declined
  show.remove_bars(6, 7)
  expect show.entrance_pins.is_empty()
}

test "a new player inherits nothing from one who was removed" {
  var show = quartet([
    Rule {
      ..loudest,
      parts: [:player(2), :pit],
      requirements: [:none_of([:player(2)])],
      preferences: [:among([:player(2)])],
    },
  ])
  show.choose(0, 5, :source(2, 2))
  show.remove_player(1)
  expect show.entrance_pins.is_empty()
  expect show.rules == [Rule { ..loudest, requirements: [:none_of([])], preferences: [:among([])] }]
}

test "deleting a source doesn't uncover a second choice for the same entrance" {
  var show = quartet([loudest])
  show.choose(0, 5, :source(3, 2))
  show.entrance_pins.push(Pin { player: 1, bar: 5, choice: :no_cue })
  show.remove_player(2)
  expect oboe_outcome(show) == :by_rule(0, from_horn)
}

// The oboe rests from bar 1, counting from 0, and nobody sounds in bars 5 to 7.
fn with_pause(rule: Rule) -> Show {
  score = sketch([
    ("Oboe", :woodwinds, "4.... ... 4"),
    ("Horn", :brass, "5555. ... 5"),
    ("Cello", :strings, "22222 ... 2"),
    ("Mara", :voices, "...44 ... ."),
  ])
  Show { title: "", score, rules: [rule] }
}

test "a rule applies by the whole rest, and finds its source before the pause" {
  from_mara = Cue { source: 3, from: 3, to: 5 }
  expect oboe_outcome(with_pause(Rule { ..loudest, conditions: [:rest_of(7), :last_count_of(7)] }))
    == :by_rule(0, from_mara)
  expect oboe_outcome(with_pause(Rule { ..loudest, conditions: [:rest_of(8)] })) == :not_needed
  expect oboe_outcome(with_pause(Rule { ..loudest, length: 6, shortest: 6 }))
    == :by_rule(0, Cue { source: 2, from: 1, to: 5 })
}

test "a choice by hand has to sound in the bar before the pause" {
  var show = with_pause(loudest)
  show.choose(0, 8, :source(3, 3))
  expect oboe_outcome(show) == :by_hand(Cue { source: 2, from: 2, to: 5 })
  show.choose(0, 8, :source(2, 3))
  expect oboe_outcome(show) == :by_rule(0, Cue { source: 3, from: 3, to: 5 })
}

test "a rest that's all pause has nothing to cue, even by hand" {
  (oboe, horn) = each(("4..4", "5..5"), ("...4", "...5"))
  score = sketch([("Oboe", :woodwinds, oboe), ("Horn", :brass, horn)])
  var show = Show { title: "", score, rules: [loudest] }
  show.choose(0, 3, each(none, some(:source(2, 2))))
  expect oboe_outcome(show) == :no_source(0)
}
