import ./entrance { entrances }
import ./sketch { sketch }

// The oboe comes in at bars 3, 9 and 12, counting from 0, after rests of 3, 5 and 2 bars.
fn trio() -> Score {
  var score = sketch([
    ("Oboe", :woodwinds, "...2 .....5 ..4 .."),
    ("Horn", :brass, "4444 444444 ... .."),
    ("Mara", :voices, ".... 333333 ... .."),
  ])
  score.set_tempo(0, "Andante")
  score.set_mark(7, "A")
  score.set_tempo(12, "Vivo")
  score
}

fn bars_asked(rule: Rule, row: Int = 0) -> List<Int> {
  score = trio()
  entrances(score, row).filter(it => rule.asks_for_cue(score, it)).map(it => it.bar)
}

fn when(conditions: List<Condition>) -> List<Int> {
  bars_asked(Rule { id: 1, name: "", conditions })
}

test "each condition picks out its own entrances" {
  expect when([]) == [3, 9, 12]
  expect when([:rest_of(3)]) == [3, 9]
  expect when([:rest_of(4)]) == [9]
  expect when([:last_count_of(2)]) == [3, 9, 12]
  expect when([:last_count_of(3)]) == [3]
  expect when([:tempo_change]) == [12]
  expect when([:first_entrance]) == [3]
  expect when([:exposed(0)]) == [12]
  expect when([:exposed(1)]) == [3, 12]
  expect when([:enters_at(:mf)]) == [9, 12]
}

test "all of a rule's conditions have to hold" {
  expect when([:rest_of(3), :enters_at(:mf)]) == [9]
}

test "a rule is only for its own parts, and only while it's on" {
  rule = Rule { id: 1, name: "" }
  expect bars_asked(rule, row: 2).is_empty()
  expect bars_asked(Rule { ..rule, parts: [:family(:voices)] }, row: 2) == [4]
  expect bars_asked(Rule { ..rule, parts: [:player(2), :player(3)] }, row: 2) == [4]
  expect bars_asked(Rule { ..rule, parts: [:player(2), :family(:brass)] }).is_empty()
  expect bars_asked(Rule { ..rule, parts: [] }).is_empty()
  expect bars_asked(Rule { ..rule, is_on: false }).is_empty()
}
