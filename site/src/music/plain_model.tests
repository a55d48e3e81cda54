// Checks whole parts against a slow, plain copyist that shares none of their code.
import ./level { Level }
import ./part { part_for }
import ./rule { Rule }
import ./score { Score }
import ./show { Show }
import ./sketch { sketch }

type Few = Int where 1 <= it <= 4

// One bar of a generated score. The soloist, whose part is checked, plays when `luck` is 1.
data Column { luck: Few, others: (Level, Level, Level), has_mark: Bool }

data Style { rest: Few, length: Few, shortest: Few, softest: Level }

fn score_of(columns: [Column]) -> Score {
  silence = ".".repeat(columns.size + 1)
  var score = sketch([("Solo", :brass, silence)])
  for name in ["A", "B", "C"] { score.add_player(name, :strings) }
  score.set_level(0, columns.size, :f)
  for bar, column in columns {
    if column.luck == 1 { score.set_level(0, bar, :f) }
    if column.has_mark { score.set_mark(bar, "X") }
    (a, b, c) = column.others
    for i, level in [a, b, c] { score.set_level(i + 1, bar, level) }
  }

  score
}

// Writes a word for each bar: "play", "rest", or the name of the source that's cued.
fn copied_by_hand(score: Score, style: Style) -> List<Text> {
  own = score.players[0].levels
  var words: List<Text> = own.map(level => if level == :rest { "rest" } else { "play" })
  var rested = 0
  for bar, level in own {
    if level != :rest and rested >= style.rest {
      (name, length) = best_source(score, style, bar, rested)
      for cued in bar - length..bar { words[cued] = name }
    }

    rested = if level == :rest { rested + 1 } else { 0 }
  }

  words
}

// Tries every cue in order of merit, and takes the first that's allowed.
fn best_source(score: Score, style: Style, bar: Int, rested: Int) -> (Text, Int) {
  longest = min(style.length, rested)
  for last_level in reverse Level.all {
    for length in reverse min(style.shortest, longest)..longest + 1 {
      for player in score.players {
        heard = player.levels[bar - length..bar]
        is_clear = heard.all(level => level != :rest and Int(level) >= Int(style.softest))
        if is_clear and heard.last() == last_level { return (player.name, length) }
      }
    }
  }

  ("", 0)
}

test "a part matches one that's copied by hand" (columns: List<Column>, style: Style) {
  score = score_of(columns)
  rule = Rule {
    id: 1,
    name: "",
    conditions: [:rest_of(style.rest)],
    length: style.length,
    shortest: style.shortest,
    requirements: [:at_least(style.softest)],
    preferences: [:loudest],
  }

  var words = List<Text>()
  for measure in part_for(Show { title: "", score, rules: [rule] }, 0).measures {
    for _ in measure.from..measure.to {
      words.push(match measure.content {
        :played(_) => "play"
        :rest => "rest"
        :cued(source) => score.players[source].name
      })
    }
  }

  expect words == copied_by_hand(score, style)
}
