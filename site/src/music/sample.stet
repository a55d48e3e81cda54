// The shows that a copyist can start from.
import ./rule { Rule }
import ./show { Show }
import ./sketch { sketch }

pub const sample = lighthouse()

pub const blank = Show {
  title: "New show",
  score: sketch([
    ("Singer", :voices, ".".repeat(32)),
    ("Flute", :woodwinds, ""),
    ("Piano", :rhythm, ""),
  ]),
  rules: house_rules,
}

const house_rules: List<Rule> = [
  Rule {
    id: 1,
    name: "Long rests",
    conditions: [:rest_of(16)],
    length: 4,
    shortest: 2,
    requirements: [:at_least(:p), :not_covered],
    preferences: [:among([:family(:voices)]), :loudest],
  },
  Rule {
    id: 2,
    name: "New tempo",
    conditions: [:rest_of(12), :tempo_change],
    requirements: [:at_least(:p)],
    preferences: [:among([:family(:rhythm)]), :longest],
  },
  Rule {
    id: 3,
    name: "Short reminders",
    conditions: [:rest_of(6)],
    requirements: [:at_least(:p), :none_of([:family(:percussion)])],
    preferences: [:own_family, :loudest],
  },
]

fn lighthouse() -> Show {
  var score = sketch([
    ("Mara", :voices, "........ 33333344 ........ 44445555 ......22 2333.... 555566.."),
    ("Tobias", :voices, "........ ........ 444444.. ..445555 ........ ......33 555566.."),
    ("Flute", :woodwinds, "..2222.. ........ .....333 3...5555 55...... ........ 55556666"),
    ("Oboe", :woodwinds, "3333.... ........ ........ ........ ........ ....3333 55556666"),
    ("Clarinet", :woodwinds, "....3333 ......22 22222222 ....4444 4321.... ..112222 44446666"),
    ("Horn", :brass, "22...... ........ ....3333 33335555 544..... ......33 55556666"),
    ("Trumpet", :brass, "........ ........ ........ ....6666 66...... ........ ....6666"),
    ("Trombone", :brass, "........ ........ ........ ......66 66...... ........ 55556666"),
    ("Drums", :percussion, "........ ........ 22222222 ......55 6....... ......44 55556666"),
    ("Piano", :rhythm, "22222222 22222222 33333333 33335555 44..1111 11112222 55556666"),
    ("Violin", :strings, "11111111 ....2222 3333.... ........ ....2222 ....3333 55556666"),
    ("Cello", :strings, "22222222 ........ 33333333 33335555 44...... ..222222 55556666"),
  ])
  for (bar, mark) in [(8, "A"), (16, "B"), (28, "C"), (36, "D"), (48, "E")] {
    score.set_mark(bar, mark)
  }

  for (bar, tempo) in [
    (0, "Andante"), (16, "Con moto"), (33, "rit."), (36, "Colla voce"), (48, "Maestoso"),
  ] {
    score.set_tempo(bar, tempo)
  }

  Show { title: "No. 7, The Lighthouse Keeper", score, rules: house_rules }
}
