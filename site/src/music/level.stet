import json { Json }

// What someone does in one bar. The cases run from silence to the loudest dynamic.
pub type Level = rest | pp | p | mp | mf | f | ff
pub Level is Json

pub const dynamics: List<Level> = [:pp, :p, :mp, :mf, :f, :ff]

// A rest is 0, and each dynamic is one step louder than the one before.
pub fn Level.loudness(self) -> Int { Int(self) }

// Reads a cell of a spreadsheet, in which a rest may be left blank or written as a dash.
pub fn read_level(cell: Str) -> Level? {
  word = cell.trim().lower_ascii()
  if word is "" | "-" { :rest } else { Level.from_name(word) }
}

// Neighboring bars at one level. As everywhere in this program, `to` is the bar after the last.
pub data Run { from: Int, to: Int, level: Level }

// Returns the stretches in which a line is sounding, split wherever its dynamic changes.
pub fn runs(levels: [Level]) -> List<Run> {
  var found = List<Run>()
  for bar, level in levels {
    if level == :rest { continue }
    if bar > 0 and levels[bar - 1] == level {
      found[found.size - 1].to = bar + 1
    } else {
      found.push(Run { from: bar, to: bar + 1, level })
    }
  }

  found
}

expect runs([:rest, :rest]).is_empty()

expect runs([:p, :p, :f, :rest, :f]) == [
  Run { from: 0, to: 2, level: :p },
  Run { from: 2, to: 3, level: :f },
  Run { from: 4, to: 5, level: :f },
]
