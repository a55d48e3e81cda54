// A short way to write a score in source code, for the sample and the tests.
import ./level { Level }
import ./score { Family, Score }

// Each line has a character for each bar: a dot for a rest, or 1 to 6 for pp to ff. Spaces are only
// there for the eye.
pub fn sketch(lines: [(Str, Family, Str)]) -> Score {
  var score = Score(read_levels(lines[0].2).size, lines[0].0, lines[0].1)
  for row, (name, family, bars) in lines {
    if row > 0 { score.add_player(name, family) }
    for bar, level in read_levels(bars) { score.set_level(row, bar, level) }
  }

  score
}

fn read_levels(bars: Str) -> List<Level> {
  bars.bytes.filter(byte => byte != ' ').map(byte => Level.all[byte.to_digit(10) else 0])
}
