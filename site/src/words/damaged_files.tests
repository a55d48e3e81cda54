import json
import ../music/part { all_parts }
import ../music/random_shows { random_show }
import ../music/show { read_show }
import ./clauses { rule_words }
import ./cue_lines { cue_lines }
import ./reasons { reasons_at, verdict }

// The proof that nothing panics ends at `all_parts`, and the page puts much more into words.
test "a file with a wrong number is refused, or else all of it can be shown" (
  seed: u64,
  place: u16,
  number: Int,
) {
  text = json.encode(random_show(seed))
  digits = List.filled_by(text.size, at => Int(at)).filter(at => text[at].is_digit())
  at = digits[place % digits.size]
  show = read_show("{text[..at]}{number}{text[at + 1..]}") else return
  expect read_show(json.encode(show)) == show
  parts = all_parts(show)
  expect cue_lines(show, parts).all(line => 1 < line.bar <= show.score.bars.size)
  for rule in show.rules { expect not rule_words(rule, show.score).contains("Nobody") }
  for part in parts {
    for decision in part.decisions {
      expect reasons_at(show, part.row, decision.entrance.bar) is not none
      expect not verdict(decision.outcome, show).is_empty()
    }
  }
}
