import json
import ../music/part { all_parts }
import ../music/random_shows { long_show, random_show }
import ../music/show { read_show }
import ../music/unused { unused_choices }
import ./clauses { rule_words }
import ./cue_lines { cue_lines }
import ./reasons { reasons_at, verdict }
import ./signpost_reasons { flag_words, signpost_verdict, waiting_words, why_there }

// The proof that nothing panics ends at `all_parts`, and the page puts much more into words.
test "a file with a wrong number is refused, or else all of it can be shown" (
  seed: u64,
  place: u16,
  number: Int,
) {
  text = json.encode(if each(false, true) { long_show(seed) } else { random_show(seed) })
  digits = List.filled_by(text.size, at => Int(at)).filter(at => text[at].is_digit())
  at = digits[place % digits.size]
  show = read_show("{text[..at]}{number}{text[at + 1..]}") else return
  expect read_show(json.encode(show)) == show
  parts = all_parts(show)
  expect cue_lines(show, parts).all(line => 1 < line.bar <= show.score.bars.size)
  for rule in show.rules { expect not rule_words(rule, show.score).contains("Nobody") }
  for part in parts {
    for decision in part.decisions {
      expect reasons_at(show, part.row, decision.entrance.bar) is not none
      expect not verdict(decision.outcome, show).is_empty()
    }

    for flag in part.flags() { expect not flag_words(flag, show).is_empty() }
    for it in part.signposts() {
      expect not signpost_verdict(it, show).is_empty() and not why_there(it, show).is_empty()
    }
  }

  for it in unused_choices(show, parts).filter(it => it.is_signpost) {
    choice = show.signpost_at(it.row, it.bar) else panic("it's listed")
    words = waiting_words(show.score, parts[it.row], it.bar, choice)
    expect words.contains("no room") == (it.reason is :no_room)
  }
}
