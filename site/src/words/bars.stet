// Wording for places in the score. People count bars from 1.
import ../music/score { Score }

pub fn bar_count(count: Int) -> Text { count.with_noun("bar", "bars") }

pub fn bar_numbers(from: Int, to: Int) -> Text {
  if to == from + 1 { "{to}" } else { "{from + 1}–{to}" }
}

pub fn bar_span(from: Int, to: Int) -> Text {
  noun = if to == from + 1 { "bar" } else { "bars" }
  "{noun} {bar_numbers(from, to)}"
}

expect bar_span(0, 1) == "bar 1"
expect bar_span(4, 8) == "bars 5–8"

// The music after a cut may still need the marks and tempos that went with it, and a tempo that
// has moved, such as a "rit.", may not be wanted there.
pub fn cut_words(score: Score, from: Int, to: Int) -> Text {
  marks = score.bars[from..to].count(bar => bar.has_mark())
  moved = score.tempo_that_outlives(from, to)
  tempos =
    score.bars[from..to].count(bar => bar.changes_tempo()) - (if moved is none { 0 } else { 1 })
  var lost = List<Text>()
  if marks > 0 {
    lost.push(marks.with_noun("rehearsal mark", "rehearsal marks"))
  }

  if tempos > 0 { lost.push(tempos.with_noun("tempo change", "tempo changes")) }
  along: Text = if lost.is_empty() { "" } else { ", along with {lost.join(" and ")}" }
  var words = "Cut {bar_span(from, to)}{along}."
  if moved is some(at) {
    words += " “{score.bars[at].tempo.trim()}” moved to bar {from + 1}."
  }

  words
}
