// Wording for places in the score. People count bars from 1.

pub fn bar_count(count: Int) -> Text { count.with_noun("bar", "bars") }

pub fn bar_numbers(from: Int, to: Int) -> Text {
  if to == from + 1 { "{to}" } else { "{from + 1}–{to}" }
}

pub fn bar_span(from: Int, to: Int) -> Text {
  noun = if to == from + 1 { "bar" } else { "bars" }
  "{noun} {bar_numbers(from, to)}"
}

expect bar_span(0, 1) == "bar 1"
expect bar_span(4, 8) == "bars 5–8"
