// The page is compiled apart from the tests, and its build has been wrong where the code was proved
// (see music/layout.stet). So these compare what the page does with what the tests' build does.
import random
import test_tabs { BrowserTab, css }
import ./helpers { open_show, read_all }
import ./music/layout { Content, Measure }
import ./music/level { Level, dynamics }
import ./music/part { Part, all_parts }
import ./music/random_shows { random_show }
import ./music/sample { sample }
import ./music/score { Score }
import ./music/show { Show }
import ./words/bars { bar_numbers, bar_span }
import ./words/cue_lines { cue_lines }

with test_tabs

test "the page draws the parts that the proved code lays out, under the sample's rules" {
  set_time_limit(5m)
  expect_drawn(scrambled_sample(each(1, 2, 3)))
}

test "the page draws the parts that the proved code lays out, under any rules and choices" {
  set_time_limit(5m)
  expect_drawn(random_show(u64(each(0..24))))
}

fn scrambled_sample(seed: u64) -> Show {
  var show = sample, dice = random.new(seed)
  for _ in 0..300 {
    level = if dice.below(3) > 0 { Level.rest } else { dynamics[dice.below(dynamics.size)] }
    show.score.set_level(dice.below(12), dice.below(56), level)
  }

  show
}

fn expect_drawn(show: Show) {
  (tab, parts) = (open_show(show), all_parts(show))
  for part in parts {
    tab.click("{show.score.players[part.row].name} part")
    expect_sheet(tab, part.measures, show.score)
    expect_lane(tab, part, show.score)
  }

  expect_cue_sheet(tab, show)
}

fn expect_sheet(tab: BrowserTab, measures: [Measure], score: Score) {
  expect read_all(tab, ".numbers") == numbers_where(measures, _ => true)
  expect read_all(tab, ".measure:has(.slash) .numbers")
    == numbers_where(measures, it => it is :played(_))
  expect read_all(tab, ".measure:has(.cue-note) .numbers")
    == numbers_where(measures, it => it is :cued(_))
  expect read_all(tab, ".measure:has(.rest) .numbers") == numbers_where(measures, it => it is :rest)
  expect read_all(tab, ".measure")
    == List.filled_by(measures.size, at => writing_on(measures, at, score))

  for at, measure in measures {
    spoken = match measure.content {
      :played(level) => "play {level.name}"
      :rest => "rest {measure.to - measure.from}"
      :cued(source) => "cue from {score.players[source].name}"
    }

    expect tab.name_of(css(".measure:nth-child({at + 1})"))
      == "{bar_span(measure.from, measure.to)}: {spoken}"
  }
}

fn numbers_where(measures: [Measure], is_wanted: fn(Content) -> Bool) -> List<Text> {
  measures.filter(it => is_wanted(it.content)).map(it => bar_numbers(it.from, it.to))
}

// A dynamic or a source's name isn't repeated from the measure before.
fn writing_on(measures: [Measure], at: Int, score: Score) -> Text {
  Measure { from, to, content } = measures[at]
  is_repeated = at > 0 and measures[at - 1].content == content
  word: Text = match content {
    :rest => "{to - from}"
    :played(level) if not is_repeated => level.name
    :cued(source) if not is_repeated => score.players[source].name
    else => ""
  }

  bar = score.bars[from]
  [bar.mark, bar.tempo, word, bar_numbers(from, to)].filter(it => not it.is_blank()).join(" ")
}

// The chart's first two lanes are its ruler.
fn expect_lane(tab: BrowserTab, part: Part, score: Score) {
  var signs = List<Text>()
  for decision in part.decisions {
    if decision.outcome.cue() is some(cue) { signs.push(score.players[cue.source].name) }
    if decision.outcome is :no_source(_) { signs.push("!") }
  }

  expect read_all(tab, ".lane:nth-child({part.row + 3}) .span:not(.run)") == signs
}

fn expect_cue_sheet(tab: BrowserTab, show: Show) {
  tab.click("All cues")
  expect read_all(tab, "tbody tr > *") == cue_lines(show, all_parts(show))
    .flat_map(line => [line.part, "{line.bar}", "{line.rest}", line.source, line.span, line.reason])
}
