// The page is compiled apart from the tests, and its build has been wrong where the code was proved
// (see music/layout.stet). So these compare what the page does with what the tests' build does.
import json
import random
import test_tabs { BrowserTab, css }
import ./helpers { cue_sheet_rows, cued_bars, lane, open_show, read_all, select }
import ./music/layout { Content, Measure }
import ./music/level { Level, dynamics }
import ./music/part { Part, all_parts }
import ./music/random_shows { long_show, random_show, unticked }
import ./music/sample { sample }
import ./music/sample_names { cello, flute, id_of, long_rests, oboe, piano, tobias }
import ./music/score { Score }
import ./music/show { Show }
import ./music/signposts { SignpostChoice }
import ./music/unused { unused_choices }
import ./words/bars { bar_numbers, bar_span }
import ./words/cue_lines { cue_lines }

with test_tabs

test "the page draws the parts that the proved code lays out, under the sample's rules" {
  set_time_limit(5m)
  expect_drawn(scrambled_sample(each(1, 2, 3)))
}

test "the page draws the parts that the proved code lays out, under any rules and choices" {
  set_time_limit(5m)
  expect_drawn(random_show(u64(each(0..24))))
}

test "the page draws the signposts and flags that the proved code places" {
  set_time_limit(5m)
  expect_drawn(long_show(u64(each(0..16))))
}

test "the page draws the run-ups that the proved code adds" {
  set_time_limit(5m)
  var show = scrambled_sample(each(1, 2))
  for edit rule in show.rules { rule.starts_at_landmark = true }
  for bar in 0..56 by 5 { show.score.set_mark(bar, "X") }
  expect all_parts(show) != all_parts(unticked(show))
  expect_drawn(show)
}

test "the page adds and cuts bars as the proved code does" {
  var show = sample_with_choices()
  tab = open_show(show)
  select(tab, "Oboe", 10, 12)
  tab.click("Add or cut bars")
  tab.click("Before bar 10")
  show.insert_bars(9, 4)
  expect saved_exactly(tab) == show
  select(tab, "Oboe", 20, 22)
  tab.click("Add or cut bars")
  tab.click("Cut bars 20–22 from every part")
  show.remove_bars(19, 22)
  expect saved_exactly(tab) == show
  tab.click("Add or cut bars")
  tab.click("At the end")
  show.insert_bars(57, 4)
  expect saved_exactly(tab) == show
  for _ in 0..3 { tab.click("Undo") }
  expect saved_exactly(tab) == sample_with_choices()
}

test "the page moves, deletes and adds players as the proved code does" {
  var show = sample_with_choices()
  tab = open_show(show)
  tab.click("Players")
  for (from, key, to) in [(tobias, "down", oboe), (cello, "up", piano)] {
    tab.press_in(css(".players > li:nth-child({from + 1}) > button"), "space")
    for pressed in [key, key, "space"] { tab.press(pressed) }
    show.move_player(from, to)
    expect saved_exactly(tab) == show
  }

  tab.click("Delete Flute")
  show.remove_player(show.score.row_of(id_of(flute)) else panic("it has only moved"))
  expect saved_exactly(tab) == show
  tab.click("Add a player")
  show.score.add_player("", :woodwinds)
  expect saved_exactly(tab) == show
}

// This is stricter than `kept`, which reads as the page does, and so drops any stray choice or name
// that an edit has wrongly left behind.
fn saved_exactly(tab: BrowserTab) -> Show? {
  json.try_decode<Show>(try tab.stored(:unsent, "show"))
}

// Every bar and every player has a choice and a signpost by hand, and a rule names the flute.
fn sample_with_choices() -> Show {
  var show = sample
  for bar in 0..56 {
    show.choose(bar % 12, bar, if bar % 5 == 0 { :no_cue } else { :source(bar % 7 + 1, 2) })
    show.set_signpost(bar % 12, bar, SignpostChoice { source: bar % 11 + 1, length: 2 })
  }

  show.rules[long_rests].preferences.push(:among([
    :pit,
    :player(id_of(flute)),
    :player(id_of(oboe)),
  ]))
  show
}

fn scrambled_sample(seed: u64) -> Show {
  var show = sample, dice = random.new(seed)
  for _ in 0..300 {
    level = if dice.below(3) > 0 { Level.rest } else { dynamics[dice.below(dynamics.size)] }
    show.score.set_level(dice.below(12), dice.below(56), level)
  }

  show
}

fn expect_drawn(show: Show) {
  (tab, parts) = (open_show(show), all_parts(show))
  for part in parts {
    tab.click("{show.score.players[part.row].name} part")
    expect_sheet(tab, part.measures, show.score)
    expect_lane(tab, part, show.score)
  }

  expect_cue_sheet(tab, show)
  expect_unused(tab, show)
}

fn expect_sheet(tab: BrowserTab, measures: [Measure], score: Score) {
  expect read_all(tab, ".numbers") == numbers_where(measures, _ => true)
  expect read_all(tab, ".measure:has(.slash) .numbers")
    == numbers_where(measures, it => it is :played(_))
  expect cued_bars(tab) == numbers_where(measures, it => it is :cued(_))
  expect read_all(tab, ".measure:has(.rest) .numbers") == numbers_where(measures, it => it is :rest)
  expect read_all(tab, ".measure")
    == List.filled_by(measures.size, at => writing_on(measures, at, score))

  for at, measure in measures {
    spoken = match measure.content {
      :played(level) if measure.says_play => "play {level.name}, after the cue"
      :played(level) => "play {level.name}"
      :rest if measure.is_labelled_pause => "rest {measure.to - measure.from}, general pause"
      :rest => "rest {measure.to - measure.from}"
      :cued(source) => "cue from {score.players[source].name}"
    }

    expect tab.name_of(css(".measure:nth-child({at + 1})"))
      == "{bar_span(measure.from, measure.to)}: {spoken}"
  }
}

fn numbers_where(measures: [Measure], is_wanted: fn(Content) -> Bool) -> List<Text> {
  measures.filter(it => is_wanted(it.content)).map(it => bar_numbers(it.from, it.to))
}

// A dynamic or a source's name isn't repeated from the measure before.
fn writing_on(measures: [Measure], at: Int, score: Score) -> Text {
  Measure { from, to, content, is_labelled_pause, says_play } = measures[at]
  is_repeated = at > 0 and measures[at - 1].content == content
  word: Text = match content {
    :rest if is_labelled_pause => "{to - from} G.P."
    :rest => "{to - from}"
    :played(level) if not is_repeated => level.name
    :cued(source) if not is_repeated => score.players[source].name
    else => ""
  }

  bar = score.bars[from]
  play = if says_play { "Play" } else { "" }
  [bar.mark, bar.tempo, play, word, bar_numbers(from, to)].filter(it => not it.is_blank()).join(" ")
}

fn expect_lane(tab: BrowserTab, part: Part, score: Score) {
  var signs = List<Text>()
  for decision in part.decisions {
    for flag in decision.signage.flags { signs.push("{flag.count.to - flag.count.from} to count") }
    for it in decision.signage.signposts { signs.push(score.players[it.cue.source].name) }
    if decision.outcome.cue() is some(cue) { signs.push(score.players[cue.source].name) }
    if decision.outcome is :no_source(_) { signs.push("!") }
  }

  expect read_all(tab, "{lane(part.row)} .span:not(.run)") == signs
}

fn expect_cue_sheet(tab: BrowserTab, show: Show) {
  tab.click("All cues")
  var rows = cue_sheet_rows(tab)
  while tab.is_visible("Next page") and tab.is_enabled("Next page") {
    tab.click("Next page")
    rows += cue_sheet_rows(tab)
  }

  expect rows == cue_lines(show, all_parts(show))
    .map(line => "{line.part}|{line.bar}|{line.rest}|{line.source}|{line.span}|{line.reason}")
}

fn expect_unused(tab: BrowserTab, show: Show) {
  lines = unused_choices(show, all_parts(show)).map(it => {
    reason = match it.reason {
      :no_entrance => "There's no entrance there"
      :no_room => "There's no room"
      :silent_source => "The source is silent"
    }

    kind = if it.is_signpost { " (signpost)" } else { "" }
    "{show.score.players[it.row].name}, bar {it.bar + 1}{kind} {reason}"
  })

  if lines.is_empty() {
    expect read_all(tab, ".unused").is_empty()
    return
  }

  tab.click("{lines.size.with_noun("choice is", "choices are")} unused")
  expect read_all(tab, "#unused-choices li > div") == lines
}
