// Explains what happened at an entrance: what each rule made of it, and how each source fared.
import ../music/audition { Objection, audition, deciding_preference, longest_cue, objection }
import ../music/cue { Cue }
import ../music/decision { Outcome, decide }
import ../music/entrance { Entrance, entrances }
import ../music/rule { BarCount, Rule }
import ../music/run_up { wanted_run_up }
import ../music/score { Bar, Score }
import ../music/show { Show }
import ./bars { bar_count, bar_span }
import ./clauses { condition_words, preference_words, run_up_reach }

// This is the length of a cue that's chosen by hand where no rule asks for one.
const usual_length = 2

// Someone who could be the source of a cue or a signpost, with a note on how they fared.
pub data Candidate { key row: Int, note: Text }

// Someone who sounds where an entrance's cue would end. Choosing them asks for `length` bars.
pub data Offer { candidate: Candidate, length: BarCount }

// `run_up` says why the rule's cue reached back to a mark or tempo, or what kept it from one.
pub data Reasons { steps: List<Text>, offers: List<Offer>, run_up: Text? }

pub fn verdict(outcome: Outcome, show: Show) -> Text {
  match outcome {
    :not_needed => "No rule asks for a cue here."
    :by_rule(at, cue) => "{cue_words(cue, show.score)}, by “{show.rules[at].label()}”."
    :no_source(at) => "“{show.rules[at].label()}” asks for a cue, but no source qualifies."
    :by_hand(cue) => "{cue_words(cue, show.score)}, by your choice."
    :declined => "You chose to give no cue here."
  }
}

fn cue_words(cue: Cue, score: Score) -> Text {
  "Cued from {score.players[cue.source].label()} in {bar_span(cue.from, cue.to)}"
}

// These are the rules' own reasons, whether or not a choice by hand has overruled them. Returns
// none if the player has no entrance at this bar.
pub fn reasons_at(show: Show, row: Int, bar: Int) -> Reasons? {
  entrance = try entrances(show.score, row).first_where(it => it.bar == bar)
  outcome = decide(show.score, show.rules, entrance, none)
  tried = if outcome is :by_rule(at, _) { at + 1 } else { show.rules.size }
  steps =
    show.rules[..tried].map(rule => "“{rule.label()}” {rule_step(rule, show.score, entrance)}.")
  offers = match outcome {
    :by_rule(at, _) | :no_source(at) => judged(show.score, show.rules[at], entrance)
    else => rows_heard(show.score, entrance)
      .map(it => Offer { candidate: Candidate { row: it, note: "" }, length: usual_length })
  }

  run_up = if outcome is :by_rule(at, _) {
    run_up_words(show.score, show.rules[at], entrance)
  } else {
    none
  }

  Reasons { steps, offers, run_up }
}

fn run_up_words(score: Score, rule: Rule, entrance: Entrance) -> Text? {
  proved require entrance.is_in(score)

  if not rule.starts_at_landmark { return none }
  chosen = try audition(score, rule, entrance).first()
  run_up = try wanted_run_up(score, rule, entrance, chosen)
  place = "bar {run_up.from + 1}, which has {landmark_words(score.bars[run_up.from])}"
  if run_up.first_silent_bar(score) is some(bar) {
    name = score.players[run_up.source].label()
    return "It can't reach back to {place}, because {name} is silent in bar {bar + 1}."
  }

  "It reaches back {bar_count(run_up.bar_count())} to {place}, "
    + "because “{rule.label()}” starts its cues {run_up_reach}."
}

fn landmark_words(bar: Bar) -> Text {
  var signs = List<Text>()
  if bar.has_mark() { signs.push("the mark “{bar.mark.trim()}”") }
  if bar.changes_tempo() { signs.push("the tempo “{bar.tempo.trim()}”") }
  signs.join(" and ")
}

fn rule_step(rule: Rule, score: Score, entrance: Entrance) -> Text {
  proved require entrance.is_in(score)

  if not rule.is_on { return "is switched off" }
  if not rule.is_for(score.players[entrance.row]) { return "isn't for this part" }
  if rule.conditions.first_where(it => not it.holds(score, entrance)) is some(unmet) {
    return "only applies when {condition_words(unmet)}"
  }

  if audition(score, rule, entrance).is_empty() { return "applies, but finds no source" }
  "applies, and finds a source"
}

fn rows_heard(score: Score, entrance: Entrance) -> List<Int> {
  bar = entrance.last_heard() else return []
  List.filled_by(score.players.size, row => Int(row)).filter(row => score.is_sounding(row, bar))
}

// Those who qualify come first, in order of merit.
fn judged(score: Score, rule: Rule, entrance: Entrance) -> List<Offer> {
  proved require entrance.is_in(score)

  ranked = audition(score, rule, entrance)
  var offers = ranked.map(cue => Offer {
    candidate: Candidate { row: cue.source, note: placing(score, rule, entrance, cue, ranked[0]) },
    length: cue.bar_count(),
  })

  for row in rows_heard(score, entrance) {
    if ranked.any(cue => cue.source == row) { continue }
    bar = longest_cue(score, entrance, row, rule.length, rule.requirements).from - 1
    reason =
      objection(score, rule.requirements, row, bar) else panic("something cut this cue short")
    candidate = Candidate { row, note: objection_words(reason, bar) }
    offers.push(Offer { candidate, length: rule.length })
  }

  offers
}

pub fn placing(score: Score, rule: Rule, entrance: Entrance, cue: Cue, best: Cue) -> Text {
  if cue == best { return "The rule's first choice" }
  if deciding_preference(score, rule, entrance, cue, best) is some(preference) {
    return "The rule prefers {preference_words(preference, score)}"
  }

  if cue.from > best.from {
    "Ties, but its cue is shorter"
  } else {
    "Ties, but is lower in the score"
  }
}

pub fn objection_words(reason: Objection, bar: Int) -> Text {
  match reason {
    :silent => "Silent in bar {bar + 1}"
    :breaks(:at_least(level)) => "Softer than {level.name} in bar {bar + 1}"
    :breaks(:not_covered) => "Drowned out in bar {bar + 1}"
    :breaks(:one_of(_)) | :breaks(:none_of(_)) => "Not allowed as a source"
  }
}
