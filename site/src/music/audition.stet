// Tries everyone in the score as the source of one cue, by one rule.
import ./cue { Cue }
import ./entrance { Entrance }
import ./rule { Preference, Requirement, Rule, is_among }
import ./score { Score }

// Returns the cues that the rule allows, with the best first. A tie goes to the longer cue, and
// then to the source that's higher in the score.
pub fn audition(score: Score, rule: Rule, entrance: Entrance) -> List<Cue> {
  proved require entrance.is_in(score)

  claim every cue in result {
    cue.leads_into(entrance, score) and obeys(cue, rule, score, entrance)
  }

  // Nobody who qualifies is overlooked.
  claim every source in 0..score.players.size {
    if qualifies(score, rule, entrance, source) {
      any cue in result { cue.source == source }
    }
  }

  if entrance.last_heard() is none { return [] }
  var cues = List<Cue>()
  for source in 0..score.players.size {
    cue = longest_cue(score, entrance, source, rule.length, rule.requirements)
    if cue.bar_count() >= bars_needed(rule, entrance) { cues.push(cue) }
  }

  cues.sorted_by(cue => (demerits(score, rule, entrance, cue), cue.from))
}

// A rest that's shorter than the rule's shortest cue is cued all the way to its end or its pause.
fn bars_needed(rule: Rule, entrance: Entrance) -> Int {
  min(rule.fewest_bars(), entrance.cue_to - entrance.rest_from)
}

pub spec fn qualifies(score: Score, rule: Rule, entrance: Entrance, source: Int) -> Bool {
  from = max(entrance.rest_from, entrance.cue_to - min(rule.shortest, rule.length))
  from < entrance.cue_to
    and every bar in from..entrance.cue_to { will_do(score, rule.requirements, source, bar) }
}

pub spec fn obeys(cue: Cue, rule: Rule, score: Score, entrance: Entrance) -> Bool {
  is_full_length(cue, rule.length, rule.requirements, score, entrance)
    and (cue.to - cue.from >= min(rule.shortest, rule.length) or cue.from == entrance.rest_from)
    and every bar in cue.from..cue.to { will_do(score, rule.requirements, cue.source, bar) }
}

// The cue has the length that was asked for, unless the rest or its source goes no further back.
pub spec fn is_full_length(
  cue: Cue,
  length: Int,
  requirements: [Requirement],
  score: Score,
  entrance: Entrance,
) -> Bool {
  if cue.to - cue.from >= length { return cue.to - cue.from == length }
  cue.from == entrance.rest_from
    or (cue.from > 0 and not will_do(score, requirements, cue.source, cue.from - 1))
}

pub spec fn will_do(score: Score, requirements: [Requirement], source: Int, bar: Int) -> Bool {
  score.is_sounding(source, bar)
    and every requirement in requirements { is_met(requirement, score, source, bar) }
}

// Reaches back from the entrance or its pause for as long as the source will do, which may be no
// bars at all.
pub fn longest_cue(
  score: Score,
  entrance: Entrance,
  source: Int,
  length: Int,
  requirements: [Requirement],
) -> Cue {
  require length >= 1 and entrance.rest_from <= entrance.cue_to

  claim result.source == source and result.to == entrance.cue_to
  claim max(entrance.rest_from, entrance.cue_to - length) <= result.from <= result.to
  claim every bar in result.from..result.to { will_do(score, requirements, source, bar) }
  claim result.from == max(entrance.rest_from, entrance.cue_to - length)
    or not will_do(score, requirements, source, result.from - 1)

  earliest = max(entrance.rest_from, entrance.cue_to - length)
  var from = entrance.cue_to
  while from > earliest and objection(score, requirements, source, from - 1) is none { from -= 1 }
  Cue { source, from, to: entrance.cue_to }
}

// Returns the signposts that the rule allows in these bars of the entrance's rest, with the best
// first. They're never shortened, so a tie goes to the source that's higher in the score.
pub fn audition_signpost(
  score: Score,
  rule: Rule,
  entrance: Entrance,
  from: Int,
  length: Int,
) -> List<Cue> {
  require 0 <= entrance.row < score.players.size
  require 0 <= from < score.bars.size and 1 <= length <= score.bars.size - from

  claim every cue in result {
    cue.from == from and cue.to == from + length and suits(score, rule, cue.source, from, length)
  }

  claim if has_source(score, rule, from, length) { result.size > 0 }

  var cues = List<Cue>()
  for source in 0..score.players.size {
    cue = Cue { source, from, to: from + length }
    if first_fault(score, rule.requirements, cue) is none { cues.push(cue) }
  }

  cues.sorted_by(cue => demerits(score, rule, entrance, cue))
}

pub fn can_signpost(score: Score, rule: Rule, from: Int, length: Int) -> Bool {
  claim result == has_source(score, rule, from, length)

  for source in 0..score.players.size {
    cue = Cue { source, from, to: from + length }
    if first_fault(score, rule.requirements, cue) is none { return true }
  }

  false
}

pub spec fn has_source(score: Score, rule: Rule, from: Int, length: Int) -> Bool {
  opaque  // The proofs about where a signpost goes don't need to look inside this.

  any source in 0..score.players.size { suits(score, rule, source, from, length) }
}

pub spec fn suits(score: Score, rule: Rule, source: Int, from: Int, length: Int) -> Bool {
  every bar in from..from + length { will_do(score, rule.requirements, source, bar) }
}

// Returns the first of the cue's bars in which its source won't do, and why.
pub fn first_fault(score: Score, requirements: [Requirement], cue: Cue) -> (Int, Objection)? {
  claim (result is none)
    == every bar in cue.from..cue.to { will_do(score, requirements, cue.source, bar) }

  for bar in cue.from..cue.to {
    if objection(score, requirements, cue.source, bar) is some(reason) { return (bar, reason) }
  }

  none
}

pub type Objection = silent | breaks(Requirement)

// Returns the reason that a source can't be cued in this bar, if there is one.
pub fn objection(score: Score, requirements: [Requirement], source: Int, bar: Int) -> Objection? {
  if not score.is_sounding(source, bar) { return :silent }
  :breaks(try requirements.first_where(requirement => not is_met(requirement, score, source, bar)))
}

fn is_met(requirement: Requirement, score: Score, source: Int, bar: Int) -> Bool {
  loudness = score.level(source, bar).loudness()
  match requirement {
    :at_least(level) => loudness >= level.loudness()
    :not_covered => score.players.all(other => other.levels[bar].loudness() <= loudness + 1)
    :one_of(groups) => is_among(score.players[source], groups)
    :none_of(groups) => not is_among(score.players[source], groups)
  }
}

// Returns the preference that puts one cue ahead of another, or none if they tie on them all.
pub fn deciding_preference(
  score: Score,
  rule: Rule,
  entrance: Entrance,
  a: Cue,
  b: Cue,
) -> Preference? {
  try rule.preferences.first_where(
    it => demerit(it, score, entrance, a) != demerit(it, score, entrance, b)
  )
}

fn demerits(score: Score, rule: Rule, entrance: Entrance, cue: Cue) -> List<Int> {
  rule.preferences.map(preference => demerit(preference, score, entrance, cue))
}

// The lower this is, the better a cue suits the preference.
fn demerit(preference: Preference, score: Score, entrance: Entrance, cue: Cue) -> Int {
  source = score.players[cue.source]
  match preference {
    :among(groups) => unless(is_among(source, groups))
    :loudest => -source.levels[cue.to - 1].loudness()
    :own_family => unless(source.family == score.players[entrance.row].family)
    :fresh_entry => unless(not score.is_sounding(cue.source, cue.from - 1))
    :nearest => (cue.source - entrance.row).abs()
    :longest => -cue.bar_count()
  }
}

fn unless(is_preferred: Bool) -> Int {
  if is_preferred { 0 } else { 1 }
}
