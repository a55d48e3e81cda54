// Decides what happens at one entrance.
import json { Json }
import ./audition { audition, is_full_length, longest_cue, obeys, qualifies }
import ./cue { Cue }
import ./entrance { Entrance }
import ./pins { Sourced }
import ./rule { BarCount, Rule }
import ./run_up { has_mark_or_tempo, is_lengthened_from, with_run_up }
import ./score { Score }

// What a copyist has chosen by hand for one entrance, in place of the rules.
pub type Choice = no_cue | source(id: Int, length: BarCount)
pub Choice is Json

pub Choice is Sourced {
  fn source_id(self) -> Int? {
    if self is :source(id, _) { id } else { none }
  }
}

// A `rule` is a position in the list of rules.
pub type Outcome =
  | not_needed
  | by_rule(rule: Int, cue: Cue)
  | no_source(rule: Int)
  | by_hand(cue: Cue)
  | declined

pub fn Outcome.cue(self) -> Cue? {
  match self {
    :by_rule(_, cue) | :by_hand(cue) => cue
    else => none
  }
}

// A choice by hand comes first, but even that can't cue someone who is silent.
pub fn decide(score: Score, rules: [Rule], entrance: Entrance, choice: Choice?) -> Outcome {
  proved require entrance.is_in(score)

  claim if result.cue() is some(cue) { cue.leads_into(entrance, score) }
  claim result.is_due(score, rules, entrance, choice)

  if choice is some(:no_cue) { return :declined }
  if choice is some(:source(id, length)) and score.row_of(id) is some(source) {
    chosen = longest_cue(score, entrance, source, length, [])
    if chosen.bar_count() > 0 { return :by_hand(chosen) }
  }

  follow_rules(score, rules, entrance)
}

// The first rule that both asks for a cue and finds a source gives the cue.
fn follow_rules(score: Score, rules: [Rule], entrance: Entrance) -> Outcome {
  proved require entrance.is_in(score)

  claim result.follows(rules, score, entrance)

  var first_to_ask: Int? = none
  for at, rule in rules {
    if not rule.asks_for_cue(score, entrance) { continue }
    if audition(score, rule, entrance).first() is some(best) {
      return :by_rule(at, with_run_up(score, rule, entrance, best))
    }

    if first_to_ask is none { first_to_ask = at }
  }

  :no_source(first_to_ask else return :not_needed)
}

// A choice by hand is honored unless its source is silent where the cue would end, and the rules
// decide everything else.
pub spec fn Outcome.is_due(
  self,
  score: Score,
  rules: [Rule],
  entrance: Entrance,
  choice: Choice?,
) -> Bool {
  if choice is some(:no_cue) { return self is :declined }
  if choice is some(:source(id, length))
      and score.row_of(id) is some(source)
      and entrance.rest_from < entrance.cue_to
      and score.is_sounding(source, entrance.cue_to - 1) {
    return self is :by_hand(cue)
      and cue.source == source
      and cue.leads_into(entrance, score)
      and is_full_length(cue, length, [], score, entrance)
  }

  @follows(rules, score, entrance)
}

// A cue comes from the first rule that can give one. "No source" names the first rule that asks,
// and means that none can.
spec fn Outcome.follows(self, rules: [Rule], score: Score, entrance: Entrance) -> Bool {
  opaque  // The proofs about whole parts are much slower if they look inside this.

  match self {
    :not_needed => every rule in rules { not rule.asks_for_cue(score, entrance) }
    :no_source(at) => 0 <= at < rules.size
      and rules[at].asks_for_cue(score, entrance)
      and every i in 0..at { not rules[i].asks_for_cue(score, entrance) }
      and every i in 0..rules.size { not can_cue(rules[i], score, entrance) }
    :by_rule(at, cue) => 0 <= at < rules.size
      and rules[at].asks_for_cue(score, entrance)
      and cue.leads_into(entrance, score)
      and audition(score, rules[at], entrance).first() is some(chosen)
      and obeys(chosen, rules[at], score, entrance)
      and is_lengthened_from(cue, chosen, rules[at], score, entrance)
      and every i in 0..at { not can_cue(rules[i], score, entrance) }
    else => false
  }
}

spec fn can_cue(rule: Rule, score: Score, entrance: Entrance) -> Bool {
  rule.asks_for_cue(score, entrance)
    and any source in 0..score.players.size { qualifies(score, rule, entrance, source) }
}

// Whatever the boxes are, the same rule or choice decides, and a cue differs only in its start.
pub proof fn outcomes_match(
  score: Score,
  entrance: Entrance,
  choice: Choice?,
  rules: [Rule],
  outcome: Outcome,
  unticked: [Rule],
  plain: Outcome,
) {
  require entrance.is_in(score) and are_unticked(unticked, rules)
  require outcome.is_due(score, rules, entrance, choice)
  require plain.is_due(score, unticked, entrance, choice)

  claim outcome.at_most_lengthens(plain, rules, score)
}

// These are the same rules, with every box to start at a mark or tempo clear.
pub spec fn are_unticked(unticked: [Rule], rules: [Rule]) -> Bool {
  unticked.size == rules.size
    and every at, rule in rules { unticked[at] == Rule { ..rule, starts_at_landmark: false } }
}

// This is the outcome `plain`, except that a ticked rule's cue may start up to 3 bars earlier, at a
// mark or tempo. It says 3, and not `longest_run_up`, so that it checks that constant too.
pub spec fn Outcome.at_most_lengthens(self, plain: Outcome, rules: [Rule], score: Score) -> Bool {
  self == plain
    or (self is :by_rule(at, cue)
      and plain is :by_rule(plain_at, short)
      and at == plain_at
      and 0 <= at < rules.size
      and rules[at].starts_at_landmark
      and cue.source == short.source
      and cue.to == short.to
      and short.from - 3 <= cue.from < short.from
      and has_mark_or_tempo(score, cue.from))
}
