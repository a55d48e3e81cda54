// Breaks up the count before one entrance with signposts, and flags what's still too long.
import json { Json }
import ./audition { audition_signpost, can_signpost, has_source, suits }
import ./cue { Cue }
import ./decision { Outcome }
import ./entrance { Entrance }
import ./pins { Sourced }
import ./rule { Rule, SignpostLength, Signposting }
import ./score { Score, max_bars }
import ./show { Show }

// A signpost needs this many counted bars on each side. The specs and proofs write 4 on purpose: if
// they read this constant, a slip here would change the rule and its check together.
pub const margin = 4

// A run of counted bars, across marks and tempos, up to the next cue or entrance.
pub data Count { from: Int, to: Int }

pub fn Count.bar_count(self) -> Int { @to - @from }
pub fn Count.covers(self, bar: Int) -> Bool { @from <= bar < @to }

// A signpost in these bars would leave enough of the count on each side.
pub fn Count.fits_with_margins(self, from: Int, length: Int) -> Bool {
  @from <= from - margin and from + length + margin <= @to
}

// A signpost that a copyist has asked for by hand, from the player whose id is `source`.
pub data SignpostChoice { source: Int, length: SignpostLength }
pub SignpostChoice is Json

pub SignpostChoice is Sourced {
  fn source_id(self) -> Int? { @source }
}

// A `rule` is a position in the list of rules, and `count` is the one that it had to break up.
pub type Placer = by_hand | by_rule(rule: Int, count: Count)

pub data Signpost { cue: Cue, placer: Placer }

// The player in `row` has a count that's over the rule's limit.
pub data Flag { row: Int, count: Count, rule: Int }

// What one rest has along the way, in order of bars.
pub data Signage { signposts: List<Signpost> = [], flags: List<Flag> = [] }

// All that's counted before an entrance's cue, or before the entrance if it has none.
pub fn whole_count(entrance: Entrance, outcome: Outcome) -> Count {
  claim result.from == entrance.rest_from
  claim result.to
    == if outcome is :by_rule(_, cue) | :by_hand(cue) { cue.from } else { entrance.bar }

  Count { from: entrance.rest_from, to: outcome.cue()?.from else entrance.bar }
}

// The player's signposts by hand go in first, and the rule takes the counts that they leave.
// `chosen` has them by bar, so that the show's list isn't searched at every bar.
pub fn signage_for(
  show: Show,
  entrance: Entrance,
  outcome: Outcome,
  chosen: Map<Int, SignpostChoice>,
) -> Signage {
  proved require entrance.is_in(show.score)
  proved require if outcome.cue() is some(cue) { cue.leads_into(entrance, show.score) }
  proved require every bar: Int { chosen.get(bar) == show.signpost_at(entrance.row, bar) }

  claim are_sound(result.signposts, show.score, whole_count(entrance, outcome))
  claim result.honors(show, entrance, outcome)
  claim result.follows(show.rules, show.score, entrance, outcome)

  Show { score, rules, .. } = show
  whole = whole_count(entrance, outcome)
  own = usable_by_hand(score, whole, chosen)
  (at, plan) = plan_for(score, rules, entrance, outcome) else return Signage { signposts: own }
  signposts = fill_between(own, whole, score, entrance, rules[at], at, plan)
  Signage { signposts, flags: flags_left(signposts, whole, entrance.row, at, plan) }
}

// Returns the signposts by hand, along with those that the rule in position `at` puts around them.
fn fill_between(
  own: [Signpost],
  whole: Count,
  score: Score,
  entrance: Entrance,
  rule: Rule,
  at: Int,
  plan: Signposting,
) -> List<Signpost> {
  proved require entrance.is_in(score) and 0 <= whole.from <= whole.to <= score.bars.size
  proved require are_sound(own, score, whole) and every it in own { it.placer is :by_hand }

  claim are_sound(result, score, whole)
  claim every it in own { result.has(it) }
  claim every it in result {
    own.has(it) or (it.placer is :by_rule(giver, _) and giver == at)
  }

  claim every it in result { was_left_by(own, it.placer, whole) }
  claim every i in 0..result.size { follows_steps(i, result, whole, score, rule, plan) }
  claim every i in 0..=result.size {
    is_settled(count_before(i, result, whole), score, rule, plan)
  }

  var signposts = List<Signpost>(), from = whole.from, own_passed = 0
  loop {
    invariant from == (signposts.last()?.cue.to else whole.from)
    invariant if own_passed < own.size { from + 4 <= own[own_passed].cue.from }
    invariant every i in 0..own_passed { signposts.has(own[i]) and own[i].cue.to <= from }
    invariant every it in signposts { was_left_by(own, it.placer, whole) }
    invariant every it in signposts {
      own.has(it) or (it.placer is :by_rule(giver, _) and giver == at)
    }

    count = Count { from, to: own.get(own_passed)?.cue.from else whole.to }
    if next_by_rule(score, rule, plan, entrance, count) is some(cue) {
      signposts.push(Signpost { cue, placer: :by_rule(at, count) })
      from = cue.to
    } else {
      next = own.get(own_passed) else return signposts
      signposts.push(next)
      from = next.cue.to
      own_passed += 1
    }
  }
}

// The earliest goes in first, and may leave no room for the next.
fn usable_by_hand(score: Score, whole: Count, chosen: Map<Int, SignpostChoice>) -> List<Signpost> {
  proved require 0 <= whole.from <= whole.to <= score.bars.size

  claim are_sound(result, score, whole)
  claim every it in result {
    it.placer is :by_hand and is_as_chosen(it.cue, chosen.get(it.cue.from), score)
  }

  claim every bar in whole.from..whole.to { is_honored(chosen.get(bar), bar, result, score, whole) }

  if chosen.size == 0 { return [] }
  var signposts = List<Signpost>(), left = whole
  for bar in whole.from..whole.to {
    invariant left.to == whole.to and left.from == (signposts.last()?.cue.to else whole.from)
    invariant every it in signposts { it.cue.from < bar and it.cue.to <= left.from }
    invariant are_sound(signposts, score, whole)
    invariant every it in signposts {
      it.placer is :by_hand and is_as_chosen(it.cue, chosen.get(it.cue.from), score)
    }

    invariant every passed in whole.from..bar {
      is_honored(chosen.get(passed), passed, signposts, score, whole)
    }

    choice = chosen.get(bar) else continue
    cue = choice.cue_at(bar, score) else continue
    if left.fits_with_margins(bar, choice.length) {
      signposts.push(Signpost { cue, placer: :by_hand })
      left.from = cue.to
    }
  }

  signposts
}

// Returns none unless the source sounds throughout.
fn SignpostChoice.cue_at(self, bar: Int, score: Score) -> Cue? {
  claim (result is not none) == @is_heard(bar, score)

  cue = Cue { source: try score.row_of(@source), from: bar, to: bar + @length }
  if cue.first_silent_bar(score) is none { cue } else { none }
}

// Only an earlier signpost by hand can be in the way, since all the others go in afterward.
pub fn Signage.blocks_signpost_at(self, bar: Int) -> Bool {
  @signposts.any(it => it.placer is :by_hand and it.cue.from < bar and bar - margin < it.cue.to)
}

// Finds the first rule that applies and has signposts. "Give no cue here" turns them all away.
fn plan_for(
  score: Score,
  rules: [Rule],
  entrance: Entrance,
  outcome: Outcome,
) -> (Int, Signposting)? {
  proved require entrance.is_in(score)

  claim match result {
    some((at, plan)) =>
      keeps_count(rules, at, score, entrance, outcome) and rules[at].signposts == plan
    none => every at in 0..rules.size { not keeps_count(rules, at, score, entrance, outcome) }
  }

  if outcome is :declined { return none }
  for at, rule in rules {
    if rule.signposts is some(plan) and rule.asks_for_cue(score, entrance) { return (at, plan) }
  }

  none
}

// Returns the first signpost that the rule puts into this count, if it needs one and one fits.
fn next_by_rule(
  score: Score,
  rule: Rule,
  plan: Signposting,
  entrance: Entrance,
  count: Count,
) -> Cue? {
  proved require entrance.is_in(score) and 0 <= count.from <= count.to <= score.bars.size

  claim match result {
    some(cue) => is_next_in(count, cue, score, rule, plan)
    none => is_settled(count, score, rule, plan)
  }

  if count.bar_count() <= plan.limit { return none }
  bar = try best_bar(score, rule, plan, count)
  try audition_signpost(score, rule, entrance, bar, plan.length).first()
}

fn best_bar(score: Score, rule: Rule, plan: Signposting, count: Count) -> Int? {
  proved require 0 <= count.from <= count.to <= score.bars.size

  claim match result {
    some(bar) => is_best(bar, count, score, rule, plan)
    none => every bar in count.from..count.to { not is_possible(bar, count, score, rule, plan) }
  }

  (first, last) = (count.from + margin, count.to - margin - plan.length)
  last_in_limit = min(last, count.from + plan.limit)
  for bar in reverse first..=last_in_limit {
    invariant every later in bar + 1..=last_in_limit {
      not score.bars[later].is_landmark() or not has_source(score, rule, later, plan.length)
    }

    if score.bars[bar].is_landmark() and can_signpost(score, rule, bar, plan.length) { return bar }
  }

  for bar in reverse first..=last_in_limit {
    invariant every later in bar + 1..=last_in_limit {
      not has_source(score, rule, later, plan.length)
    }

    if can_signpost(score, rule, bar, plan.length) { return bar }
  }

  for bar in last_in_limit + 1..=last {
    invariant every other in first..bar { not has_source(score, rule, other, plan.length) }

    if can_signpost(score, rule, bar, plan.length) { return bar }
  }

  none
}

// Flags the counts before, between and after the signposts that are over the limit.
fn flags_left(
  signposts: [Signpost],
  whole: Count,
  row: Int,
  rule: Int,
  plan: Signposting,
) -> List<Flag> {
  proved require 0 <= whole.from <= whole.to <= max_bars
  proved require every it in signposts { 0 <= it.cue.from <= it.cue.to <= max_bars }

  claim are_just_the_long_counts(result, signposts, whole, row, rule, plan)

  var flags = List<Flag>()
  for i in 0..=signposts.size {
    count = Count {
      from: if i == 0 { whole.from } else { signposts[i - 1].cue.to },
      to: if i == signposts.size { whole.to } else { signposts[i].cue.from },
    }

    if count.bar_count() > plan.limit { flags.push(Flag { row, count, rule }) }
  }

  flags
}

// The rest's signposts by rule and its flags all come from the rule that keeps its count. Each of
// those signposts follows the steps, and that rule has nothing more to add.
pub spec fn Signage.follows(
  self,
  rules: [Rule],
  score: Score,
  entrance: Entrance,
  outcome: Outcome,
) -> Bool {
  opaque  // The proofs about whole parts are much slower if they look inside this.

  whole = whole_count(entrance, outcome)
  every it in @signposts {
    if it.placer is :by_rule(at, _) { keeps_count(rules, at, score, entrance, outcome) }
      and was_left_by(@signposts, it.placer, whole)
  }
    and every flag in @flags { keeps_count(rules, flag.rule, score, entrance, outcome) }
    and every at, rule in rules {
      if keeps_count(rules, at, score, entrance, outcome) and rule.signposts is some(plan) {
        are_just_the_long_counts(@flags, @signposts, whole, entrance.row, at, plan)
          and every i in 0..@signposts.size {
            follows_steps(i, @signposts, whole, score, rule, plan)
          }
          and every i in 0..=@signposts.size {
            is_settled(count_before(i, @signposts, whole), score, rule, plan)
          }
      }
    }
}

// This is the first rule that applies and has signposts, and the copyist hasn't declined a cue.
pub spec fn keeps_count(
  rules: [Rule],
  at: Int,
  score: Score,
  entrance: Entrance,
  outcome: Outcome,
) -> Bool {
  outcome is not :declined
    and 0 <= at < rules.size
    and rules[at].signposts is not none
    and rules[at].asks_for_cue(score, entrance)
    and every rule in rules[..at] {
      rule.signposts is none or not rule.asks_for_cue(score, entrance)
    }
}

// Each signpost's source sounds throughout, and it has 4 counted bars on each side.
pub spec fn are_sound(signposts: [Signpost], score: Score, whole: Count) -> Bool {
  every i, it in signposts {
    it.cue.is_audible(score)
      and whole.from + 4 <= it.cue.from < it.cue.to <= whole.to - 4
      and every earlier in 0..i { signposts[earlier].cue.to + 4 <= it.cue.from }
  }
}

// The signposts by hand are as they were chosen. One is only left out if it has no room after the
// earlier ones, or its source is silent.
pub spec fn Signage.honors(self, show: Show, entrance: Entrance, outcome: Outcome) -> Bool {
  opaque  // The proofs about whole parts are much slower if they look inside this.

  (score, row, whole) = (show.score, entrance.row, whole_count(entrance, outcome))
  every it in @signposts {
    if it.placer is :by_hand {
      is_as_chosen(it.cue, show.signpost_at(row, it.cue.from), score)
    }
  }
    and every bar in whole.from..whole.to {
      is_honored(show.signpost_at(row, bar), bar, @signposts, score, whole)
    }
}

pub spec fn is_as_chosen(cue: Cue, choice: SignpostChoice?, score: Score) -> Bool {
  choice is some(it)
    and score.row_of(it.source) == some(cue.source)
    and cue.to == cue.from + it.length
}

pub spec fn is_honored(
  choice: SignpostChoice?,
  bar: Int,
  signposts: [Signpost],
  score: Score,
  whole: Count,
) -> Bool {
  if choice is some(asked)
      and asked.is_heard(bar, score)
      and whole.from + 4 <= bar <= whole.to - 4 - asked.length {
    any it in signposts { it.placer is :by_hand and it.cue.from <= bar < it.cue.to + 4 }
  }
}

pub spec fn SignpostChoice.is_heard(self, from: Int, score: Score) -> Bool {
  score.row_of(@source) is some(row)
    and every bar in from..from + @length { score.is_sounding(row, bar) }
}

// If a rule placed this signpost, it's the one that the steps give for what was left to count.
spec fn follows_steps(
  i: Int,
  signposts: [Signpost],
  whole: Count,
  score: Score,
  rule: Rule,
  plan: Signposting,
) -> Bool {
  require 0 <= i < signposts.size

  if signposts[i].placer is :by_rule(_, count) {
    count.from == count_before(i, signposts, whole).from
      and is_next_in(count, signposts[i].cue, score, rule, plan)
  }
}

// A count that a rule breaks up runs right to the next signpost by hand, or else to the end.
spec fn was_left_by(signposts: [Signpost], placer: Placer, whole: Count) -> Bool {
  :by_rule(_, count) = placer else return true
  (count.to == whole.to
      or any it in signposts { it.placer is :by_hand and it.cue.from == count.to })
    and every it in signposts {
      if it.placer is :by_hand { it.cue.to <= count.from or count.to <= it.cue.from }
    }
}

// A count is flagged just when it's over the limit.
spec fn are_just_the_long_counts(
  flags: [Flag],
  signposts: [Signpost],
  whole: Count,
  row: Int,
  rule: Int,
  plan: Signposting,
) -> Bool {
  every i in 0..=signposts.size {
    count = count_before(i, signposts, whole)
    if count.to - count.from > plan.limit { flags.has(Flag { row, count, rule }) }
  }
    and every flag in flags {
      flag.row == row
        and flag.rule == rule
        and flag.count.to - flag.count.from > plan.limit
        and any i in 0..=signposts.size { flag.count == count_before(i, signposts, whole) }
    }
}

// The count that leads up to a signpost. One past the last gives the count that follows them all.
pub spec fn count_before(i: Int, signposts: [Signpost], whole: Count) -> Count {
  Count {
    from: signposts.get(i - 1)?.cue.to else whole.from,
    to: signposts.get(i)?.cue.from else whole.to,
  }
}

// The count is within the limit, or no signpost by the rule would fit in it.
pub spec fn is_settled(count: Count, score: Score, rule: Rule, plan: Signposting) -> Bool {
  count.to - count.from <= plan.limit
    or every bar in count.from..count.to { not is_possible(bar, count, score, rule, plan) }
}

spec fn is_next_in(count: Count, cue: Cue, score: Score, rule: Rule, plan: Signposting) -> Bool {
  count.to - count.from > plan.limit
    and is_best(cue.from, count, score, rule, plan)
    and cue.to == cue.from + plan.length
    and suits(score, rule, cue.source, cue.from, plan.length)
}

// Within the limit, a mark or tempo beats a plain bar, and then the later wins. Past the limit, it
// has to be the earliest of all.
spec fn is_best(bar: Int, count: Count, score: Score, rule: Rule, plan: Signposting) -> Bool {
  is_possible(bar, count, score, rule, plan) and every other in count.from..count.to {
    if other != bar and is_possible(other, count, score, rule, plan) {
      if bar - count.from > plan.limit {
        bar < other
      } else if other - count.from <= plan.limit {
        (is_marked, is_other_marked) =
          (score.bars[bar].is_landmark(), score.bars[other].is_landmark())
        if is_marked == is_other_marked { other < bar } else { is_marked }
      }
    }
  }
}

spec fn is_possible(bar: Int, count: Count, score: Score, rule: Rule, plan: Signposting) -> Bool {
  count.from + 4 <= bar <= count.to - 4 - plan.length and has_source(score, rule, bar, plan.length)
}
