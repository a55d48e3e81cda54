// Puts a rule's signposts into the counts that those by hand have left.
part of signposts

// Finds the first rule that applies and has signposts. "Give no cue here" turns them all away.
fn plan_for(
  score: Score,
  rules: [Rule],
  entrance: Entrance,
  outcome: Outcome,
) -> (Int, Signposting)? {
  proved require entrance.is_in(score)

  claim match result {
    some((at, plan)) =>
      keeps_count(rules, at, score, entrance, outcome) and rules[at].signposts == plan
    none => every at in 0..rules.size { not keeps_count(rules, at, score, entrance, outcome) }
  }

  if outcome is :declined { return none }
  for at, rule in rules {
    if rule.signposts is some(plan) and rule.asks_for_cue(score, entrance) { return (at, plan) }
  }

  none
}

// Returns the signposts by hand, along with those that the rule in position `at` puts around them.
fn fill_between(
  own: [Signpost],
  whole: Count,
  score: Score,
  entrance: Entrance,
  rule: Rule,
  at: Int,
  plan: Signposting,
) -> List<Signpost> {
  proved require entrance.is_in(score) and 0 <= whole.from <= whole.to <= score.bars.size
  proved require are_sound(own, score, whole) and every it in own { it.placer is :by_hand }

  claim are_sound(result, score, whole)
  claim every it in own { result.has(it) }
  claim every it in result {
    own.has(it) or (it.placer is :by_rule(giver, _) and giver == at)
  }

  claim every it in result { was_left_by(own, it.placer, whole) }
  claim every i in 0..result.size { follows_steps(i, result, whole, score, rule, plan) }
  claim every i in 0..=result.size {
    is_settled(count_before(i, result, whole), score, rule, plan)
  }

  var signposts = List<Signpost>(), from = whole.from, own_passed = 0
  loop {
    invariant from == (signposts.last()?.cue.to else whole.from)
    invariant if own_passed < own.size { from + 4 <= own[own_passed].cue.from }
    invariant every i in 0..own_passed { signposts.has(own[i]) and own[i].cue.to <= from }
    invariant every it in signposts { was_left_by(own, it.placer, whole) }
    invariant every it in signposts {
      own.has(it) or (it.placer is :by_rule(giver, _) and giver == at)
    }

    count = Count { from, to: own.get(own_passed)?.cue.from else whole.to }
    if next_by_rule(score, rule, plan, entrance, count) is some(cue) {
      signposts.push(Signpost { cue, placer: :by_rule(at, count) })
      from = cue.to
    } else {
      next = own.get(own_passed) else return signposts
      signposts.push(next)
      from = next.cue.to
      own_passed += 1
    }
  }
}

// Returns the first signpost that the rule puts into this count, if it needs one and one fits.
fn next_by_rule(
  score: Score,
  rule: Rule,
  plan: Signposting,
  entrance: Entrance,
  count: Count,
) -> Cue? {
  proved require entrance.is_in(score) and 0 <= count.from <= count.to <= score.bars.size

  claim match result {
    some(cue) => is_next_in(count, cue, score, rule, plan)
    none => is_settled(count, score, rule, plan)
  }

  if count.bar_count() <= plan.limit { return none }
  bar = try best_bar(score, rule, plan, count)
  try audition_signpost(score, rule, entrance, bar, plan.length).first()
}

fn best_bar(score: Score, rule: Rule, plan: Signposting, count: Count) -> Int? {
  proved require 0 <= count.from <= count.to <= score.bars.size

  claim match result {
    some(bar) => is_best(bar, count, score, rule, plan)
    none => every bar in count.from..count.to { not is_possible(bar, count, score, rule, plan) }
  }

  (first, last) = (count.from + margin, count.to - margin - plan.length)
  last_in_limit = min(last, count.from + plan.limit)
  for bar in reverse first..=last_in_limit {
    invariant every later in bar + 1..=last_in_limit {
      not score.bars[later].is_landmark() or not has_source(score, rule, later, plan.length)
    }

    if score.bars[bar].is_landmark() and can_signpost(score, rule, bar, plan.length) { return bar }
  }

  for bar in reverse first..=last_in_limit {
    invariant every later in bar + 1..=last_in_limit {
      not has_source(score, rule, later, plan.length)
    }

    if can_signpost(score, rule, bar, plan.length) { return bar }
  }

  for bar in last_in_limit + 1..=last {
    invariant every other in first..bar { not has_source(score, rule, other, plan.length) }

    if can_signpost(score, rule, bar, plan.length) { return bar }
  }

  none
}

// The rest of this file is specs. They say 4, and not `margin`, so that they check that too.

// This is the first rule that applies and has signposts, and the copyist hasn't declined a cue.
pub spec fn keeps_count(
  rules: [Rule],
  at: Int,
  score: Score,
  entrance: Entrance,
  outcome: Outcome,
) -> Bool {
  outcome is not :declined
    and 0 <= at < rules.size
    and rules[at].signposts is not none
    and rules[at].asks_for_cue(score, entrance)
    and every rule in rules[..at] {
      rule.signposts is none or not rule.asks_for_cue(score, entrance)
    }
}

// If a rule placed this signpost, it's the one that the steps give for what was left to count.
spec fn follows_steps(
  i: Int,
  signposts: [Signpost],
  whole: Count,
  score: Score,
  rule: Rule,
  plan: Signposting,
) -> Bool {
  require 0 <= i < signposts.size

  if signposts[i].placer is :by_rule(_, count) {
    count.from == count_before(i, signposts, whole).from
      and is_next_in(count, signposts[i].cue, score, rule, plan)
  }
}

// A count that a rule breaks up runs right to the next signpost by hand, or else to the end.
spec fn was_left_by(signposts: [Signpost], placer: Placer, whole: Count) -> Bool {
  :by_rule(_, count) = placer else return true
  (count.to == whole.to
      or any it in signposts { it.placer is :by_hand and it.cue.from == count.to })
    and every it in signposts {
      if it.placer is :by_hand { it.cue.to <= count.from or count.to <= it.cue.from }
    }
}

// The count is within the limit, or no signpost by the rule would fit in it.
pub spec fn is_settled(count: Count, score: Score, rule: Rule, plan: Signposting) -> Bool {
  count.to - count.from <= plan.limit
    or every bar in count.from..count.to { not is_possible(bar, count, score, rule, plan) }
}

spec fn is_next_in(count: Count, cue: Cue, score: Score, rule: Rule, plan: Signposting) -> Bool {
  count.to - count.from > plan.limit
    and is_best(cue.from, count, score, rule, plan)
    and cue.to == cue.from + plan.length
    and suits(score, rule, cue.source, cue.from, plan.length)
}

// Within the limit, a mark or tempo beats a plain bar, and then the later wins. Past the limit, it
// has to be the earliest of all.
spec fn is_best(bar: Int, count: Count, score: Score, rule: Rule, plan: Signposting) -> Bool {
  is_possible(bar, count, score, rule, plan) and every other in count.from..count.to {
    if other != bar and is_possible(other, count, score, rule, plan) {
      if bar - count.from > plan.limit {
        bar < other
      } else if other - count.from <= plan.limit {
        (is_marked, is_other_marked) =
          (score.bars[bar].is_landmark(), score.bars[other].is_landmark())
        if is_marked == is_other_marked { other < bar } else { is_marked }
      }
    }
  }
}

spec fn is_possible(bar: Int, count: Count, score: Score, rule: Rule, plan: Signposting) -> Bool {
  count.from + 4 <= bar <= count.to - 4 - plan.length and has_source(score, rule, bar, plan.length)
}
