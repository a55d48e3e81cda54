// Breaks up the count before one entrance with signposts, and flags what's still too long.
import json { Json }
import ./audition { audition_signpost, can_signpost, first_fault }
import ./cue { Cue }
import ./decision { Outcome }
import ./entrance { Entrance }
import ./rule { Rule, SignpostLength, Signposting }
import ./score { Score }

// A signpost needs this many counted bars on each side.
pub const margin = 4

// A run of counted bars, across marks and tempos, up to the next cue or entrance.
pub data Count { from: Int, to: Int }

pub fn Count.bar_count(self) -> Int { @to - @from }
pub fn Count.covers(self, bar: Int) -> Bool { @from <= bar < @to }

pub fn Count.has_room(self, from: Int, length: Int) -> Bool {
  @from + margin <= from and from + length + margin <= @to
}

// A signpost that a copyist has asked for by hand, from the player whose id is `source`.
pub data SignpostChoice { source: Int, length: SignpostLength }
pub SignpostChoice is Json

// A `rule` is a position in the list of rules, and `count` is the one that it had to break up.
pub type Placer = by_hand | by_rule(rule: Int, count: Count)

pub data Signpost { cue: Cue, placer: Placer }

// The player in `row` has a count that's over the rule's limit.
pub data Flag { row: Int, count: Count, rule: Int }

// What one rest has along the way, in order of bars.
pub data Signage { signposts: List<Signpost> = [], flags: List<Flag> = [] }

// All that's counted before an entrance's cue, or before the entrance if it has none.
pub fn whole_count(entrance: Entrance, outcome: Outcome) -> Count {
  Count { from: entrance.rest_from, to: outcome.cue()?.from else entrance.bar }
}

// Those that are `chosen` by hand go in first, and the rule takes the counts that they leave.
pub fn signage_for(
  score: Score,
  rules: [Rule],
  entrance: Entrance,
  outcome: Outcome,
  chosen: Map<Int, SignpostChoice>,
) -> Signage {
  whole = whole_count(entrance, outcome)
  own = usable_by_hand(score, whole, chosen)
  (at, plan) = plan_for(score, rules, entrance, outcome) else return Signage { signposts: own }
  var signposts = List<Signpost>(), from = whole.from, own_passed = 0
  loop {
    count = Count { from, to: own.get(own_passed)?.cue.from else whole.to }
    if next_by_rule(score, rules[at], plan, entrance, count) is some(cue) {
      signposts.push(Signpost { cue, placer: :by_rule(at, count) })
      from = cue.to
    } else {
      next = own.get(own_passed) else break
      signposts.push(next)
      from = next.cue.to
      own_passed += 1
    }
  }

  flags = counts_left(whole, signposts)
    .filter(it => it.bar_count() > plan.limit)
    .map(it => Flag { row: entrance.row, count: it, rule: at })
  Signage { signposts, flags }
}

// The earliest goes in first, and may leave no room for the next.
fn usable_by_hand(score: Score, whole: Count, chosen: Map<Int, SignpostChoice>) -> List<Signpost> {
  if chosen.size == 0 { return [] }
  var signposts = List<Signpost>(), left = whole
  for bar in whole.from..whole.to {
    choice = chosen.get(bar) else continue
    cue = choice.cue_at(bar, score) else continue
    if left.has_room(bar, choice.length) {
      signposts.push(Signpost { cue, placer: :by_hand })
      left.from = cue.to
    }
  }

  signposts
}

// Returns none unless the source sounds throughout.
fn SignpostChoice.cue_at(self, bar: Int, score: Score) -> Cue? {
  cue = Cue { source: try score.row_of(@source), from: bar, to: bar + @length }
  if first_fault(score, [], cue) is none { cue } else { none }
}

// Only an earlier signpost by hand can be in the way, since all the others go in afterward.
pub fn Signage.has_room_by_hand(self, whole: Count, bar: Int, length: Int) -> Bool {
  whole.has_room(bar, length)
    and @signposts.all(
      it => it.placer is :by_rule(_, _) or it.cue.from >= bar or it.cue.to + margin <= bar
    )
}

// Finds the first rule that applies and has signposts. "Give no cue here" turns them all away.
fn plan_for(
  score: Score,
  rules: [Rule],
  entrance: Entrance,
  outcome: Outcome,
) -> (Int, Signposting)? {
  if outcome is :declined { return none }
  for at, rule in rules {
    if rule.signposts is some(plan) and rule.asks_for_cue(score, entrance) { return (at, plan) }
  }

  none
}

// Returns the first signpost that the rule puts into this count, if it needs one and one fits.
fn next_by_rule(
  score: Score,
  rule: Rule,
  plan: Signposting,
  entrance: Entrance,
  count: Count,
) -> Cue? {
  if count.bar_count() <= plan.limit { return none }
  bar = try best_bar(score, rule, plan, count)
  try audition_signpost(score, rule, entrance, bar, plan.length).first()
}

fn best_bar(score: Score, rule: Rule, plan: Signposting, count: Count) -> Int? {
  (first, last) = (count.from + margin, count.to - margin - plan.length)
  last_in_limit = min(last, count.from + plan.limit)
  for bar in reverse first..=last_in_limit {
    if score.bars[bar].is_landmark() and can_signpost(score, rule, bar, plan.length) { return bar }
  }

  for bar in reverse first..=last_in_limit {
    if can_signpost(score, rule, bar, plan.length) { return bar }
  }

  for bar in count.from + plan.limit + 1..=last {
    if can_signpost(score, rule, bar, plan.length) { return bar }
  }

  none
}

// The counts before, between and after the signposts.
pub fn counts_left(whole: Count, signposts: [Signpost]) -> List<Count> {
  List.filled_by(signposts.size + 1, i => Count {
    from: if i == 0 { whole.from } else { signposts[i - 1].cue.to },
    to: if i == signposts.size { whole.to } else { signposts[i].cue.from },
  })
}
