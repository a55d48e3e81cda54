// Breaks up the count before one entrance with signposts, and flags what's still too long.
import json { Json }
import ./audition { audition_signpost, can_signpost, has_source, suits }
import ./cue { Cue }
import ./decision { Outcome }
import ./entrance { Entrance }
import ./pins { Sourced }
import ./rule { Rule, SignpostLength, Signposting }
import ./score { Score, max_bars }
import ./show { Show }

// This module goes on in the folder signposts/, which has a file for each step of `signage_for`.
part signposts/by_hand, signposts/by_rule, signposts/flags

// A signpost needs this many counted bars on each side. The specs and proofs write 4 on purpose: if
// they read this constant, a slip here would change the rule and its check together.
pub const margin = 4

// A run of counted bars, across marks and tempos, up to the next cue or entrance.
pub data Count { from: Int, to: Int }

pub fn Count.bar_count(self) -> Int { @to - @from }
pub fn Count.covers(self, bar: Int) -> Bool { @from <= bar < @to }

// A signpost in these bars would leave enough of the count on each side.
pub fn Count.fits_with_margins(self, from: Int, length: Int) -> Bool {
  @from <= from - margin and from + length + margin <= @to
}

// A signpost that a copyist has asked for by hand, from the player whose id is `source`.
pub data SignpostChoice { source: Int, length: SignpostLength }
pub SignpostChoice is Json

pub SignpostChoice is Sourced {
  fn source_id(self) -> Int? { @source }
}

// A `rule` is a position in the list of rules, and `count` is the one that it had to break up.
pub type Placer = by_hand | by_rule(rule: Int, count: Count)

pub data Signpost { cue: Cue, placer: Placer }

// The player in `row` has a count that's over the rule's limit.
pub data Flag { row: Int, count: Count, rule: Int }

// What one rest has along the way, in order of bars.
pub data Signage { signposts: List<Signpost> = [], flags: List<Flag> = [] }

// All that's counted before an entrance's cue, or before the entrance if it has none.
pub fn whole_count(entrance: Entrance, outcome: Outcome) -> Count {
  claim result.from == entrance.rest_from
  claim result.to
    == if outcome is :by_rule(_, cue) | :by_hand(cue) { cue.from } else { entrance.bar }

  Count { from: entrance.rest_from, to: outcome.cue()?.from else entrance.bar }
}

// The player's signposts by hand go in first, and the rule takes the counts that they leave.
// `chosen` has them by bar, so that the show's list isn't searched at every bar.
pub fn signage_for(
  show: Show,
  entrance: Entrance,
  outcome: Outcome,
  chosen: Map<Int, SignpostChoice>,
) -> Signage {
  proved require entrance.is_in(show.score)
  proved require if outcome.cue() is some(cue) { cue.leads_into(entrance, show.score) }
  proved require every bar: Int { chosen.get(bar) == show.signpost_at(entrance.row, bar) }

  claim are_sound(result.signposts, show.score, whole_count(entrance, outcome))
  claim result.honors(show, entrance, outcome)
  claim result.follows(show.rules, show.score, entrance, outcome)

  Show { score, rules, .. } = show
  whole = whole_count(entrance, outcome)
  own = usable_by_hand(score, whole, chosen)
  (at, plan) = plan_for(score, rules, entrance, outcome) else return Signage { signposts: own }
  signposts = fill_between(own, whole, score, entrance, rules[at], at, plan)
  Signage { signposts, flags: flags_left(signposts, whole, entrance.row, at, plan) }
}

// The rest's signposts by rule and its flags all come from the rule that keeps its count. Each of
// those signposts follows the steps, and that rule has nothing more to add.
pub spec fn Signage.follows(
  self,
  rules: [Rule],
  score: Score,
  entrance: Entrance,
  outcome: Outcome,
) -> Bool {
  opaque  // The proofs about whole parts are much slower if they look inside this.

  whole = whole_count(entrance, outcome)
  every it in @signposts {
    if it.placer is :by_rule(at, _) { keeps_count(rules, at, score, entrance, outcome) }
      and was_left_by(@signposts, it.placer, whole)
  }
    and every flag in @flags { keeps_count(rules, flag.rule, score, entrance, outcome) }
    and every at, rule in rules {
      if keeps_count(rules, at, score, entrance, outcome) and rule.signposts is some(plan) {
        are_just_the_long_counts(@flags, @signposts, whole, entrance.row, at, plan)
          and every i in 0..@signposts.size {
            follows_steps(i, @signposts, whole, score, rule, plan)
          }
          and every i in 0..=@signposts.size {
            is_settled(count_before(i, @signposts, whole), score, rule, plan)
          }
      }
    }
}

// Each signpost's source sounds throughout, and it has 4 counted bars on each side.
pub spec fn are_sound(signposts: [Signpost], score: Score, whole: Count) -> Bool {
  every i, it in signposts {
    it.cue.is_audible(score)
      and whole.from + 4 <= it.cue.from < it.cue.to <= whole.to - 4
      and every earlier in 0..i { signposts[earlier].cue.to + 4 <= it.cue.from }
  }
}

// The count that leads up to a signpost. One past the last gives the count that follows them all.
pub spec fn count_before(i: Int, signposts: [Signpost], whole: Count) -> Count {
  Count {
    from: signposts.get(i - 1)?.cue.to else whole.from,
    to: signposts.get(i)?.cue.from else whole.to,
  }
}
