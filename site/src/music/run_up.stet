// Lengthens the cue that a rule has chosen, so that it starts at a rehearsal mark or a tempo.
import ./audition { first_fault }
import ./cue { Cue }
import ./entrance { Entrance }
import ./rule { Rule, longest_run_up }
import ./score { Score }

// The rule's clauses don't apply to the added bars, but even there nobody who is silent is cued.
pub fn with_run_up(score: Score, rule: Rule, entrance: Entrance, chosen: Cue) -> Cue {
  run_up = wanted_run_up(score, rule, entrance, chosen) else return chosen
  if first_fault(score, [], run_up) is none { Cue { ..chosen, from: run_up.from } } else { chosen }
}

// Returns the bars that the rule would put before its cue, whether or not the source sounds there.
pub fn wanted_run_up(score: Score, rule: Rule, entrance: Entrance, chosen: Cue) -> Cue? {
  if not rule.starts_at_landmark or score.bars[chosen.from].is_landmark() { return none }
  earliest = max(entrance.rest_from, chosen.from - longest_run_up)
  from = earliest + try score.bars[earliest..chosen.from].find_last_where(bar => bar.is_landmark())
  Cue { source: chosen.source, from, to: chosen.from }
}
