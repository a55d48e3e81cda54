// Lengthens the cue that a rule has chosen, so that it starts at a rehearsal mark or a tempo.
import ./cue { Cue }
import ./entrance { Entrance }
import ./rule { Rule, longest_run_up }
import ./score { Score }

// The rule's clauses don't apply to the added bars, but even there nobody who is silent is cued.
pub fn with_run_up(score: Score, rule: Rule, entrance: Entrance, chosen: Cue) -> Cue {
  proved require entrance.is_in(score) and chosen.leads_into(entrance, score)

  claim result.leads_into(entrance, score)
  claim is_lengthened_from(result, chosen, rule, score, entrance)

  run_up = wanted_run_up(score, rule, entrance, chosen) else return chosen
  if run_up.first_silent_bar(score) is none { Cue { ..chosen, from: run_up.from } } else { chosen }
}

// Returns the bars that the rule would put before its cue, whether or not the source sounds there.
pub fn wanted_run_up(score: Score, rule: Rule, entrance: Entrance, chosen: Cue) -> Cue? {
  if not rule.starts_at_landmark or score.bars[chosen.from].is_landmark() { return none }
  earliest = max(entrance.rest_from, chosen.from - longest_run_up)
  from = earliest + try score.bars[earliest..chosen.from].find_last_where(bar => bar.is_landmark())
  Cue { source: chosen.source, from, to: chosen.from }
}

// The cue is the one that the rule chose, except that it starts at the bar to reach back to, if
// there is one. These specs say 3, and not `longest_run_up`, so that they check that constant too.
pub spec fn is_lengthened_from(
  cue: Cue,
  chosen: Cue,
  rule: Rule,
  score: Score,
  entrance: Entrance,
) -> Bool {
  cue.source == chosen.source
    and cue.to == chosen.to
    and (cue.from == chosen.from or reaches_back_to(cue.from, chosen, rule, score, entrance))
    and every bar in chosen.from - 3..chosen.from {
      if reaches_back_to(bar, chosen, rule, score, entrance) { cue.from == bar }
    }
}

// This is the nearest mark or tempo, it's in the rest and within 3 bars, and the source sounds from
// there on.
spec fn reaches_back_to(
  from: Int,
  chosen: Cue,
  rule: Rule,
  score: Score,
  entrance: Entrance,
) -> Bool {
  rule.starts_at_landmark
    and max(entrance.rest_from, chosen.from - 3) <= from < chosen.from
    and has_mark_or_tempo(score, from)
    and every bar in from + 1..=chosen.from { not has_mark_or_tempo(score, bar) }
    and every bar in from..chosen.from { score.is_sounding(chosen.source, bar) }
}

pub spec fn has_mark_or_tempo(score: Score, bar: Int) -> Bool {
  0 <= bar < score.bars.size
    and (not score.bars[bar].mark.is_blank() or not score.bars[bar].tempo.is_blank())
}
