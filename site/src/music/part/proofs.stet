// The harms that no part can do, proved from what `all_parts` claims. The 4 and the 3 here are
// written out, so that they check `margin` and `longest_run_up` too.
part of part

// No player waits for a source that isn't there, or is told of a silence in which someone sounds.
pub proof fn cues_never_mislead(show: Show, row: Int) {
  require 0 <= row < show.score.players.size

  spec part = all_parts(show)[row]
  spec players = show.score.players
  claim every it in part.decisions {
    if it.outcome.cue() is some(cue) {
      cue.source != row
        and cue.from < cue.to <= it.entrance.bar
        and every bar in cue.from..cue.to { players[cue.source].levels[bar] != :rest }
        and every bar in cue.from..it.entrance.bar { players[row].levels[bar] == :rest }
        and every bar in cue.to..it.entrance.bar { is_silence(show.score, bar) }
    }
  }

  claim every measure in part.measures {
    if measure.is_labelled_pause {
      measure.content == :rest
        and every bar in measure.from..measure.to { is_silence(show.score, bar) }
    }
  }

  prove every measure in part.measures {
    if measure.is_labelled_pause {
      measure.content == :rest
        and every bar in measure.from..measure.to { is_silence(show.score, bar) }
    }
  } by {
    pause_is_silent(show, part, measure)
  }
}

proof fn pause_is_silent(show: Show, part: Part, measure: Measure) {
  require 0 <= part.row < show.score.players.size
  require part.covers_every_entrance(show.score)
    and part.is_decided_by(show)
    and part.labels_just_its_pauses()
  require part.measures.has(measure) and is_true_to(measure, show.score, part.row)

  claim if measure.is_labelled_pause {
    measure.content == :rest
      and every bar in measure.from..measure.to { is_silence(show.score, bar) }
  }

  prove every bar in measure.from..measure.to {
    if measure.is_labelled_pause { show.score.is_general_pause(bar) }
  }
}

// Ticking boxes never changes whether an entrance has a cue, who it's from or where it ends. A cue
// that does change has gained 3 bars at most, and begins at a mark or tempo.
pub proof fn boxes_only_lengthen_cues(
  show: Show,
  unticked: Show,
  row: Int,
  decision: Decision,
  plain: Decision,
) {
  require unticked.score == show.score and unticked.entrance_pins == show.entrance_pins
  require are_unticked(unticked.rules, show.rules) and 0 <= row < show.score.players.size
  require all_parts(show)[row].decisions.has(decision)
  require all_parts(unticked)[row].decisions.has(plain)
    and plain.entrance.bar == decision.entrance.bar

  claim decision.outcome.at_most_lengthens(plain.outcome, show.rules, show.score)

  spec entrance = decision.entrance
  outcomes_match(
    show.score,
    entrance,
    show.choice_at(row, entrance.bar),
    show.rules,
    decision.outcome,
    unticked.rules,
    plain.outcome,
  )
}

// A signpost is someone else's music, and the player counts at least 4 bars on each side of it. So
// it can't touch another, or be taken for part of the entrance's cue.
pub proof fn signposts_never_mislead(show: Show, row: Int, at: Int, signpost: Signpost) {
  require 0 <= row < show.score.players.size and 0 <= at < all_parts(show)[row].decisions.size
  require all_parts(show)[row].decisions[at].signage.signposts.has(signpost)

  spec part = all_parts(show)[row]
  spec decision = part.decisions[at]
  spec cue = signpost.cue
  claim cue.source != row and cue.from < cue.to
  claim every bar in cue.from..cue.to { show.score.players[cue.source].levels[bar] != :rest }
  claim decision.entrance.rest_from + 4 <= cue.from and cue.to + 4 <= decision.entrance.bar
  claim if decision.outcome.cue() is some(last) { cue.to + 4 <= last.from }
  claim every measure in part.measures {
    every bar in measure.from..measure.to {
      if cue.from <= bar < cue.to {
        measure.content == :cued(cue.source)
      } else if cue.from - 4 <= bar < cue.to + 4 {
        measure.content == :rest
      }
    }
  }

  prove every measure in part.measures {
    every bar in measure.from..measure.to {
      if cue.from - 4 <= bar < cue.to + 4 {
        measure.content == if cue.covers(bar) { Content.cued(cue.source) } else { Content.rest }
      }
    }
  } by {
    shows_signpost(show, part, at, signpost, measure, bar)
  }
}

proof fn shows_signpost(
  show: Show,
  part: Part,
  at: Int,
  signpost: Signpost,
  measure: Measure,
  bar: Int,
) {
  require 0 <= part.row < show.score.players.size
  require part.covers_every_entrance(show.score) and part.is_decided_by(show)
  require part.is_signposted_by(show) and part.shows_just_its_cues()
  require 0 <= at < part.decisions.size and part.decisions[at].signage.signposts.has(signpost)
  require part.measures.has(measure) and is_true_to(measure, show.score, part.row)
  require measure.from <= bar < measure.to

  spec cue = signpost.cue
  claim if cue.from - 4 <= bar < cue.to + 4 {
    measure.content == if cue.covers(bar) { Content.cued(cue.source) } else { Content.rest }
  }

  prove every other, it in part.decisions {
    other == at
      or it.entrance.bar < part.decisions[at].entrance.rest_from
      or part.decisions[at].entrance.bar < it.entrance.rest_from
  }
}

// Nobody counts past their rule's limit without a flag on all of those bars, and then no signpost
// by that rule would fit in them.
pub proof fn no_long_count_goes_unflagged(show: Show, row: Int, at: Int, rule: Int, bars: Count) {
  require 0 <= row < show.score.players.size and 0 <= at < all_parts(show)[row].decisions.size

  spec decision = all_parts(show)[row].decisions[at]
  spec signposts = decision.signage.signposts
  spec whole = whole_count(decision.entrance, decision.outcome)

  require keeps_count(show.rules, rule, show.score, decision.entrance, decision.outcome)
  require whole.from <= bars.from < bars.to <= whole.to
  require every it in signposts { it.cue.to <= bars.from or bars.to <= it.cue.from }

  claim if show.rules[rule].signposts is some(plan) and bars.to - bars.from > plan.limit {
    any flag in decision.signage.flags {
      flag.row == row and flag.count.from <= bars.from and bars.to <= flag.count.to
    }
      and every from in bars.from + 4..=bars.to - 4 - plan.length {
        not has_source(show.score, show.rules[rule], from, plan.length)
      }
  }

  spec next = signposts.find_where(it => it.cue.from >= bars.to) else signposts.size
  spec count = count_before(next, signposts, whole)
  prove count.from <= bars.from and bars.to <= count.to
}

spec fn is_silence(score: Score, bar: Int) -> Bool {
  0 <= bar < score.bars.size and every player in score.players { player.levels[bar] == :rest }
}
