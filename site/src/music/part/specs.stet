// What it means for a part to be right. These are the terms in which part.stet makes its claims.
part of part

spec fn Part.is_laid_out_from(self, score: Score) -> Bool {
  adds_up(@measures, score)
    and splits_rests_only_at_landmarks(@measures, score)
    and every measure in @measures {
      is_true_to(measure, score, @row) and hides_no_landmark(measure, score)
    }
}

// There's one decision for each of the player's entrances, in order, and none for anything else.
spec fn Part.covers_every_entrance(self, score: Score) -> Bool {
  are_real = every it in @decisions { it.entrance.row == @row and it.entrance.is_in(score) }
  are_in_order = every i in 1..@decisions.size {
    @decisions[i - 1].entrance.bar < @decisions[i].entrance.rest_from
  }

  are_real and are_in_order and every bar in 1..score.bars.size {
    if comes_in_at(score, @row, bar) {
      any it in @decisions { it.entrance.bar == bar }
    }
  }
}

// Each entrance is decided by its own choice by hand, or else by all of the show's rules.
spec fn Part.is_decided_by(self, show: Show) -> Bool {
  every decision in @decisions {
    Decision { entrance, outcome, .. } = decision
    outcome.is_due(show.score, show.rules, entrance, show.choice_at(@row, entrance.bar))
      and if outcome.cue() is some(cue) { cue.leads_into(entrance, show.score) }
  }
}

// Each rest has the signposts and flags that follow from its own outcome, the rules and the
// player's signposts by hand.
pub spec fn Part.is_signposted_by(self, show: Show) -> Bool {
  every it in @decisions { it.is_signposted_by(show) }
}

spec fn Decision.is_signposted_by(self, show: Show) -> Bool {
  are_sound(@signage.signposts, show.score, whole_count(@entrance, @outcome))
    and @signage.honors(show, @entrance, @outcome)
    and @signage.follows(show.rules, show.score, @entrance, @outcome)
}

// Each cue and signpost that's decided on is in the part, and no other is.
spec fn Part.shows_just_its_cues(self) -> Bool {
  every measure in @measures {
    match measure.content {
      :played(_) => true
      :rest => every decision in @decisions {
        if decision.outcome.cue() is some(cue) { is_clear_of(measure, cue) }
          and every it in decision.signage.signposts { is_clear_of(measure, it.cue) }
      }
      :cued(source) => any decision in @decisions {
        (decision.outcome.cue() is some(cue) and cue.covers(measure.from) and cue.source == source)
          or any it in decision.signage.signposts {
            it.cue.covers(measure.from) and it.cue.source == source
          }
      }
    }
  }
}

spec fn is_clear_of(measure: Measure, cue: Cue) -> Bool {
  every bar in measure.from..measure.to { not cue.covers(bar) }
}

// A bar is in a labelled pause just when it lies between a cue and its entrance.
spec fn Part.labels_just_its_pauses(self) -> Bool {
  every measure in @measures {
    every bar in measure.from..measure.to {
      measure.is_labelled_pause == any it in @decisions {
        it.outcome.cue() is some(cue) and cue.to <= bar < it.entrance.bar
      }
    }
  }
}

// A measure says "Play" just when it's an entrance that has a cue of its own.
spec fn Part.says_play_just_after_cues(self) -> Bool {
  every measure in @measures {
    measure.says_play == any it in @decisions {
      it.outcome.cue() is not none and it.entrance.bar == measure.from
    }
  }
}

spec fn Decision.gives(self, cue: Cue) -> Bool {
  @outcome.cue() == some(cue) or any it in @signage.signposts { it.cue == cue }
}
