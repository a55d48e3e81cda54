// Applies a show's rules to one line of its score. The page gets every cue and measure from here.
import ./audition { has_source }
import ./cue { Cue }
import ./decision { Outcome, are_unticked, decide, outcomes_match }
import ./entrance { Entrance, comes_in_at, entrances }
import ./layout {
  Content, Measure, adds_up, hides_no_landmark, is_true_to, lay_out, splits_rests_only_at_landmarks,
}
import ./score { Score }
import ./show { Show }
import ./signposts {
  Count, Flag, Signage, Signpost, are_sound, count_before, keeps_count, signage_for, whole_count,
}

pub data Decision { entrance: Entrance, outcome: Outcome, signage: Signage }

// The rest's signposts, and then the entrance's own cue.
pub fn Decision.cues(self) -> List<Cue> {
  claim every it in @signage.signposts { result.has(it.cue) }
  claim if @outcome.cue() is some(cue) { result.has(cue) }
  claim every cue in result { @gives(cue) }

  var cues = @signage.signposts.map(signpost => signpost.cue)
  if @outcome.cue() is some(cue) { cues.push(cue) }
  cues
}

spec fn Decision.gives(self, cue: Cue) -> Bool {
  @outcome.cue() == some(cue) or any it in @signage.signposts { it.cue == cue }
}

pub data Part { key row: Int, decisions: List<Decision>, measures: List<Measure> }

pub fn part_for(show: Show, row: Int) -> Part {
  require 0 <= row < show.score.players.size

  claim result.row == row
  claim result.is_laid_out_from(show.score)
  claim result.covers_every_entrance(show.score)
  claim result.is_decided_by(show)
  claim result.is_signposted_by(show)
  claim result.shows_just_its_cues()
  claim result.labels_just_its_pauses()
  claim result.says_play_just_after_cues()

  chosen = show.signpost_choices(row)
  var decisions = List<Decision>()
  for entrance in entrances(show.score, row) {
    // The proof is much slower without this.
    invariant every it in decisions {
      it.outcome.is_due(show.score, show.rules, it.entrance, show.choice_at(row, it.entrance.bar))
    }

    invariant every it in decisions { it.is_signposted_by(show) }

    outcome = decide(show.score, show.rules, entrance, show.choice_at(row, entrance.bar))
    signage = signage_for(show, entrance, outcome, chosen)
    decisions.push(Decision { entrance, outcome, signage })
  }

  cues = all_cues(decisions)
  cued = decisions.filter(it => it.outcome.cue() is not none).map(it => it.entrance)
  Part { row, decisions, measures: lay_out(show.score, row, cues, cued) }
}

fn all_cues(decisions: [Decision]) -> List<Cue> {
  claim every it in decisions {
    if it.outcome.cue() is some(cue) { result.has(cue) }
      and every signpost in it.signage.signposts { result.has(signpost.cue) }
  }

  claim every cue in result {
    any it in decisions { it.gives(cue) }
  }

  var cues = List<Cue>()
  for decision in decisions { cues.extend(decision.cues()) }
  cues
}

pub fn all_parts(show: Show) -> List<Part> {
  // A panic here would blank the page, and again after a reload, since the show is saved by then.
  claim never panics
  claim result.size == show.score.players.size
  claim every row, part in result {
    part.row == row
      and part.is_laid_out_from(show.score)
      and part.covers_every_entrance(show.score)
      and part.is_decided_by(show)
      and part.is_signposted_by(show)
      and part.shows_just_its_cues()
      and part.labels_just_its_pauses()
      and part.says_play_just_after_cues()
  }

  List.filled_by(show.score.players.size, row => part_for(show, row))
}

// No player waits for a source that isn't there, or is told of a silence in which someone sounds.
pub proof fn cues_never_mislead(show: Show, row: Int) {
  require 0 <= row < show.score.players.size

  spec part = all_parts(show)[row]
  spec players = show.score.players
  claim every it in part.decisions {
    if it.outcome.cue() is some(cue) {
      cue.source != row
        and cue.from < cue.to <= it.entrance.bar
        and every bar in cue.from..cue.to { players[cue.source].levels[bar] != :rest }
        and every bar in cue.from..it.entrance.bar { players[row].levels[bar] == :rest }
        and every bar in cue.to..it.entrance.bar { is_silence(show.score, bar) }
    }
  }

  claim every measure in part.measures {
    if measure.is_labelled_pause {
      measure.content == :rest
        and every bar in measure.from..measure.to { is_silence(show.score, bar) }
    }
  }

  prove every measure in part.measures {
    if measure.is_labelled_pause {
      measure.content == :rest
        and every bar in measure.from..measure.to { is_silence(show.score, bar) }
    }
  } by {
    pause_is_silent(show, part, measure)
  }
}

proof fn pause_is_silent(show: Show, part: Part, measure: Measure) {
  require 0 <= part.row < show.score.players.size
  require part.covers_every_entrance(show.score)
    and part.is_decided_by(show)
    and part.labels_just_its_pauses()
  require part.measures.has(measure) and is_true_to(measure, show.score, part.row)

  claim if measure.is_labelled_pause {
    measure.content == :rest
      and every bar in measure.from..measure.to { is_silence(show.score, bar) }
  }

  prove every bar in measure.from..measure.to {
    if measure.is_labelled_pause { show.score.is_general_pause(bar) }
  }
}

// Ticking boxes never changes whether an entrance has a cue, who it's from or where it ends. A cue
// that does change has gained 3 bars at most, and begins at a mark or tempo.
pub proof fn boxes_only_lengthen_cues(
  show: Show,
  unticked: Show,
  row: Int,
  decision: Decision,
  plain: Decision,
) {
  require unticked.score == show.score and unticked.entrance_pins == show.entrance_pins
  require are_unticked(unticked.rules, show.rules) and 0 <= row < show.score.players.size
  require all_parts(show)[row].decisions.has(decision)
  require all_parts(unticked)[row].decisions.has(plain)
    and plain.entrance.bar == decision.entrance.bar

  claim decision.outcome.at_most_lengthens(plain.outcome, show.rules, show.score)

  spec entrance = decision.entrance
  outcomes_match(
    show.score,
    entrance,
    show.choice_at(row, entrance.bar),
    show.rules,
    decision.outcome,
    unticked.rules,
    plain.outcome,
  )
}

// A signpost is someone else's music, and the player counts at least 4 bars on each side of it. So
// it can't touch another, or be taken for part of the entrance's cue.
pub proof fn signposts_never_mislead(show: Show, row: Int, at: Int, signpost: Signpost) {
  require 0 <= row < show.score.players.size and 0 <= at < all_parts(show)[row].decisions.size
  require all_parts(show)[row].decisions[at].signage.signposts.has(signpost)

  spec part = all_parts(show)[row]
  spec decision = part.decisions[at]
  spec cue = signpost.cue
  claim cue.source != row and cue.from < cue.to
  claim every bar in cue.from..cue.to { show.score.players[cue.source].levels[bar] != :rest }
  claim decision.entrance.rest_from + 4 <= cue.from and cue.to + 4 <= decision.entrance.bar
  claim if decision.outcome.cue() is some(last) { cue.to + 4 <= last.from }
  claim every measure in part.measures {
    every bar in measure.from..measure.to {
      if cue.from <= bar < cue.to {
        measure.content == :cued(cue.source)
      } else if cue.from - 4 <= bar < cue.to + 4 {
        measure.content == :rest
      }
    }
  }

  prove every measure in part.measures {
    every bar in measure.from..measure.to {
      if cue.from - 4 <= bar < cue.to + 4 {
        measure.content == if cue.covers(bar) { Content.cued(cue.source) } else { Content.rest }
      }
    }
  } by {
    shows_signpost(show, part, at, signpost, measure, bar)
  }
}

proof fn shows_signpost(
  show: Show,
  part: Part,
  at: Int,
  signpost: Signpost,
  measure: Measure,
  bar: Int,
) {
  require 0 <= part.row < show.score.players.size
  require part.covers_every_entrance(show.score) and part.is_decided_by(show)
  require part.is_signposted_by(show) and part.shows_just_its_cues()
  require 0 <= at < part.decisions.size and part.decisions[at].signage.signposts.has(signpost)
  require part.measures.has(measure) and is_true_to(measure, show.score, part.row)
  require measure.from <= bar < measure.to

  spec cue = signpost.cue
  claim if cue.from - 4 <= bar < cue.to + 4 {
    measure.content == if cue.covers(bar) { Content.cued(cue.source) } else { Content.rest }
  }

  prove every other, it in part.decisions {
    other == at
      or it.entrance.bar < part.decisions[at].entrance.rest_from
      or part.decisions[at].entrance.bar < it.entrance.rest_from
  }
}

// Nobody counts past their rule's limit without a flag on all of those bars, and then no signpost
// by that rule would fit in them.
pub proof fn no_long_count_goes_unflagged(show: Show, row: Int, at: Int, rule: Int, bars: Count) {
  require 0 <= row < show.score.players.size and 0 <= at < all_parts(show)[row].decisions.size

  spec decision = all_parts(show)[row].decisions[at]
  spec signposts = decision.signage.signposts
  spec whole = whole_count(decision.entrance, decision.outcome)

  require keeps_count(show.rules, rule, show.score, decision.entrance, decision.outcome)
  require whole.from <= bars.from < bars.to <= whole.to
  require every it in signposts { it.cue.to <= bars.from or bars.to <= it.cue.from }

  claim if show.rules[rule].signposts is some(plan) and bars.to - bars.from > plan.limit {
    any flag in decision.signage.flags {
      flag.row == row and flag.count.from <= bars.from and bars.to <= flag.count.to
    }
      and every from in bars.from + 4..=bars.to - 4 - plan.length {
        not has_source(show.score, show.rules[rule], from, plan.length)
      }
  }

  spec next = signposts.find_where(it => it.cue.from >= bars.to) else signposts.size
  spec count = count_before(next, signposts, whole)
  prove count.from <= bars.from and bars.to <= count.to
}

spec fn is_silence(score: Score, bar: Int) -> Bool {
  0 <= bar < score.bars.size and every player in score.players { player.levels[bar] == :rest }
}

spec fn Part.is_laid_out_from(self, score: Score) -> Bool {
  adds_up(@measures, score)
    and splits_rests_only_at_landmarks(@measures, score)
    and every measure in @measures {
      is_true_to(measure, score, @row) and hides_no_landmark(measure, score)
    }
}

// There's one decision for each of the player's entrances, in order, and none for anything else.
spec fn Part.covers_every_entrance(self, score: Score) -> Bool {
  are_real = every it in @decisions { it.entrance.row == @row and it.entrance.is_in(score) }
  are_in_order = every i in 1..@decisions.size {
    @decisions[i - 1].entrance.bar < @decisions[i].entrance.rest_from
  }

  are_real and are_in_order and every bar in 1..score.bars.size {
    if comes_in_at(score, @row, bar) {
      any it in @decisions { it.entrance.bar == bar }
    }
  }
}

// Each entrance is decided by its own choice by hand, or else by all of the show's rules.
spec fn Part.is_decided_by(self, show: Show) -> Bool {
  every decision in @decisions {
    Decision { entrance, outcome, .. } = decision
    outcome.is_due(show.score, show.rules, entrance, show.choice_at(@row, entrance.bar))
      and if outcome.cue() is some(cue) { cue.leads_into(entrance, show.score) }
  }
}

// Each rest has the signposts and flags that follow from its own outcome, the rules and the
// player's signposts by hand.
pub spec fn Part.is_signposted_by(self, show: Show) -> Bool {
  every it in @decisions { it.is_signposted_by(show) }
}

spec fn Decision.is_signposted_by(self, show: Show) -> Bool {
  are_sound(@signage.signposts, show.score, whole_count(@entrance, @outcome))
    and @signage.honors(show, @entrance, @outcome)
    and @signage.follows(show.rules, show.score, @entrance, @outcome)
}

// Each cue and signpost that's decided on is in the part, and no other is.
spec fn Part.shows_just_its_cues(self) -> Bool {
  every measure in @measures {
    match measure.content {
      :played(_) => true
      :rest => every decision in @decisions {
        if decision.outcome.cue() is some(cue) { is_clear_of(measure, cue) }
          and every it in decision.signage.signposts { is_clear_of(measure, it.cue) }
      }
      :cued(source) => any decision in @decisions {
        (decision.outcome.cue() is some(cue) and cue.covers(measure.from) and cue.source == source)
          or any it in decision.signage.signposts {
            it.cue.covers(measure.from) and it.cue.source == source
          }
      }
    }
  }
}

spec fn is_clear_of(measure: Measure, cue: Cue) -> Bool {
  every bar in measure.from..measure.to { not cue.covers(bar) }
}

// A bar is in a labelled pause just when it lies between a cue and its entrance.
spec fn Part.labels_just_its_pauses(self) -> Bool {
  every measure in @measures {
    every bar in measure.from..measure.to {
      measure.is_labelled_pause == any it in @decisions {
        it.outcome.cue() is some(cue) and cue.to <= bar < it.entrance.bar
      }
    }
  }
}

// A measure says "Play" just when it's an entrance that has a cue of its own.
spec fn Part.says_play_just_after_cues(self) -> Bool {
  every measure in @measures {
    measure.says_play == any it in @decisions {
      it.outcome.cue() is not none and it.entrance.bar == measure.from
    }
  }
}

// How many of a part's bars are of each kind.
pub data Tally { played: Int = 0, rested: Int = 0, cued: Int = 0 }

pub fn Part.tally(self) -> Tally {
  claim result.played + result.rested + result.cued == @measures.sum(it => it.to - it.from)

  var tally = Tally {}
  for measure in @measures {
    match measure.content {
      :played(_) => tally.played += measure.bar_count()
      :rest => tally.rested += measure.bar_count()
      :cued(_) => tally.cued += measure.bar_count()
    }
  }

  tally
}

pub fn Part.signposts(self) -> List<Signpost> { @decisions.flat_map(it => it.signage.signposts) }
pub fn Part.flags(self) -> List<Flag> { @decisions.flat_map(it => it.signage.flags) }

pub fn Part.is_counted(self, bar: Int) -> Bool {
  @measures.any(measure => measure.content is :rest and measure.from <= bar < measure.to)
}

// Whether there's room at this bar for a signpost by hand.
pub fn Part.has_room_for_signpost(self, bar: Int, length: Int) -> Bool {
  @decisions.any(it => {
    whole = whole_count(it.entrance, it.outcome)
    whole.fits_with_margins(bar, length) and not it.signage.blocks_signpost_at(bar)
  })
}

pub fn Part.uses_signpost_by_hand(self, bar: Int) -> Bool {
  @decisions.any(
    it => it.signage.signposts.any(own => own.placer is :by_hand and own.cue.from == bar)
  )
}

pub fn cues_from_rule(parts: [Part], rule: Int) -> Int {
  parts.sum(part => part.decisions.count(it => it.outcome is :by_rule(giver, _) and giver == rule))
    + parts.sum(
      part => part.signposts().count(it => it.placer is :by_rule(giver, _) and giver == rule)
    )
}

pub fn cue_count(parts: [Part]) -> Int {
  parts.sum(part => part.decisions.sum(it => it.cues().size))
}

// The entrances for which a rule asks for a cue, and no rule finds a source.
pub fn without_source(parts: [Part]) -> List<Entrance> {
  claim every part in parts {
    every it in part.decisions {
      if it.outcome is :no_source(_) { result.has(it.entrance) }
    }
  }

  claim every entrance in result {
    any part in parts {
      any it in part.decisions { it.entrance == entrance and it.outcome is :no_source(_) }
    }
  }

  parts.flat_map(
    part => part.decisions.filter(it => it.outcome is :no_source(_)).map(it => it.entrance)
  )
}
