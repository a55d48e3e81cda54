// Applies a show's rules to one line of its score. The page gets every cue and measure from here.
import ./audition { has_source }
import ./cue { Cue }
import ./decision { Outcome, are_unticked, decide, outcomes_match }
import ./entrance { Entrance, comes_in_at, entrances }
import ./layout {
  Content, Measure, adds_up, hides_no_landmark, is_true_to, lay_out, splits_rests_only_at_landmarks,
}
import ./score { Score }
import ./show { Show }
import ./signposts {
  Count, Flag, Signage, Signpost, are_sound, count_before, keeps_count, signage_for, whole_count,
}

// This module goes on in the folder part/, which has its specs and its proofs.
part part/specs, part/proofs

pub data Decision { entrance: Entrance, outcome: Outcome, signage: Signage }

// The rest's signposts, and then the entrance's own cue.
pub fn Decision.cues(self) -> List<Cue> {
  claim every it in @signage.signposts { result.has(it.cue) }
  claim if @outcome.cue() is some(cue) { result.has(cue) }
  claim every cue in result { @gives(cue) }

  var cues = @signage.signposts.map(signpost => signpost.cue)
  if @outcome.cue() is some(cue) { cues.push(cue) }
  cues
}

pub data Part { key row: Int, decisions: List<Decision>, measures: List<Measure> }

pub fn part_for(show: Show, row: Int) -> Part {
  require 0 <= row < show.score.players.size

  claim result.row == row
  claim result.is_laid_out_from(show.score)
  claim result.covers_every_entrance(show.score)
  claim result.is_decided_by(show)
  claim result.is_signposted_by(show)
  claim result.shows_just_its_cues()
  claim result.labels_just_its_pauses()
  claim result.says_play_just_after_cues()

  chosen = show.signpost_choices(row)
  var decisions = List<Decision>()
  for entrance in entrances(show.score, row) {
    // The proof is much slower without this.
    invariant every it in decisions {
      it.outcome.is_due(show.score, show.rules, it.entrance, show.choice_at(row, it.entrance.bar))
    }

    invariant every it in decisions { it.is_signposted_by(show) }

    outcome = decide(show.score, show.rules, entrance, show.choice_at(row, entrance.bar))
    signage = signage_for(show, entrance, outcome, chosen)
    decisions.push(Decision { entrance, outcome, signage })
  }

  cues = all_cues(decisions)
  cued = decisions.filter(it => it.outcome.cue() is not none).map(it => it.entrance)
  Part { row, decisions, measures: lay_out(show.score, row, cues, cued) }
}

fn all_cues(decisions: [Decision]) -> List<Cue> {
  claim every it in decisions {
    if it.outcome.cue() is some(cue) { result.has(cue) }
      and every signpost in it.signage.signposts { result.has(signpost.cue) }
  }

  claim every cue in result {
    any it in decisions { it.gives(cue) }
  }

  var cues = List<Cue>()
  for decision in decisions { cues.extend(decision.cues()) }
  cues
}

pub fn all_parts(show: Show) -> List<Part> {
  // A panic here would blank the page, and again after a reload, since the show is saved by then.
  claim never panics
  claim result.size == show.score.players.size
  claim every row, part in result {
    part.row == row
      and part.is_laid_out_from(show.score)
      and part.covers_every_entrance(show.score)
      and part.is_decided_by(show)
      and part.is_signposted_by(show)
      and part.shows_just_its_cues()
      and part.labels_just_its_pauses()
      and part.says_play_just_after_cues()
  }

  List.filled_by(show.score.players.size, row => part_for(show, row))
}

// How many of a part's bars are of each kind.
pub data Tally { played: Int = 0, rested: Int = 0, cued: Int = 0 }

pub fn Part.tally(self) -> Tally {
  claim result.played + result.rested + result.cued == @measures.sum(it => it.to - it.from)

  var tally = Tally {}
  for measure in @measures {
    match measure.content {
      :played(_) => tally.played += measure.bar_count()
      :rest => tally.rested += measure.bar_count()
      :cued(_) => tally.cued += measure.bar_count()
    }
  }

  tally
}

pub fn Part.signposts(self) -> List<Signpost> { @decisions.flat_map(it => it.signage.signposts) }
pub fn Part.flags(self) -> List<Flag> { @decisions.flat_map(it => it.signage.flags) }

pub fn Part.is_counted(self, bar: Int) -> Bool {
  @measures.any(measure => measure.content is :rest and measure.from <= bar < measure.to)
}

// Whether there's room at this bar for a signpost by hand.
pub fn Part.has_room_for_signpost(self, bar: Int, length: Int) -> Bool {
  @decisions.any(it => {
    whole = whole_count(it.entrance, it.outcome)
    whole.fits_with_margins(bar, length) and not it.signage.blocks_signpost_at(bar)
  })
}

pub fn Part.uses_signpost_by_hand(self, bar: Int) -> Bool {
  @decisions.any(
    it => it.signage.signposts.any(own => own.placer is :by_hand and own.cue.from == bar)
  )
}

pub fn cues_from_rule(parts: [Part], rule: Int) -> Int {
  parts.sum(part => part.decisions.count(it => it.outcome is :by_rule(giver, _) and giver == rule))
    + parts.sum(
      part => part.signposts().count(it => it.placer is :by_rule(giver, _) and giver == rule)
    )
}

pub fn cue_count(parts: [Part]) -> Int {
  parts.sum(part => part.decisions.sum(it => it.cues().size))
}

// The entrances for which a rule asks for a cue, and no rule finds a source.
pub fn without_source(parts: [Part]) -> List<Entrance> {
  claim every part in parts {
    every it in part.decisions {
      if it.outcome is :no_source(_) { result.has(it.entrance) }
    }
  }

  claim every entrance in result {
    any part in parts {
      any it in part.decisions { it.entrance == entrance and it.outcome is :no_source(_) }
    }
  }

  parts.flat_map(
    part => part.decisions.filter(it => it.outcome is :no_source(_)).map(it => it.entrance)
  )
}
