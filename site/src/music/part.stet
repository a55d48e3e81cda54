// Applies a show's rules to one line of its score. The page gets every cue and measure from here.
import ./decision { Outcome, decide }
import ./entrance { Entrance, entrances }
import ./layout { Measure, adds_up, hides_no_landmark, is_true_to, lay_out }
import ./show { Show }

pub data Decision { entrance: Entrance, outcome: Outcome }

pub data Part { key row: Int, decisions: List<Decision>, measures: List<Measure> }

pub fn part_for(show: Show, row: Int) -> Part {
  require 0 <= row < show.score.players.size

  claim adds_up(result.measures, show.score)
  claim every measure in result.measures { is_true_to(measure, show.score, row) }
  claim every measure in result.measures { hides_no_landmark(measure, show.score) }
  claim every decision in result.decisions {
    if decision.outcome.cue() is some(cue) { cue.leads_into(decision.entrance, show.score) }
  }

  // Each entrance is decided by its own choice by hand, or else by all of the show's rules.
  claim every decision in result.decisions {
    entrance = decision.entrance
    decision.outcome.is_due(show.score, show.rules, entrance, show.choice_at(row, entrance.bar))
  }

  // Each cue that's decided on is in the part, and no other is.
  claim every measure in result.measures {
    match measure.content {
      :played(_) => true
      :rest => every decision in result.decisions {
        if decision.outcome.cue() is some(cue) {
          every bar in measure.from..measure.to { not cue.covers(bar) }
        }
      }
      :cued(source) => any decision in result.decisions {
        decision.outcome.cue() is some(cue) and cue.covers(measure.from) and cue.source == source
      }
    }
  }

  var decisions = List<Decision>()
  for entrance in entrances(show.score, row) {
    outcome = decide(show.score, show.rules, entrance, show.choice_at(row, entrance.bar))
    decisions.push(Decision { entrance, outcome })
  }

  cues = decisions.filter_map(decision => decision.outcome.cue())
  Part { row, decisions, measures: lay_out(show.score, row, cues) }
}

pub fn all_parts(show: Show) -> List<Part> {
  List.filled_by(show.score.players.size, row => part_for(show, row))
}

// How many of a part's bars are of each kind.
pub data Tally { played: Int = 0, rested: Int = 0, cued: Int = 0 }

pub fn Part.tally(self) -> Tally {
  claim result.played + result.rested + result.cued == @measures.sum(it => it.to - it.from)

  var tally = Tally {}
  for measure in @measures {
    match measure.content {
      :played(_) => tally.played += measure.bar_count()
      :rest => tally.rested += measure.bar_count()
      :cued(_) => tally.cued += measure.bar_count()
    }
  }

  tally
}

pub fn cues_from_rule(parts: [Part], rule: Int) -> Int {
  parts.sum(part => part.decisions.count(it => it.outcome is :by_rule(giver, _) and giver == rule))
}

pub fn cue_count(parts: [Part]) -> Int {
  parts.sum(part => part.decisions.count(it => it.outcome.cue() is not none))
}

// The entrances for which a rule asks for a cue, and no rule finds a source.
pub fn without_source(parts: [Part]) -> List<Entrance> {
  parts.flat_map(
    part => part.decisions.filter(it => it.outcome is :no_source(_)).map(it => it.entrance)
  )
}
