// Finds the choices by hand that decide nothing, and the signposts by hand that are in no part,
// so that the rules don't take over unseen.
import ./entrance { Entrance, comes_in_at }
import ./part { Part, all_parts }
import ./score { Score }
import ./show { Show }

pub type Reason = no_entrance | no_room | silent_source

pub data Unused { row: Int, bar: Int, reason: Reason, is_signpost: Bool = false }

// They're in score order, and then by bar.
pub fn unused_choices(show: Show, parts: [Part]) -> List<Unused> {
  require parts.size == show.score.players.size

  claim never panics
  claim every i in 1..result.size { result[i - 1].comes_before(result[i]) }
  claim every it in result {
    0 <= it.row < parts.size
      and 0 <= it.bar < show.score.bars.size
      and if it.is_signpost {
        show.signpost_at(it.row, it.bar) is some(choice)
          and why_signpost_waits(parts[it.row], it.bar, choice.length) == it.reason
      } else {
        show.choice_at(it.row, it.bar) is not none
          and why_unused(parts[it.row], it.bar) == it.reason
      }
  }

  claim every row, part in parts {
    every bar in 0..show.score.bars.size {
      if show.choice_at(row, bar) is not none and why_unused(part, bar) is some(reason) {
        result.has(Unused { row, bar, reason })
      }
    }
  }

  claim every row, part in parts {
    every bar in 0..show.score.bars.size {
      if show.signpost_at(row, bar) is some(choice)
          and why_signpost_waits(part, bar, choice.length) is some(reason) {
        result.has(Unused { row, bar, reason, is_signpost: true })
      }
    }
  }

  var found = List<Unused>()
  for row, player in show.score.players {
    chosen = Set.of(show.pins.filter(pin => pin.player == player.id).map(pin => pin.bar))
    signposts = show.signposts_of(row)
    if chosen.size == 0 and signposts.size == 0 { continue }
    for bar in 0..show.score.bars.size {
      if chosen.has(bar) and why_unused(parts[row], bar) is some(reason) {
        found.push(Unused { row, bar, reason })
      }

      if signposts.get(bar) is some(choice)
          and why_signpost_waits(parts[row], bar, choice.length) is some(reason) {
        found.push(Unused { row, bar, reason, is_signpost: true })
      }
    }
  }

  found
}

// Returns none if the choice at this bar decides an entrance.
fn why_unused(part: Part, bar: Int) -> Reason? {
  decision = part.decisions.first_where(it => it.entrance.bar == bar) else return :no_entrance
  if decision.outcome is :by_hand(_) | :declined { none } else { :silent_source }
}

// Returns none if the signpost by hand that starts at this bar is in the part.
pub fn why_signpost_waits(part: Part, bar: Int, length: Int) -> Reason? {
  if part.uses_signpost_by_hand(bar) { return none }
  if part.has_room(bar, length) { :silent_source } else { :no_room }
}

spec fn Unused.comes_before(self, other: Unused) -> Bool {
  if @row != other.row { return @row < other.row }
  @bar < other.bar or (@bar == other.bar and other.is_signpost and not @is_signpost)
}

// Every choice by hand either decides its entrance or is listed as unused, and never both. Nothing
// else is listed, and each reason is true.
pub proof fn no_choice_goes_unseen(show: Show, row: Int, bar: Int) {
  require 0 <= row < show.score.players.size and 0 <= bar < show.score.bars.size

  spec parts = all_parts(show)
  spec listed = unused_choices(show, parts)
  spec decides = any it in parts[row].decisions {
    it.entrance.bar == bar and it.outcome is :by_hand(_) | :declined
  }

  spec is_listed = any it in listed { it.row == row and it.bar == bar and not it.is_signpost }
  claim if show.choice_at(row, bar) is none { not is_listed } else { decides != is_listed }
  claim if listed.has(Unused { row, bar, reason: :no_entrance }) {
    bar == 0 or not comes_in_at(show.score, row, bar)
  }

  claim if listed.has(Unused { row, bar, reason: :silent_source }) {
    show.choice_at(row, bar) is some(:source(id, _)) and any it in parts[row].decisions {
      it.entrance.bar == bar and not is_heard(show.score, id, it.entrance)
    }
  }
}

// The player with this id sounds in the bar that a cue would end with.
spec fn is_heard(score: Score, id: Int, entrance: Entrance) -> Bool {
  entrance.rest_from < entrance.cue_to
    and score.row_of(id) is some(source)
    and score.is_sounding(source, entrance.cue_to - 1)
}
