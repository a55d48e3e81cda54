// Finds the choices by hand that decide nothing, and the signposts by hand that are in no part,
// so that the rules don't take over unseen.
import ./entrance { Entrance, comes_in_at }
import ./part { Part, all_parts }
import ./rule { SignpostLength }
import ./score { Score, max_bars }
import ./show { Show }
import ./signposts { is_as_chosen, is_honored, whole_count }

pub type Reason = no_entrance | no_room | silent_source

pub data Unused { row: Int, bar: Int, reason: Reason, is_signpost: Bool = false }

// They're in score order, and then by bar.
pub fn unused_choices(show: Show, parts: [Part]) -> List<Unused> {
  require parts.size == show.score.players.size

  claim never panics
  claim every i in 1..result.size { result[i - 1].comes_before(result[i]) }
  claim every it in result {
    0 <= it.row < parts.size
      and 0 <= it.bar < show.score.bars.size
      and if it.is_signpost {
        show.signpost_at(it.row, it.bar) is some(choice)
          and why_signpost_waits(parts[it.row], it.bar, choice.length) == it.reason
      } else {
        show.choice_at(it.row, it.bar) is not none
          and why_unused(parts[it.row], it.bar) == it.reason
      }
  }

  claim every row, part in parts {
    every bar in 0..show.score.bars.size {
      if show.choice_at(row, bar) is not none and why_unused(part, bar) is some(reason) {
        result.has(Unused { row, bar, reason })
      }
    }
  }

  claim every row, part in parts {
    every bar in 0..show.score.bars.size {
      if show.signpost_at(row, bar) is some(choice)
          and why_signpost_waits(part, bar, choice.length) is some(reason) {
        result.has(Unused { row, bar, reason, is_signpost: true })
      }
    }
  }

  var found = List<Unused>()
  for row, player in show.score.players {
    chosen = Set.of(show.entrance_pins.filter(pin => pin.player == player.id).map(pin => pin.bar))
    signposts = show.signpost_choices(row)
    if chosen.size == 0 and signposts.size == 0 { continue }
    for bar in 0..show.score.bars.size {
      if chosen.has(bar) and why_unused(parts[row], bar) is some(reason) {
        found.push(Unused { row, bar, reason })
      }

      if signposts.get(bar) is some(choice)
          and why_signpost_waits(parts[row], bar, choice.length) is some(reason) {
        found.push(Unused { row, bar, reason, is_signpost: true })
      }
    }
  }

  found
}

// Returns none if the choice at this bar decides an entrance.
fn why_unused(part: Part, bar: Int) -> Reason? {
  decision = part.decisions.first_where(it => it.entrance.bar == bar) else return :no_entrance
  if decision.outcome is :by_hand(_) | :declined { none } else { :silent_source }
}

// Returns none if the signpost by hand that starts at this bar is in the part.
fn why_signpost_waits(part: Part, bar: Int, length: SignpostLength) -> Reason? {
  require 0 <= bar < max_bars

  claim never panics

  if part.uses_signpost_by_hand(bar) { return none }
  if part.has_room_for_signpost(bar, length) { :silent_source } else { :no_room }
}

spec fn Unused.comes_before(self, other: Unused) -> Bool {
  if @row != other.row { return @row < other.row }
  @bar < other.bar or (@bar == other.bar and other.is_signpost and not @is_signpost)
}

// Every choice by hand either decides its entrance or is listed as unused, and never both. Nothing
// else is listed, and each reason is true.
pub proof fn no_choice_goes_unseen(show: Show, row: Int, bar: Int) {
  require 0 <= row < show.score.players.size and 0 <= bar < show.score.bars.size

  spec parts = all_parts(show)
  spec listed = unused_choices(show, parts)
  spec decides = any it in parts[row].decisions {
    it.entrance.bar == bar and it.outcome is :by_hand(_) | :declined
  }

  spec is_listed = any it in listed { it.row == row and it.bar == bar and not it.is_signpost }
  claim if show.choice_at(row, bar) is none { not is_listed } else { decides != is_listed }
  claim if listed.has(Unused { row, bar, reason: :no_entrance }) {
    bar == 0 or not comes_in_at(show.score, row, bar)
  }

  claim if listed.has(Unused { row, bar, reason: :silent_source }) {
    show.choice_at(row, bar) is some(:source(id, _)) and any it in parts[row].decisions {
      it.entrance.bar == bar and not is_heard(show.score, id, it.entrance)
    }
  }
}

// Every signpost by hand is either in its part as it was chosen, or listed as unused, and never
// both. No other is in either place, and each reason is true.
pub proof fn no_signpost_goes_unseen(show: Show, row: Int, bar: Int) {
  require 0 <= row < show.score.players.size and 0 <= bar < show.score.bars.size
  require all_parts(show) returns _ and unused_choices(show, all_parts(show)) returns _

  spec parts = all_parts(show)
  spec listed = unused_choices(show, parts)
  spec choice = show.signpost_at(row, bar)
  spec is_in_part = any decision in parts[row].decisions {
    any it in decision.signage.signposts { it.placer is :by_hand and it.cue.from == bar }
  }

  spec is_listed = any it in listed { it.row == row and it.bar == bar and it.is_signpost }
  claim if choice is none { not is_in_part and not is_listed } else { is_in_part != is_listed }
  claim every decision in parts[row].decisions {
    every it in decision.signage.signposts {
      if it.placer is :by_hand and it.cue.from == bar { is_as_chosen(it.cue, choice, show.score) }
    }
  }

  claim every it in listed {
    if it.row == row and it.bar == bar and it.is_signpost {
      choice is some(asked)
        and if has_four_bars_each_side(parts[row], bar, asked.length) {
          it.reason is :silent_source and not asked.is_heard(bar, show.score)
        } else {
          it.reason is :no_room
        }
    }
  }

  prove parts[row].is_signposted_by(show) and parts[row].row == row
  prove every decision in parts[row].decisions {
    decision.entrance.row == row
      and decision.signage.honors(show, decision.entrance, decision.outcome)
  }

  prove is_in_part == parts[row].uses_signpost_by_hand(bar)
  prove if choice is some(asked) {
    has_four_bars_each_side(parts[row], bar, asked.length)
      == parts[row].has_room_for_signpost(bar, asked.length)
  }

  prove every decision in parts[row].decisions {
    whole = whole_count(decision.entrance, decision.outcome)
    if whole.covers(bar) {
      is_honored(choice, bar, decision.signage.signposts, show.score, whole)
    }
  }

  prove if choice is some(asked)
      and asked.is_heard(bar, show.score)
      and has_four_bars_each_side(parts[row], bar, asked.length) {
    is_in_part
  }
}

// These bars have 4 counted bars on each side, once the earlier signposts by hand are in. This
// says 4, and not `margin`, so that it checks that constant too.
spec fn has_four_bars_each_side(part: Part, from: Int, length: Int) -> Bool {
  any decision in part.decisions {
    end = decision.outcome.cue()?.from else decision.entrance.bar
    decision.entrance.rest_from + 4 <= from <= end - 4 - length
      and every it in decision.signage.signposts {
        if it.placer is :by_hand and it.cue.from < from { it.cue.to + 4 <= from }
      }
  }
}

// The player with this id sounds in the bar that a cue would end with.
spec fn is_heard(score: Score, id: Int, entrance: Entrance) -> Bool {
  entrance.rest_from < entrance.cue_to
    and score.row_of(id) is some(source)
    and score.is_sounding(source, entrance.cue_to - 1)
}
