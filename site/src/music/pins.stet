// Keeps choices by hand with their players and bars, whether they're for entrances or signposts.
import json { Json }
import ./score { Score, max_bars }

// A choice that may name a source, by that player's id.
pub trait Sourced { source_id(self) -> Int? }

// A choice by hand at this bar, in the part of the player with this id.
pub data Pin<C> { player: Int, bar: Int, choice: C }
pub Pin<C: Json> is Json

// The score has the pin's bar, and everyone that it names.
fn belongs_in<C: Sourced>(pin: Pin<C>, score: Score) -> Bool {
  if pin.choice.source_id() is some(id) and score.row_of(id) is none { return false }
  0 <= pin.bar < score.bars.size and score.row_of(pin.player) is not none
}

pub fn pinned_at<C: Plain + Equal>(pins: [Pin<C>], player: Int, bar: Int) -> C? {
  claim match result {
    some(choice) => pins.has(Pin { player, bar, choice })
    none => every pin in pins { pin.player != player or pin.bar != bar }
  }

  pins.first_where(pin => pin.player == player and pin.bar == bar)?.choice
}

// Replaces any choice that's there, or with none removes it.
pub fn set_pin<C: Plain + Equal>(edit pins: List<Pin<C>>, player: Int, bar: Int, choice: C?) {
  claim differ_just_at(pins, old pins, player, bar, choice)

  pins.retain(pin => pin.player != player or pin.bar != bar)
  if choice is some(chosen) { pins.push(Pin { player, bar, choice: chosen }) }
}

// Follows a score that has put `added` bars in place of those in from..to.
pub fn splice_pins<C: Plain + Equal>(edit pins: List<Pin<C>>, from: Int, to: Int, added: Int) {
  require 0 <= from <= to <= max_bars and 0 <= added <= max_bars

  claim are_spliced_from(pins, old pins, from, to, added)

  pins.retain(pin => pin.bar < from or pin.bar >= to)
  for edit pin in pins {
    if pin.bar >= to { pin.bar += added - (to - from) }
  }
}

// Of two pins for one place only the first counts, so the second goes even if the first does.
pub fn drop_stray_pins<C: Sourced + Plain + Equal>(edit pins: List<Pin<C>>, score: Score) {
  claim lack_just_strays(pins, old pins, score, choice => choice.source_id())

  var seen = Set<(Int, Int)>(), kept = List<Pin<C>>()
  for at, pin in pins {
    invariant every player: Int {
      every bar: Int {
        first = pins[..at].first_where(it => it.player == player and it.bar == bar)
        now = kept.first_where(it => it.player == player and it.bar == bar)
        seen.has((player, bar)) == (first is not none)
          and if first is some(it) and belongs_in(it, score) { now == first } else { now is none }
      }
    }

    if not seen.has((pin.player, pin.bar)) and belongs_in(pin, score) { kept.push(pin) }
    seen.add((pin.player, pin.bar))
  }

  // The proof is much slower without this.
  prove every player: Int {
    every bar: Int {
      choice = pinned_at(pins, player, bar)
      stays = choice is some(it) and belongs_in(Pin { player, bar, choice: it }, score)
      if stays {
        pinned_at(kept, player, bar) == choice
      } else {
        pinned_at(kept, player, bar) is none
      }
    }
  }

  pins = kept
}

// This place has the choice, and every other has what it had before.
pub spec fn differ_just_at<C: Plain + Equal>(
  pins: [Pin<C>],
  before: [Pin<C>],
  player: Int,
  bar: Int,
  choice: C?,
) -> Bool {
  pinned_at(pins, player, bar) == choice and every other_player: Int {
    every other_bar: Int {
      (other_player == player and other_bar == bar)
        or pinned_at(pins, other_player, other_bar) == pinned_at(before, other_player, other_bar)
    }
  }
}

// With `added` bars in place of those in from..to, every other bar keeps its choices, and the new
// ones have none.
pub spec fn are_spliced_from<C: Plain + Equal>(
  pins: [Pin<C>],
  before: [Pin<C>],
  from: Int,
  to: Int,
  added: Int,
) -> Bool {
  every player: Int {
    every bar in 0..from {
      pinned_at(pins, player, bar) == pinned_at(before, player, bar)
    }
      and every bar in from..from + added { pinned_at(pins, player, bar) is none }
      and every bar in to..max_bars {
        pinned_at(pins, player, bar - to + from + added) == pinned_at(before, player, bar)
      }
  }
}

// Every pin belongs in the score, and each player has the choices that they had before, except for
// those whose source has gone. It takes `source_of` so that a claim can check `source_id` too.
pub spec fn lack_just_strays<C: Sourced + Plain + Equal>(
  pins: [Pin<C>],
  before: [Pin<C>],
  score: Score,
  source_of: fn(C) -> Int?,
) -> Bool {
  every pin in pins { belongs_in(pin, score) } and every player in score.players {
    every bar in 0..score.bars.size {
      choice = pinned_at(before, player.id, bar)
      if choice is some(it) and source_of(it) is some(id) and score.row_of(id) is none {
        pinned_at(pins, player.id, bar) is none
      } else {
        pinned_at(pins, player.id, bar) == choice
      }
    }
  }
}
