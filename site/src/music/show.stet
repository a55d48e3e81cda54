// Everything that a copyist works on, and that's saved.
import json { Json }
import ./decision { Choice }
import ./rule { Rule }
import ./score { Score, max_bars, without }
import ./signposts { SignpostChoice }

// A choice by hand, for the entrance that the player with this id makes at this bar.
pub data Pin { player: Int, bar: Int, choice: Choice }
pub Pin is Json

// The score has the pin's bar, and everyone that it names.
fn Pin.belongs_in(self, score: Score) -> Bool {
  if @choice is :source(id, _) and score.row_of(id) is none { return false }
  0 <= @bar < score.bars.size and score.row_of(@player) is not none
}

// A signpost by hand, which starts at this bar in the part of the player with this id. It's kept
// apart from the pins, since either may have to wait at a bar where the other is in use.
pub data SignpostPin { player: Int, bar: Int, choice: SignpostChoice }
pub SignpostPin is Json

fn SignpostPin.belongs_in(self, score: Score) -> Bool {
  0 <= @bar < score.bars.size
    and score.row_of(@player) is not none
    and score.row_of(@choice.source) is not none
}

pub data Show {
  title: Text,
  score: Score,
  rules: List<Rule>,
  pins: List<Pin> = [],
  signposts: List<SignpostPin> = [],
}

pub Show is Json

// Returns none unless the text is a saved show, in which no two players or rules share an id.
// A file that was edited by hand may name a player or a bar that it hasn't got. That mention is
// dropped, or the next player to be added could inherit it.
pub fn read_show(text: Str) -> Show? {
  var show = try json.try_decode<Show>(text)
  if has_repeats(show.rules.map(rule => rule.id)) { return none }
  show.drop_stray_pins()
  show.drop_stray_signposts()
  for edit rule in show.rules {
    for group in rule.groups() {
      if group is :player(id) and show.score.row_of(id) is none { rule.forget(group) }
    }
  }

  show
}

fn has_repeats(ids: [Int]) -> Bool { Set.of(ids).size < ids.size }

// A silent chart for the next number, with the same players and rules.
pub fn Show.next_number(self, bar_count: Int) -> Show {
  Show { title: "New number", score: @score.silenced(bar_count), rules: @rules }
}

pub fn Show.choice_at(self, row: Int, bar: Int) -> Choice? {
  require 0 <= row < @score.players.size

  claim match result {
    some(choice) => @pins.has(Pin { player: @score.players[row].id, bar, choice })
    none => every pin in @pins { pin.player != @score.players[row].id or pin.bar != bar }
  }

  id = @score.players[row].id
  @pins.first_where(pin => pin.player == id and pin.bar == bar)?.choice
}

// With none, the entrance is left to the rules again.
pub fn Show.choose(edit self, row: Int, bar: Int, choice: Choice?) {
  require 0 <= row < @score.players.size

  claim identical(self, Show { ..old self, pins: @pins })
  claim @choice_at(row, bar) == choice
  claim every other_row in 0..@score.players.size {
    every other_bar in 0..@score.bars.size {
      (other_row == row and other_bar == bar)
        or @choice_at(other_row, other_bar) == (old self).choice_at(other_row, other_bar)
    }
  }

  player = @score.players[row].id
  @pins.retain(pin => pin.player != player or pin.bar != bar)
  if choice is some(chosen) { @pins.push(Pin { player, bar, choice: chosen }) }
}

pub fn Show.signpost_at(self, row: Int, bar: Int) -> SignpostChoice? {
  require 0 <= row < @score.players.size

  claim match result {
    some(choice) => @signposts.has(SignpostPin { player: @score.players[row].id, bar, choice })
    none => every pin in @signposts { pin.player != @score.players[row].id or pin.bar != bar }
  }

  id = @score.players[row].id
  @signposts.first_where(pin => pin.player == id and pin.bar == bar)?.choice
}

// All of one player's signposts by hand, under their first bars.
pub fn Show.signposts_of(self, row: Int) -> Map<Int, SignpostChoice> {
  require 0 <= row < @score.players.size

  claim every bar: Int { result.get(bar) == @signpost_at(row, bar) }

  id = @score.players[row].id
  var found = Map<Int, SignpostChoice>()
  for pin in @signposts {
    if pin.player == id and not found.has(pin.bar) { found[pin.bar] = pin.choice }
  }

  found
}

// Places or changes the signpost by hand that starts at this bar, or with none removes it.
pub fn Show.set_signpost(edit self, row: Int, bar: Int, choice: SignpostChoice?) {
  require 0 <= row < @score.players.size

  claim identical(self, Show { ..old self, signposts: @signposts })
  claim @signpost_at(row, bar) == choice
  claim every other_row in 0..@score.players.size {
    every other_bar in 0..@score.bars.size {
      (other_row == row and other_bar == bar)
        or @signpost_at(other_row, other_bar) == (old self).signpost_at(other_row, other_bar)
    }
  }

  player = @score.players[row].id
  @signposts.retain(pin => pin.player != player or pin.bar != bar)
  if choice is some(chosen) { @signposts.push(SignpostPin { player, bar, choice: chosen }) }
}

// Adds the rule at the end under an id of its own, and returns that.
pub fn Show.add_rule(edit self, rule: Rule) -> Int {
  var id = 1
  while @rules.any(other => other.id == id) { id += 1 }
  @rules.push(Rule { ..rule, id })
  id
}

// Choices by hand move along with their entrances, and signposts with their first bars.
pub fn Show.insert_bars(edit self, at: Int, count: Int) {
  require 0 <= at <= @score.bars.size and count >= 0

  claim if count > max_bars - old @score.bars.size {
    identical(self, old self)
  } else {
    @is_spliced_from(old self, at, at, count) and @keeps_signposts_of(old self, at, at, count)
  }

  size_before = @score.bars.size
  @score.insert_bars(at, count)
  @shift_pins(at, @score.bars.size - size_before)
}

pub fn Show.remove_bars(edit self, from: Int, to: Int) {
  require 0 <= from <= to <= @score.bars.size

  claim if to - from == old @score.bars.size {
    identical(self, old self)
  } else {
    @is_spliced_from(old self, from, to, 0) and @keeps_signposts_of(old self, from, to, 0)
  }

  if to - from == @score.bars.size { return }
  @score.remove_bars(from, to)
  @pins.retain(pin => pin.bar < from or pin.bar >= to)
  @signposts.retain(pin => pin.bar < from or pin.bar >= to)
  @shift_pins(to, from - to)
}

// This is the show `before`, with `added` blank bars in place of those in from..to. Every other bar
// keeps its choices by hand, and the new ones have none.
spec fn Show.is_spliced_from(self, before: Show, from: Int, to: Int, added: Int) -> Bool {
  @title == before.title
    and @rules == before.rules
    and @score.is_spliced_from(before.score, from, to, added)
    and @score.keeps_tempos_of(before.score, from, to, added)
    and every row in 0..@score.players.size {
      every bar in 0..from { @choice_at(row, bar) == before.choice_at(row, bar) }
        and every bar in from..from + added { @choice_at(row, bar) is none }
        and every bar in to..before.score.bars.size {
          @choice_at(row, bar - to + from + added) == before.choice_at(row, bar)
        }
    }
}

// Likewise, every bar that a splice has kept has the signposts by hand that started in it.
spec fn Show.keeps_signposts_of(self, before: Show, from: Int, to: Int, added: Int) -> Bool {
  require @score.players.size == before.score.players.size

  every row in 0..@score.players.size {
    every bar in 0..from { @signpost_at(row, bar) == before.signpost_at(row, bar) }
      and every bar in from..from + added { @signpost_at(row, bar) is none }
      and every bar in to..before.score.bars.size {
        @signpost_at(row, bar - to + from + added) == before.signpost_at(row, bar)
      }
  }
}

fn Show.shift_pins(edit self, from: Int, distance: Int) {
  for edit pin in @pins {
    if pin.bar >= from { pin.bar += distance }
  }

  for edit pin in @signposts {
    if pin.bar >= from { pin.bar += distance }
  }
}

// Each player's choices by hand go with them, to whichever row they're now in.
pub fn Show.move_player(edit self, from: Int, to: Int) {
  require 0 <= from < @score.players.size and 0 <= to < @score.players.size

  claim @title == old @title and @rules == old @rules
  claim @score.is_reordered_from(old @score, from, to)
  claim every old_row, player in old @score.players {
    @score.row_of(player.id) is some(row) and every bar in 0..@score.bars.size {
      @choice_at(row, bar) == (old self).choice_at(old_row, bar)
        and @signpost_at(row, bar) == (old self).signpost_at(old_row, bar)
    }
  }

  @score.move_player(from, to)
}

// Every mention of the player goes too, since a new player may be given the same id.
pub fn Show.remove_player(edit self, row: Int) {
  require 0 <= row < @score.players.size

  claim if old @score.players.size == 1 {
    identical(self, old self)
  } else {
    @lacks_just(row, old self)
  }

  if @score.players.size == 1 { return }
  id = @score.players[row].id
  @score.remove_player(row)
  @drop_stray_pins()
  @drop_stray_signposts()
  for edit rule in @rules { rule.forget(:player(id)) }
}

// Of two pins for one entrance only the first counts, so the second goes even if the first does.
fn Show.drop_stray_pins(edit self) {
  claim identical(self, Show { ..old self, pins: @pins })
  claim every pin in @pins { pin.belongs_in(@score) }
  claim every row in 0..@score.players.size { @keeps_choices(row, old self, row) }

  var seen = Set<(Int, Int)>(), kept = List<Pin>()
  for at, pin in @pins {
    invariant every player: Int {
      every bar: Int {
        first = @pins[..at].first_where(it => it.player == player and it.bar == bar)
        now = kept.first_where(it => it.player == player and it.bar == bar)
        seen.has((player, bar)) == (first is not none)
          and if first is some(it) and it.belongs_in(@score) { now == first } else { now is none }
      }
    }

    if not seen.has((pin.player, pin.bar)) and pin.belongs_in(@score) { kept.push(pin) }
    seen.add((pin.player, pin.bar))
  }

  @pins = kept
}

fn Show.drop_stray_signposts(edit self) {
  claim identical(self, Show { ..old self, signposts: @signposts })
  claim every pin in @signposts { pin.belongs_in(@score) }
  claim every row in 0..@score.players.size { @keeps_signposts(row, old self, row) }

  var seen = Set<(Int, Int)>(), kept = List<SignpostPin>()
  for at, pin in @signposts {
    invariant every player: Int {
      every bar: Int {
        first = @signposts[..at].first_where(it => it.player == player and it.bar == bar)
        now = kept.first_where(it => it.player == player and it.bar == bar)
        seen.has((player, bar)) == (first is not none)
          and if first is some(it) and it.belongs_in(@score) { now == first } else { now is none }
      }
    }

    if not seen.has((pin.player, pin.bar)) and pin.belongs_in(@score) { kept.push(pin) }
    seen.add((pin.player, pin.bar))
  }

  @signposts = kept
}

// This is the show `before`, without one player, the choices of them as a source, or their place in
// any rule.
spec fn Show.lacks_just(self, gone: Int, before: Show) -> Bool {
  require 0 <= gone < before.score.players.size

  id = before.score.players[gone].id
  @title == before.title
    and @score.bars == before.score.bars
    and @score.players == without(before.score.players, gone)
    and @rules.size == before.rules.size
    and every at, rule in @rules { rule.lacks_just(:player(id), before.rules[at]) }
    and every pin in @pins { pin.belongs_in(@score) }
    and every pin in @signposts { pin.belongs_in(@score) }
    and every row in 0..@score.players.size {
      old_row = if row < gone { row } else { row + 1 }
      @keeps_choices(row, before, old_row) and @keeps_signposts(row, before, old_row)
    }
}

// The row has the choices by hand that `old_row` had, except for those whose source has gone.
spec fn Show.keeps_choices(self, row: Int, before: Show, old_row: Int) -> Bool {
  require 0 <= row < @score.players.size and 0 <= old_row < before.score.players.size

  every bar in 0..@score.bars.size {
    choice = before.choice_at(old_row, bar)
    if choice is some(:source(id, _)) and @score.row_of(id) is none {
      @choice_at(row, bar) is none
    } else {
      @choice_at(row, bar) == choice
    }
  }
}

// This says the same of its signposts by hand.
spec fn Show.keeps_signposts(self, row: Int, before: Show, old_row: Int) -> Bool {
  require 0 <= row < @score.players.size and 0 <= old_row < before.score.players.size

  every bar in 0..@score.bars.size {
    choice = before.signpost_at(old_row, bar)
    if choice is some(it) and @score.row_of(it.source) is none {
      @signpost_at(row, bar) is none
    } else {
      @signpost_at(row, bar) == choice
    }
  }
}
