// Everything that a copyist works on, and that's saved.
import json { Json }
import ./decision { Choice }
import ./rule { Rule }
import ./score { Score, max_bars }

// A choice by hand, for the entrance that the player with this id makes at this bar.
pub data Pin { player: Int, bar: Int, choice: Choice }
pub Pin is Json

pub data Show { title: Text, score: Score, rules: List<Rule>, pins: List<Pin> = [] }
pub Show is Json

// Returns none unless the text is a saved show, in which no two players or rules share an id.
pub fn read_show(text: Str) -> Show? {
  show = try json.try_decode<Show>(text)
  if has_repeats(show.score.players.map(player => player.id)) { return none }
  if has_repeats(show.rules.map(rule => rule.id)) { return none }
  show
}

fn has_repeats(ids: [Int]) -> Bool { Set.of(ids).size < ids.size }

// A silent chart for the next number, with the same players and rules.
pub fn Show.next_number(self, bar_count: Int) -> Show {
  Show { title: "New number", score: @score.silenced(bar_count), rules: @rules }
}

pub fn Show.choice_at(self, row: Int, bar: Int) -> Choice? {
  require 0 <= row < @score.players.size

  claim match result {
    some(choice) => @pins.has(Pin { player: @score.players[row].id, bar, choice })
    none => every pin in @pins { pin.player != @score.players[row].id or pin.bar != bar }
  }

  id = @score.players[row].id
  @pins.first_where(pin => pin.player == id and pin.bar == bar)?.choice
}

// With none, the entrance is left to the rules again.
pub fn Show.choose(edit self, row: Int, bar: Int, choice: Choice?) {
  player = @score.players[row].id
  @pins.retain(pin => pin.player != player or pin.bar != bar)
  if choice is some(chosen) { @pins.push(Pin { player, bar, choice: chosen }) }
}

// Adds the rule at the end under an id of its own, and returns that.
pub fn Show.add_rule(edit self, rule: Rule) -> Int {
  var id = 1
  while @rules.any(other => other.id == id) { id += 1 }
  @rules.push(Rule { ..rule, id })
  id
}

// Choices by hand move along with their entrances.
pub fn Show.insert_bars(edit self, at: Int, count: Int) {
  require 0 <= at <= @score.bars.size and count >= 0

  claim if count > max_bars - old @score.bars.size {
    identical(self, old self)
  } else {
    @is_spliced_from(old self, at, at, count)
  }

  size_before = @score.bars.size
  @score.insert_bars(at, count)
  @shift_pins(at, @score.bars.size - size_before)
}

pub fn Show.remove_bars(edit self, from: Int, to: Int) {
  require 0 <= from <= to <= @score.bars.size

  claim if to - from == old @score.bars.size {
    identical(self, old self)
  } else {
    @is_spliced_from(old self, from, to, 0)
  }

  if to - from == @score.bars.size { return }
  @score.remove_bars(from, to)
  @pins.retain(pin => pin.bar < from or pin.bar >= to)
  @shift_pins(to, from - to)
}

// This is the show `before`, with `added` blank bars in place of those in from..to. Every other bar
// keeps its choices by hand, and the new ones have none.
spec fn Show.is_spliced_from(self, before: Show, from: Int, to: Int, added: Int) -> Bool {
  @title == before.title
    and @rules == before.rules
    and @score.is_spliced_from(before.score, from, to, added)
    and every row in 0..@score.players.size {
      every bar in 0..from { @choice_at(row, bar) == before.choice_at(row, bar) }
        and every bar in from..from + added { @choice_at(row, bar) is none }
        and every bar in to..before.score.bars.size {
          @choice_at(row, bar - to + from + added) == before.choice_at(row, bar)
        }
    }
}

fn Show.shift_pins(edit self, from: Int, distance: Int) {
  for edit pin in @pins {
    if pin.bar >= from { pin.bar += distance }
  }
}

// Every mention of the player goes too, since a new player may be given the same id.
pub fn Show.remove_player(edit self, row: Int) {
  if @score.players.size == 1 { return }
  id = @score.players[row].id
  @score.remove_player(row)
  @pins.retain(pin => pin.player != id and not (pin.choice is :source(source, _) and source == id))
  for edit rule in @rules { rule.forget(:player(id)) }
}
