// Everything that a copyist works on, and that's saved.
import json { Json }
import ./decision { Choice }
import ./pins {
  Pin, are_spliced_from, differ_just_at, drop_stray_pins, lack_just_strays, pinned_at, set_pin,
  splice_pins,
}
import ./rule { Rule }
import ./score { Score, max_bars, without }
import ./signposts { SignpostChoice }

// The two kinds of choice by hand are kept apart, since either may have to wait at a bar where the
// other is in use. One is pinned to its entrance's bar, and the other to its signpost's first.
pub data Show {
  title: Text,
  score: Score,
  rules: List<Rule>,
  entrance_pins: List<Pin<Choice>> = [],
  signpost_pins: List<Pin<SignpostChoice>> = [],
}

// Saved shows have these names for the two lists.
pub Show is Json { entrance_pins as "pins", signpost_pins as "signposts" }

// Returns none unless the text is a saved show, in which no two players or rules share an id.
// A file that was edited by hand may name a player or a bar that it hasn't got. That mention is
// dropped, or the next player to be added could inherit it.
pub fn read_show(text: Str) -> Show? {
  var show = try json.try_decode<Show>(text)
  if has_repeats(show.rules.map(rule => rule.id)) { return none }
  drop_stray_pins(edit show.entrance_pins, show.score)
  drop_stray_pins(edit show.signpost_pins, show.score)
  for edit rule in show.rules {
    for group in rule.groups() {
      if group is :player(id) and show.score.row_of(id) is none { rule.forget(group) }
    }
  }

  show
}

fn has_repeats(ids: [Int]) -> Bool { Set.of(ids).size < ids.size }

// A silent chart for the next number, with the same players and rules.
pub fn Show.next_number(self, bar_count: Int) -> Show {
  Show { title: "New number", score: @score.silenced(bar_count), rules: @rules }
}

// The claims about edits speak of `pinned_at`, and those about parts speak of these two. So each
// has a claim that joins them up.
pub fn Show.choice_at(self, row: Int, bar: Int) -> Choice? {
  require 0 <= row < @score.players.size

  claim result == pinned_at(@entrance_pins, @score.players[row].id, bar)

  pinned_at(@entrance_pins, @score.players[row].id, bar)
}

pub fn Show.signpost_at(self, row: Int, bar: Int) -> SignpostChoice? {
  require 0 <= row < @score.players.size

  claim result == pinned_at(@signpost_pins, @score.players[row].id, bar)

  pinned_at(@signpost_pins, @score.players[row].id, bar)
}

// All of one player's signposts by hand, under their first bars.
pub fn Show.signpost_choices(self, row: Int) -> Map<Int, SignpostChoice> {
  require 0 <= row < @score.players.size

  claim every bar: Int { result.get(bar) == @signpost_at(row, bar) }

  id = @score.players[row].id
  var found = Map<Int, SignpostChoice>()
  for pin in @signpost_pins {
    if pin.player == id and not found.has(pin.bar) { found[pin.bar] = pin.choice }
  }

  found
}

// With none, the entrance is left to the rules again.
pub fn Show.choose(edit self, row: Int, bar: Int, choice: Choice?) {
  require 0 <= row < @score.players.size

  claim identical(self, Show { ..old self, entrance_pins: @entrance_pins })
  claim differ_just_at(@entrance_pins, old @entrance_pins, @score.players[row].id, bar, choice)

  set_pin(edit @entrance_pins, @score.players[row].id, bar, choice)
}

// Places or changes the signpost by hand that starts at this bar, or with none removes it.
pub fn Show.set_signpost(edit self, row: Int, bar: Int, choice: SignpostChoice?) {
  require 0 <= row < @score.players.size

  claim identical(self, Show { ..old self, signpost_pins: @signpost_pins })
  claim differ_just_at(@signpost_pins, old @signpost_pins, @score.players[row].id, bar, choice)

  set_pin(edit @signpost_pins, @score.players[row].id, bar, choice)
}

// Adds the rule at the end under an id of its own, and returns that.
pub fn Show.add_rule(edit self, rule: Rule) -> Int {
  var id = 1
  while @rules.any(other => other.id == id) { id += 1 }
  @rules.push(Rule { ..rule, id })
  id
}

// Choices by hand move along with their entrances, and signposts with their first bars.
pub fn Show.insert_bars(edit self, at: Int, count: Int) {
  require 0 <= at <= @score.bars.size and count >= 0

  claim if count > max_bars - old @score.bars.size {
    identical(self, old self)
  } else {
    @is_spliced_from(old self, at, at, count)
  }

  if count > max_bars - @score.bars.size { return }
  @score.insert_bars(at, count)
  splice_pins(edit @entrance_pins, at, at, count)
  splice_pins(edit @signpost_pins, at, at, count)
}

pub fn Show.remove_bars(edit self, from: Int, to: Int) {
  require 0 <= from <= to <= @score.bars.size

  claim if to - from == old @score.bars.size {
    identical(self, old self)
  } else {
    @is_spliced_from(old self, from, to, 0)
  }

  if to - from == @score.bars.size { return }
  @score.remove_bars(from, to)
  splice_pins(edit @entrance_pins, from, to, 0)
  splice_pins(edit @signpost_pins, from, to, 0)
}

// This is the show `before`, with `added` blank bars in place of those in from..to. Every other bar
// keeps its choices by hand, and the new ones have none.
spec fn Show.is_spliced_from(self, before: Show, from: Int, to: Int, added: Int) -> Bool {
  @title == before.title
    and @rules == before.rules
    and @score.is_spliced_from(before.score, from, to, added)
    and @score.keeps_tempos_of(before.score, from, to, added)
    and are_spliced_from(@entrance_pins, before.entrance_pins, from, to, added)
    and are_spliced_from(@signpost_pins, before.signpost_pins, from, to, added)
}

// Each player's choices by hand go with them, to whichever row they're now in.
pub fn Show.move_player(edit self, from: Int, to: Int) {
  require 0 <= from < @score.players.size and 0 <= to < @score.players.size

  claim @title == old @title and @rules == old @rules
  claim @score.is_reordered_from(old @score, from, to)
  claim every old_row, player in old @score.players {
    @score.row_of(player.id) is some(row) and every bar in 0..@score.bars.size {
      @choice_at(row, bar) == (old self).choice_at(old_row, bar)
        and @signpost_at(row, bar) == (old self).signpost_at(old_row, bar)
    }
  }

  @score.move_player(from, to)
}

// Every mention of the player goes too, since a new player may be given the same id.
pub fn Show.remove_player(edit self, row: Int) {
  require 0 <= row < @score.players.size

  claim if old @score.players.size == 1 {
    identical(self, old self)
  } else {
    @lacks_just(row, old self)
  }

  if @score.players.size == 1 { return }
  id = @score.players[row].id
  @score.remove_player(row)
  drop_stray_pins(edit @entrance_pins, @score)
  drop_stray_pins(edit @signpost_pins, @score)
  for edit rule in @rules { rule.forget(:player(id)) }
}

// This is the show `before`, without one player, the choices of them as a source, or their place in
// any rule.
spec fn Show.lacks_just(self, gone: Int, before: Show) -> Bool {
  require 0 <= gone < before.score.players.size

  id = before.score.players[gone].id
  @title == before.title
    and @score.bars == before.score.bars
    and @score.players == without(before.score.players, gone)
    and @rules.size == before.rules.size
    and every at, rule in @rules { rule.lacks_just(:player(id), before.rules[at]) }
    and lack_just_strays(@entrance_pins, before.entrance_pins, @score, choice => match choice {
      :source(source, _) => some(source)
      :no_cue => none
    })
    and lack_just_strays(@signpost_pins, before.signpost_pins, @score, choice => choice.source)
}
