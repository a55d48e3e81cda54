// Makes up small shows for tests, with every kind of clause, landmark and choice by hand.
import random
import ./decision { Choice }
import ./level { Level, dynamics }
import ./pins { Pin }
import ./rule { Condition, Group, Preference, Requirement, Rule, Signposting }
import ./score { Family, Score }
import ./show { Show }
import ./signposts { SignpostChoice }

// With only a few, players often share a section.
const families: List<Family> = [:voices, :brass, :strings, :percussion]

type Dice { numbers: random.Rng }

fn Dice.between(edit self, low: Int, high: Int) -> Int { low + @numbers.below(high - low + 1) }
fn Dice.one_in(edit self, count: Int) -> Bool { @numbers.below(count) == 0 }
fn Dice.pick<T: Copy>(edit self, items: [T]) -> T { items[@numbers.below(items.size)] }

pub fn random_show(seed: u64) -> Show {
  var dice = Dice { numbers: random.new(seed) }
  score = dice.score()
  rule_count = dice.between(1, 6)
  rules = List.filled_by(rule_count, at => dice.rule(rule_count - at, score))
  var show = Show { title: "Show {seed}", score, rules, entrance_pins: dice.pins(score) }
  for edit rule in show.rules { rule.starts_at_landmark = dice.one_in(2) }
  show
}

// The same show, with no rule that starts its cues at a mark or tempo.
pub fn unticked(show: Show) -> Show {
  Show { ..show, rules: show.rules.map(rule => Rule { ..rule, starts_at_landmark: false }) }
}

// A show with rests that are long enough for signposts, which most of its rules add.
pub fn long_show(seed: u64) -> Show {
  var show = random_show(seed), dice = Dice { numbers: random.new(seed +% 1) }
  for _ in 0..dice.between(1, 3) { dice.add_long_rest(edit show) }
  for edit rule in show.rules {
    if dice.one_in(4) { continue }
    length = dice.between(1, if dice.one_in(4) { 8 } else { 3 })
    rule.signposts = Signposting { length, limit: dice.between(8, 14) }
  }

  for row in 0..show.score.players.size {
    if dice.one_in(2) { dice.place_signposts(edit show, row) }
  }

  show
}

// Many of these have no room, or name a source who is silent. The latest is placed first.
fn Dice.place_signposts(edit self, edit show: Show, row: Int) {
  for bar in reverse 0..show.score.bars.size {
    if not @one_in(5) { continue }
    length = @between(1, if @one_in(4) { 8 } else { 2 })
    show.set_signpost(row, bar, SignpostChoice { source: @pick(show.score.players).id, length })
  }
}

// Adds bars in which about half of the players are silent.
fn Dice.add_long_rest(edit self, edit show: Show) {
  (from, count) = (@between(0, show.score.bars.size), @between(6, 36))
  show.insert_bars(from, count)
  for row in 0..show.score.players.size {
    if @one_in(2) { continue }
    for bar in from..from + count {
      if not @one_in(6) { show.score.set_level(row, bar, @pick(dynamics)) }
    }
  }

  for bar in from..from + count {
    if @one_in(12) { show.score.set_mark(bar, @pick(["A", " "])) }
    if @one_in(12) { show.score.set_tempo(bar, @pick(["Vivo", " "])) }
  }
}

// Each player is put in at any row, so that an id can't stand in for a row.
fn Dice.score(edit self) -> Score {
  var score = Score(@between(1, 32), "Ann", @pick(families))
  for name in ["Bo", "Cy", "Di", "Ed", "Flo"][..@between(1, 5)] {
    score.add_player(name, @pick(families))
    last = score.players.size - 1
    score.move_player(last, @between(0, last))
  }

  for row in 0..score.players.size {
    var is_resting = @one_in(2)
    for bar in 0..score.bars.size {
      if @one_in(if is_resting { 4 } else { 5 }) { is_resting = not is_resting }
      if not is_resting { score.set_level(row, bar, @pick(dynamics)) }
    }
  }

  // Chance alone seldom silences everyone at once.
  if @one_in(2) {
    score.insert_bars(@between(0, score.bars.size), @between(1, 4))
  }

  for bar in 0..score.bars.size {
    if @one_in(6) { score.set_mark(bar, @pick(["A", "B", " "])) }
    if @one_in(6) { score.set_tempo(bar, @pick(["Vivo", "rit.", " "])) }
  }

  score
}

fn Dice.rule(edit self, id: Int, score: Score) -> Rule {
  var rule = Rule { id, name: "Rule {id}", length: @between(1, 5), shortest: @between(1, 3) }
  rule.is_on = not @one_in(6)
  if @one_in(2) { rule.parts = @groups(score) }
  for _ in 0..@between(0, 2) { rule.conditions.push(@condition()) }
  for _ in 0..@between(0, 2) { rule.requirements.push(@requirement(score)) }
  for _ in 0..@between(0, 3) { rule.preferences.push(@preference(score)) }
  rule
}

fn Dice.groups(edit self, score: Score) -> List<Group> {
  var groups = List<Group>()
  for _ in 0..@between(0, 3) {
    groups.push(match @between(1, 3) {
      1 => :pit
      2 => :family(@pick(families))
      else => :player(@pick(score.players).id)
    })
  }

  groups
}

fn Dice.condition(edit self) -> Condition {
  match @between(1, 6) {
    1 => :rest_of(@between(1, 6))
    2 => :last_count_of(@between(1, 4))
    3 => :tempo_change
    4 => :first_entrance
    5 => :exposed(@between(0, 3))
    else => :enters_at(@pick(Level.all))
  }
}

fn Dice.requirement(edit self, score: Score) -> Requirement {
  match @between(1, 4) {
    1 => :at_least(@pick(Level.all))
    2 => :not_covered
    3 => :one_of(@groups(score))
    else => :none_of(@groups(score))
  }
}

fn Dice.preference(edit self, score: Score) -> Preference {
  match @between(1, 6) {
    1 => :among(@groups(score))
    2 => :loudest
    3 => :own_family
    4 => :fresh_entry
    5 => :nearest
    else => :longest
  }
}

// Many of these are at no entrance, or name a source who is silent.
fn Dice.pins(edit self, score: Score) -> List<Pin<Choice>> {
  var pins = List<Pin<Choice>>()
  for player in score.players {
    for bar in 0..score.bars.size {
      if @one_in(4) {
        pins.push(Pin { player: player.id, bar, choice: @choice(score) })
      }
    }
  }

  pins
}

fn Dice.choice(edit self, score: Score) -> Choice {
  if @one_in(4) { :no_cue } else { :source(@pick(score.players).id, @between(1, 5)) }
}
