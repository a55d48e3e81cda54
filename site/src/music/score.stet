// The chart of who plays each bar, and how loudly. Bars and rows count from 0.
import json { Json }
import ./level { Level }

// These limits keep a slip of the finger, or a strange file, from hanging the page.
pub const max_bars = 2000
pub const max_players = 60

pub table Family | label: Str {
  voices         | "Singers"
  woodwinds      | "Woodwinds"
  brass          | "Brass"
  percussion     | "Percussion"
  rhythm         | "Keys & guitars"
  strings        | "Strings"
}

pub Family is Json

// An instrument or a singer. Rules name one by its id, which outlasts a new name or a new row.
pub data Player { key id: Int, name: Text, family: Family, levels: List<Level> }
pub Player is Json

pub fn Player.label(self) -> Text {
  if @name.is_blank() { "Unnamed" } else { @name.trim() }
}

// A blank mark or tempo means that the bar has none.
pub data Bar { mark: Text = "", tempo: Text = "" }
pub Bar is Json

pub fn Bar.has_mark(self) -> Bool { not @mark.is_blank() }
pub fn Bar.changes_tempo(self) -> Bool { not @tempo.is_blank() }
pub fn Bar.is_landmark(self) -> Bool { @has_mark() or @changes_tempo() }

pub type Score { pub readonly bars: List<Bar>, pub readonly players: List<Player> }
  claim 1 <= @bars.size <= max_bars
  claim 1 <= @players.size <= max_players
  claim every player in @players { player.levels.size == @bars.size }

  // Rules and choices by hand name a player by id, so no two share one.
  // allow(slow-guard): a claim above has already limited the number of players.
  claim every row in 0..@players.size {
    every above in 0..row { @players[above].id != @players[row].id }
  }

pub Score is Json

// A silent score for one player.
pub fn Score.new(bar_count: Int, name: Str, family: Family) -> Score {
  require 1 <= bar_count <= max_bars

  first = Player { id: 1, name, family, levels: List.filled(bar_count, Level.rest) }
  Score { bars: List.filled(bar_count, Bar {}), players: [first] }
}

// A silent score for the same players.
pub fn Score.silenced(self, bar_count: Int) -> Score {
  require 1 <= bar_count <= max_bars

  players = @players.map(player => Player { ..player, levels: List.filled(bar_count, Level.rest) })
  Score { bars: List.filled(bar_count, Bar {}), players }
}

pub fn Score.level(self, row: Int, bar: Int) -> Level { @players[row].levels[bar] }

pub fn Score.is_sounding(self, row: Int, bar: Int) -> Bool {
  0 <= row < @players.size and 0 <= bar < @bars.size and @level(row, bar) != :rest
}

pub fn Score.is_general_pause(self, bar: Int) -> Bool {
  require 0 <= bar < @bars.size

  claim result == every row in 0..@players.size { not @is_sounding(row, bar) }

  @players.all(player => player.levels[bar] is :rest)
}

// The bars that have a rehearsal mark or a tempo change.
pub fn Score.landmarks(self) -> List<Int> {
  List.filled_by(@bars.size, at => Int(at)).filter(at => @bars[at].is_landmark())
}

pub fn Score.row_of(self, id: Int) -> Int? {
  claim match result {
    some(row) => 0 <= row < @players.size and @players[row].id == id
    none => every player in @players { player.id != id }
  }

  @players.find_where(player => player.id == id)
}

pub fn Score.set_level(edit self, row: Int, bar: Int, level: Level) {
  @players[row].levels[bar] = level
}

pub fn Score.set_mark(edit self, bar: Int, mark: Str) { @bars[bar].mark = mark }
pub fn Score.set_tempo(edit self, bar: Int, tempo: Str) { @bars[bar].tempo = tempo }

// Adds silent bars before the bar `at`, unless the score would be too long. The opening tempo stays
// on the first bar.
pub fn Score.insert_bars(edit self, at: Int, count: Int) {
  require 0 <= at <= @bars.size and count >= 0

  claim if count > max_bars - old @bars.size {
    identical(self, old self)
  } else {
    @is_spliced_from(old self, at, at, count) and @keeps_tempos_of(old self, at, at, count)
  }

  if count > max_bars - @bars.size { return }
  @bars = spliced(@bars, at, at, List.filled(count, Bar {}))
  if at == 0 {
    opening = replace(edit @bars[count].tempo, "")
    @bars[0].tempo = opening
  }

  for edit player in @players {
    player.levels = spliced(player.levels, at, at, List.filled(count, Level.rest))
  }
}

// Cuts the bars from every line, unless that would leave none.
pub fn Score.remove_bars(edit self, from: Int, to: Int) {
  require 0 <= from <= to <= @bars.size

  claim if to - from == old @bars.size {
    identical(self, old self)
  } else {
    @is_spliced_from(old self, from, to, 0) and @keeps_tempos_of(old self, from, to, 0)
  }

  if to - from == @bars.size { return }
  if @tempo_that_outlives(from, to) is some(at) { @bars[to].tempo = @bars[at].tempo }
  @bars = spliced(@bars, from, to, [])
  for edit player in @players { player.levels = spliced(player.levels, from, to, []) }
}

// Returns the bar whose tempo a cut of from..to would move to the bar after it, if there is one.
pub fn Score.tempo_that_outlives(self, from: Int, to: Int) -> Int? {
  require 0 <= from <= to <= @bars.size

  if to == @bars.size or @bars[to].changes_tempo() { return none }
  from + try @bars[from..to].find_last_where(bar => bar.changes_tempo())
}

// This is the score `before`, with `added` blank bars in place of those in from..to. The only tempo
// that leaves its bar is the opening one, or the last one in a cut.
pub spec fn Score.is_spliced_from(self, before: Score, from: Int, to: Int, added: Int) -> Bool {
  0 <= from <= to <= before.bars.size
    and added >= 0
    and @bars.size == before.bars.size - (to - from) + added
    and @has_players_of(before)
    and every bar in 0..from {
      @repeats_bar(bar, before, bar) and @has_tempo_of(bar, before, bar)
    }
    and every bar in from..from + added {
      @is_blank_at(bar)
        and if bar == 0 { @has_tempo_of(0, before, 0) } else { @bars[bar].tempo == "" }
    }
    and every bar in to..before.bars.size { @repeats_bar(bar - to + from + added, before, bar) }
    and every bar in to + 1..before.bars.size {
      @has_tempo_of(bar - to + from + added, before, bar)
    }
    and (to == before.bars.size or @resumes_tempo_of(before, from, to, added))
}

// The first bar after a splice has the tempo that it should.
spec fn Score.resumes_tempo_of(self, before: Score, from: Int, to: Int, added: Int) -> Bool {
  require 0 <= from <= to < before.bars.size and 0 <= from + added < @bars.size

  if to == 0 and added > 0 { return @bars[from + added].tempo == "" }
  last = before.bars[from..to + 1].last_where(bar => bar.changes_tempo()) else before.bars[to]
  @bars[from + added].tempo == last.tempo
}

// Every bar that a splice has kept is played at the tempo that it was before.
pub spec fn Score.keeps_tempos_of(self, before: Score, from: Int, to: Int, added: Int) -> Bool {
  require 0 <= from <= to <= before.bars.size and added >= 0
  require @bars.size == before.bars.size - (to - from) + added

  every bar in 0..from {
    tempo_in_force(@bars, bar) == tempo_in_force(before.bars, bar)
  }
    and every bar in to..before.bars.size {
      tempo_in_force(@bars, bar - to + from + added) == tempo_in_force(before.bars, bar)
    }
}

// This is blank until the first bar that has a tempo.
spec fn tempo_in_force(bars: [Bar], at: Int) -> Str {
  require 0 <= at < bars.size

  latest = bars[..at + 1].find_last_where(bar => not bar.tempo.is_blank()) else return ""
  bars[latest].tempo
}

spec fn Score.has_tempo_of(self, bar: Int, other: Score, other_bar: Int) -> Bool {
  require 0 <= bar < @bars.size and 0 <= other_bar < other.bars.size

  @bars[bar].tempo == other.bars[other_bar].tempo
}

// The two have the same players in the same order, whatever they play.
spec fn Score.has_players_of(self, other: Score) -> Bool {
  @players.size == other.players.size and every row, player in @players {
    Player { id, name, family, .. } = other.players[row]
    player.id == id and player.name == name and player.family == family
  }
}

// The bar has the other one's mark, and each row has the level that it has there.
spec fn Score.repeats_bar(self, bar: Int, other: Score, other_bar: Int) -> Bool {
  require 0 <= bar < @bars.size and 0 <= other_bar < other.bars.size
  require @players.size == other.players.size

  @bars[bar].mark == other.bars[other_bar].mark
    and every row, player in @players { player.levels[bar] == other.players[row].levels[other_bar] }
}

spec fn Score.is_blank_at(self, bar: Int) -> Bool {
  require 0 <= bar < @bars.size

  @bars[bar].mark == "" and every player in @players { player.levels[bar] == :rest }
}

fn spliced<T: Copy>(items: [T], from: Int, to: Int, middle: [T]) -> List<T> {
  items[..from] + middle + items[to..]
}

// Adds a silent line at the bottom, unless the score is full.
pub fn Score.add_player(edit self, name: Str, family: Family) {
  spec size = old @players.size
  claim @bars == old @bars and @players.size == min(size + 1, max_players)
  claim @players[..size] == old @players
  claim every added in @players[size..] {
    added.name == name and added.family == family and every level in added.levels { level == :rest }
  }

  if @players.size == max_players { return }
  var id = 1
  while @row_of(id) is not none { id += 1 }
  @players.push(Player { id, name, family, levels: List.filled(@bars.size, Level.rest) })
}

// The last player can't be removed.
pub fn Score.remove_player(edit self, row: Int) {
  require 0 <= row < @players.size

  claim @bars == old @bars
  claim @players == if old @players.size == 1 { old @players } else { without(old @players, row) }

  if @players.size > 1 { _ = @players.remove(row) }
}

pub fn Score.move_player(edit self, from: Int, to: Int) {
  require 0 <= from < @players.size and 0 <= to < @players.size

  claim @is_reordered_from(old self, from, to)

  player = @players.remove(from)
  @players.insert(to, player)
}

// One player's whole line has moved from one row to another, and the others keep their order.
pub spec fn Score.is_reordered_from(self, before: Score, from: Int, to: Int) -> Bool {
  require 0 <= from < before.players.size and 0 <= to < before.players.size

  @bars == before.bars
    and @players.size == before.players.size
    and @players[to] == before.players[from]
    and without(@players, to) == without(before.players, from)
}

pub spec fn without(players: [Player], row: Int) -> [Player] {
  require 0 <= row < players.size

  players[..row] + players[row + 1..]
}

pub fn Score.set_name(edit self, row: Int, name: Str) { @players[row].name = name }
pub fn Score.set_family(edit self, row: Int, family: Family) { @players[row].family = family }
