import ./score { Score }

// The player in `row` rests from the bar `rest_from`, and comes in at `bar`. A cue has to stop at
// `cue_to`, which is where a general pause begins if the rest ends in one, and otherwise is `bar`.
pub data Entrance { row: Int, rest_from: Int, cue_to: Int, bar: Int }

pub fn Entrance.bars_rested(self) -> Int { @bar - @rest_from }

pub fn Entrance.pause_covers(self, bar: Int) -> Bool { @cue_to <= bar < @bar }

// The bar that a cue would end with. There's none if the whole rest is a general pause.
pub fn Entrance.last_heard(self) -> Int? {
  if @rest_from < @cue_to { @cue_to - 1 } else { none }
}

// The rest is all of the silence before a bar that's played.
pub spec fn Entrance.is_in(self, score: Score) -> Bool {
  0 <= @rest_from < @bar
    and score.is_sounding(@row, @bar)
    and (@rest_from == 0 or score.players[@row].levels[@rest_from - 1] != :rest)
    and every bar in @rest_from..@bar { not score.is_sounding(@row, bar) }
    and @knows_its_pause(score)
}

// The bars from `cue_to` are all of the general pause before the entrance, which may be no bars.
spec fn Entrance.knows_its_pause(self, score: Score) -> Bool {
  0 <= @rest_from <= @cue_to <= @bar < score.bars.size
    and every bar in @cue_to..@bar { score.is_general_pause(bar) }
    and (@cue_to == @rest_from or not score.is_general_pause(@cue_to - 1))
}

// The player rests in the bar before this one, and plays in this one.
pub spec fn comes_in_at(score: Score, row: Int, bar: Int) -> Bool {
  own = score.players[row].levels
  own[bar - 1] == :rest and own[bar] != :rest
}

// Returns every place where a player comes in after a rest, in order.
pub fn entrances(score: Score, row: Int) -> List<Entrance> {
  require 0 <= row < score.players.size

  claim every entrance in result { entrance.row == row and entrance.is_in(score) }
  claim every i in 1..result.size { result[i - 1].bar < result[i].rest_from }
  claim every bar in 1..score.bars.size {
    if comes_in_at(score, row, bar) {
      any entrance in result { entrance.bar == bar }
    }
  }

  var found = List<Entrance>(), rest_from = 0
  for bar in 0..score.bars.size {
    invariant rest_from == 0 or score.is_sounding(row, rest_from - 1)
    invariant rest_from <= bar

    if not score.is_sounding(row, bar) { continue }
    if rest_from < bar {
      found.push(Entrance { row, rest_from, cue_to: start_of_pause(score, rest_from, bar), bar })
    }

    rest_from = bar + 1
  }

  found
}

// Returns where the general pause that ends these bars begins, or `to` if they don't end in one.
fn start_of_pause(score: Score, from: Int, to: Int) -> Int {
  require 0 <= from <= to <= score.bars.size

  claim from <= result <= to
  claim every bar in result..to { score.is_general_pause(bar) }
  claim result == from or not score.is_general_pause(result - 1)

  var start = to
  while start > from and score.is_general_pause(start - 1) { start -= 1 }
  start
}

// The opening tempo isn't a change, and one on the bar of the entrance is.
pub fn Entrance.follows_tempo_change(self, score: Score) -> Bool {
  score.bars[max(@rest_from, 1)..@bar + 1].any(bar => bar.changes_tempo())
}

// How many bars the player counts after the last rehearsal mark or tempo change in the rest.
pub fn Entrance.last_count(self, score: Score) -> Int {
  landmark = score.bars[@rest_from..@bar].find_last_where(bar => bar.is_landmark())
  @bars_rested() - (landmark else 0)
}

pub fn Entrance.others_sounding(self, score: Score) -> Int {
  score.players.count(player => player.levels[@bar] != :rest) - 1
}
