import ./score { Score }

// The player in `row` rests from the bar `rest_from`, and comes in at `bar`.
pub data Entrance { row: Int, rest_from: Int, bar: Int }

pub fn Entrance.bars_rested(self) -> Int { @bar - @rest_from }

// The rest is all of the silence before a bar that's played.
pub spec fn Entrance.is_in(self, score: Score) -> Bool {
  0 <= @rest_from < @bar
    and score.is_sounding(@row, @bar)
    and (@rest_from == 0 or score.players[@row].levels[@rest_from - 1] != :rest)
    and every bar in @rest_from..@bar { not score.is_sounding(@row, bar) }
}

// The player rests in the bar before this one, and plays in this one.
pub spec fn comes_in_at(score: Score, row: Int, bar: Int) -> Bool {
  own = score.players[row].levels
  own[bar - 1] == :rest and own[bar] != :rest
}

// Returns every place where a player comes in after a rest, in order.
pub fn entrances(score: Score, row: Int) -> List<Entrance> {
  require 0 <= row < score.players.size

  claim every entrance in result { entrance.row == row and entrance.is_in(score) }
  claim every i in 1..result.size { result[i - 1].bar < result[i].rest_from }
  claim every bar in 1..score.bars.size {
    if comes_in_at(score, row, bar) {
      any entrance in result { entrance.bar == bar }
    }
  }

  var found = List<Entrance>(), rest_from = 0
  for bar in 0..score.bars.size {
    invariant rest_from == 0 or score.is_sounding(row, rest_from - 1)
    invariant rest_from <= bar

    if not score.is_sounding(row, bar) { continue }
    if rest_from < bar { found.push(Entrance { row, rest_from, bar }) }
    rest_from = bar + 1
  }

  found
}

// The opening tempo isn't a change, and one on the bar of the entrance is.
pub fn Entrance.follows_tempo_change(self, score: Score) -> Bool {
  score.bars[max(@rest_from, 1)..@bar + 1].any(bar => bar.changes_tempo())
}

// How many bars the player counts after the last rehearsal mark or tempo change in the rest.
pub fn Entrance.last_count(self, score: Score) -> Int {
  landmark = score.bars[@rest_from..@bar].find_last_where(bar => bar.is_landmark())
  @bars_rested() - (landmark else 0)
}

pub fn Entrance.others_sounding(self, score: Score) -> Int {
  score.players.count(player => player.levels[@bar] != :rest) - 1
}
