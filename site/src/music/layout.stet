// Lays out one line of the score as its player sees it.
import ./cue { Cue }
import ./entrance { Entrance }
import ./level { Level }
import ./score { Score }

pub type Content = played(Level) | rest | cued(source: Int)

// What stands between two barlines. Only a rest can be more than one bar long. One that lies
// between a cue and its entrance is labelled as a general pause, and that entrance says "Play".
pub data Measure {
  key from: Int,
  to: Int,
  content: Content,
  is_labelled_pause: Bool = false,
  says_play: Bool = false,
}

pub fn Measure.bar_count(self) -> Int { @to - @from }

// Each entrance in `cued` says "Play", and the general pause before it is labelled.
pub fn lay_out(score: Score, row: Int, cues: [Cue], cued: [Entrance]) -> List<Measure> {
  require 0 <= row < score.players.size
  proved require every cue in cues { cue.is_audible(score) }

  claim adds_up(result, score)
  claim every measure in result { is_true_to(measure, score, row) }
  claim every measure in result { hides_no_landmark(measure, score) }
  claim splits_rests_only_at_landmarks(result, score)

  // No cue is left out.
  claim every measure in result {
    if measure.content == :rest {
      every bar in measure.from..measure.to {
        every cue in cues { not cue.covers(bar) }
      }
    }
  }

  // None is made up.
  claim every measure in result {
    if measure.content is :cued(source) {
      any cue in cues { cue.covers(measure.from) and cue.source == source }
    }
  }

  claim every measure in result {
    measure.is_labelled_pause == any entrance in cued { entrance.pause_covers(measure.from) }
  }

  claim every measure in result {
    measure.says_play == any entrance in cued { entrance.bar == measure.from }
  }

  cued_bars = Set.of(cued.map(entrance => entrance.bar))
  var measures = List<Measure>()
  for bar in 0..score.bars.size {
    content = content_at(score, row, cues, bar)

    // Keep this as `is`. In a page built by Stet 56, `== some(:rest)` is true of a played bar too.
    continues_rest = content is :rest and measures.last()?.content is some(:rest)
    if continues_rest and not score.bars[bar].is_landmark() {
      measures[measures.size - 1].to = bar + 1
    } else {
      is_labelled_pause = cued.any(entrance => entrance.pause_covers(bar))
      says_play = cued_bars.has(bar)
      measures.push(Measure { from: bar, to: bar + 1, content, is_labelled_pause, says_play })
    }
  }

  measures
}

fn content_at(score: Score, row: Int, cues: [Cue], bar: Int) -> Content {
  if score.is_sounding(row, bar) { return :played(score.level(row, bar)) }
  cue = cues.first_where(candidate => candidate.covers(bar)) else return :rest
  :cued(cue.source)
}

// The measures run from the first bar to the last with no gap or overlap, and their counts add up.
pub spec fn adds_up(measures: [Measure], score: Score) -> Bool {
  measures.sum(measure => measure.to - measure.from) == score.bars.size
    and measures.size > 0
    and measures[0].from == 0
    and measures[measures.size - 1].to == score.bars.size
    and every i in 1..measures.size { measures[i - 1].to == measures[i].from }
}

// Nobody is told to rest when they should play, or to listen for someone who is silent.
pub spec fn is_true_to(measure: Measure, score: Score, row: Int) -> Bool {
  own = score.players[row].levels
  0 <= measure.from < measure.to <= score.bars.size and match measure.content {
    :played(level) =>
      measure.to == measure.from + 1 and level != :rest and level == own[measure.from]
    :rest => every bar in measure.from..measure.to { own[bar] == :rest }
    :cued(source) => measure.to == measure.from + 1
      and own[measure.from] == :rest
      and 0 <= source < score.players.size
      and score.players[source].levels[measure.from] != :rest
  }
}

// A rehearsal mark or a tempo change can only be on a measure's first bar.
pub spec fn hides_no_landmark(measure: Measure, score: Score) -> Bool {
  every bar in measure.from + 1..measure.to {
    score.bars[bar].mark.is_blank() and score.bars[bar].tempo.is_blank()
  }
}

// Two rests only stand side by side at a rehearsal mark or a tempo change.
pub spec fn splits_rests_only_at_landmarks(measures: [Measure], score: Score) -> Bool {
  every i in 1..measures.size {
    if measures[i - 1].content == :rest and measures[i].content == :rest {
      bar = score.bars[measures[i].from]
      not bar.mark.is_blank() or not bar.tempo.is_blank()
    }
  }
}
