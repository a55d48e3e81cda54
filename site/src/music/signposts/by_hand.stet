// Puts a copyist's own signposts into a rest.
part of signposts

// The earliest goes in first, and may leave no room for the next.
fn usable_by_hand(score: Score, whole: Count, chosen: Map<Int, SignpostChoice>) -> List<Signpost> {
  proved require 0 <= whole.from <= whole.to <= score.bars.size

  claim are_sound(result, score, whole)
  claim every it in result {
    it.placer is :by_hand and is_as_chosen(it.cue, chosen.get(it.cue.from), score)
  }

  claim every bar in whole.from..whole.to { is_honored(chosen.get(bar), bar, result, score, whole) }

  if chosen.size == 0 { return [] }
  var signposts = List<Signpost>(), left = whole
  for bar in whole.from..whole.to {
    invariant left.to == whole.to and left.from == (signposts.last()?.cue.to else whole.from)
    invariant every it in signposts { it.cue.from < bar and it.cue.to <= left.from }
    invariant are_sound(signposts, score, whole)
    invariant every it in signposts {
      it.placer is :by_hand and is_as_chosen(it.cue, chosen.get(it.cue.from), score)
    }

    invariant every passed in whole.from..bar {
      is_honored(chosen.get(passed), passed, signposts, score, whole)
    }

    choice = chosen.get(bar) else continue
    cue = choice.cue_at(bar, score) else continue
    if left.fits_with_margins(bar, choice.length) {
      signposts.push(Signpost { cue, placer: :by_hand })
      left.from = cue.to
    }
  }

  signposts
}

// Returns none unless the source sounds throughout.
fn SignpostChoice.cue_at(self, bar: Int, score: Score) -> Cue? {
  claim (result is not none) == @is_heard(bar, score)

  cue = Cue { source: try score.row_of(@source), from: bar, to: bar + @length }
  if cue.first_silent_bar(score) is none { cue } else { none }
}

// Only an earlier signpost by hand can be in the way, since all the others go in afterward.
pub fn Signage.blocks_signpost_at(self, bar: Int) -> Bool {
  @signposts.any(it => it.placer is :by_hand and it.cue.from < bar and bar - margin < it.cue.to)
}

// The rest of this file is specs. They say 4, and not `margin`, so that they check that too.

// The signposts by hand are as they were chosen. One is only left out if it has no room after the
// earlier ones, or its source is silent.
pub spec fn Signage.honors(self, show: Show, entrance: Entrance, outcome: Outcome) -> Bool {
  opaque  // The proofs about whole parts are much slower if they look inside this.

  (score, row, whole) = (show.score, entrance.row, whole_count(entrance, outcome))
  every it in @signposts {
    if it.placer is :by_hand {
      is_as_chosen(it.cue, show.signpost_at(row, it.cue.from), score)
    }
  }
    and every bar in whole.from..whole.to {
      is_honored(show.signpost_at(row, bar), bar, @signposts, score, whole)
    }
}

pub spec fn is_as_chosen(cue: Cue, choice: SignpostChoice?, score: Score) -> Bool {
  choice is some(it)
    and score.row_of(it.source) == some(cue.source)
    and cue.to == cue.from + it.length
}

pub spec fn is_honored(
  choice: SignpostChoice?,
  bar: Int,
  signposts: [Signpost],
  score: Score,
  whole: Count,
) -> Bool {
  if choice is some(asked)
      and asked.is_heard(bar, score)
      and whole.from + 4 <= bar <= whole.to - 4 - asked.length {
    any it in signposts { it.placer is :by_hand and it.cue.from <= bar < it.cue.to + 4 }
  }
}

pub spec fn SignpostChoice.is_heard(self, from: Int, score: Score) -> Bool {
  score.row_of(@source) is some(row)
    and every bar in from..from + @length { score.is_sounding(row, bar) }
}
