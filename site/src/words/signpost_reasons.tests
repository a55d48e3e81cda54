import ../music/part { all_parts }
import ../music/random_shows { long_show }

// The list of sources runs the rule again by itself, so it could drift away from the part.
test "a signpost's sources are all who sound throughout, with the rule's own first" (seed: u64) {
  show = long_show(seed)
  for part in all_parts(show) {
    for decision in part.decisions {
      for signpost in decision.signage.signposts {
        cue = signpost.cue
        sources = signpost_sources(show, decision.entrance, signpost)
        for row, player in show.score.players {
          is_heard = not player.levels[cue.from..cue.to].has(:rest)
          expect sources.count(it => it.row == row) == if is_heard { 1 } else { 0 }
        }

        if signpost.placer is :by_rule(_, _) {
          expect (sources[0].row, sources[0].note) == (cue.source, "The rule's first choice")
        }
      }
    }
  }
}
