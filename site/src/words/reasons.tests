import ../music/part { all_parts }
import ../music/random_shows { random_show, unticked }

// The explanation runs the rules again by itself, so it could drift away from the part.
test "an explanation agrees with what the rules put in the part" (seed: u64) {
  show = random_show(seed)
  without_run_ups = all_parts(Show { ..unticked(show), entrance_pins: [] })
  for part in all_parts(Show { ..show, entrance_pins: [] }) {
    for i, decision in part.decisions {
      Entrance { rest_from, cue_to, bar, .. } = decision.entrance
      Reasons { steps, offers, run_up } =
        reasons_at(show, part.row, bar) else panic("it's an entrance")
      for row, player in show.score.players {
        is_heard = rest_from < cue_to and player.levels[cue_to - 1] is not :rest
        expect offers.count(it => it.candidate.row == row) == if is_heard { 1 } else { 0 }
      }

      giver = steps.find_where(step => step.ends_with("and finds a source."))
      asker = steps.find_where(step => step.ends_with("but finds no source."))
      match decision.outcome {
        :by_rule(at, cue) => {
          chosen = without_run_ups[part.row].decisions[i].outcome.cue() else panic("it has one too")
          says_it_did = run_up is some(words)
            and words.starts_with(
              "It reaches back {bar_count(chosen.from - cue.from)} to bar {cue.from + 1},"
            )
          expect says_it_did == (cue != chosen)
          expect says_it_did or (run_up?.starts_with("It can't") else true)
          expect giver == at and steps.size == at + 1
          expect offers[0] == Offer {
            candidate: Candidate { row: cue.source, note: "The rule's first choice" },
            length: cue.to - chosen.from,
          }
        }
        :no_source(at) => {
          expect giver is none and asker == at and steps.size == show.rules.size
        }
        else => {
          expect giver is none and asker is none and steps.size == show.rules.size
        }
      }
    }
  }
}
