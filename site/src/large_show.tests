import test_tabs
import ./helpers { open_show, read_all }
import ./music/level { dynamics }
import ./music/part { part_for }
import ./music/rule { Signposting }
import ./music/sample { sample }
import ./music/sample_names { long_rests, mara, oboe }
import ./music/score { max_bars, max_players }
import ./music/show { Show }

// Everyone plays 16 bars in every 40, each starting at a different time.
fn largest_show() -> Show {
  var show = sample.next_number(max_bars)
  while show.score.players.size < max_players { show.score.add_player("Extra", :strings) }
  for bar in 0..max_bars {
    if bar % 16 == 0 { show.score.set_mark(bar, "{bar + 1}") }
    for row in 0..max_players {
      if (bar + row * 3) % 40 < 16 {
        show.score.set_level(row, bar, dynamics[row % dynamics.size])
      }
    }
  }

  show
}

test "the largest show can be edited" with test_tabs {
  set_time_limit(5m)
  tab = open_show(largest_show())
  expect read_all(tab, ".tally") == ["800 played + 1,000 counted + 200 cued = 2,000 bars"]
  tab.click("rest")
  tab.click("Horn part")
  tab.type("Title", "Act One")
  tab.click("Oboe part")
  expect read_all(tab, ".tally") == ["799 played + 1,001 counted + 200 cued = 2,000 bars"]
}

// Each of the oboe's 50 counts is of 20 bars, and so takes two signposts at least.
test "the largest show takes signposts at the lowest limit" with test_tabs {
  set_time_limit(5m)
  var show = largest_show()
  show.rules[long_rests].signposts = Signposting { length: 1, limit: 8 }
  tab = open_show(show)
  tally = part_for(show, oboe).tally()
  expect tally.cued >= 200 + 2 * 50 and read_all(tab, ".flagged").is_empty()
  expect read_all(tab, ".tally")
    == ["800 played + {tally.rested.with_commas()} counted + {tally.cued} cued = 2,000 bars"]
}

// Every other one of the oboe's 50 cues starts 3 bars after a mark. Mara sings throughout.
test "the largest show's cues start at their marks" with test_tabs {
  set_time_limit(5m)
  var show = largest_show()
  for bar in 0..max_bars { show.score.set_level(mara, bar, :ff) }
  tab = open_show(show)
  expect read_all(tab, ".tally") == ["800 played + 1,000 counted + 200 cued = 2,000 bars"]
  tab.click("Edit clauses of Long rests")
  tab.click("start at a mark or tempo up to 3 bars earlier")
  expect read_all(tab, ".tally") == ["800 played + 925 counted + 275 cued = 2,000 bars"]
}
