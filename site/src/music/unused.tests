import ./sketch { sketch }

test "unused choices are listed in score order and then by bar, however they were made" {
  score = sketch([
    ("Oboe", :woodwinds, "..4.4 .4"),
    ("Horn", :brass, "55..5 .5"),
    ("Mara", :voices, "...3. .."),
  ])
  var show = Show { title: "", score, rules: [] }
  show.choose(0, 6, :source(2, 1))  // This rest is all pause.
  show.choose(0, 4, :source(2, 1))
  show.choose(0, 2, :source(2, 1))
  show.choose(0, 0, :no_cue)
  show.choose(1, 4, :no_cue)
  show.choose(2, 5, :source(2, 1))
  show.move_player(2, 0)
  expect unused_choices(show, all_parts(show)) == [
    Unused { row: 0, bar: 5, reason: :no_entrance },
    Unused { row: 1, bar: 0, reason: :no_entrance },
    Unused { row: 1, bar: 4, reason: :silent_source },
    Unused { row: 1, bar: 6, reason: :silent_source },
  ]
}
