import ./sketch { sketch }

fn shape(measures: [Measure]) -> List<(Int, Content)> {
  measures.map(measure => (measure.bar_count(), measure.content))
}

test "a rest breaks at a rehearsal mark and at a tempo change" {
  var score = sketch([("Oboe", :woodwinds, "3........4")])
  score.set_mark(3, "A")
  score.set_tempo(8, "rit.")
  expect shape(lay_out(score, 0, [], []))
    == [(1, :played(:mp)), (2, :rest), (5, :rest), (1, :rest), (1, :played(:mf))]
}

test "cued bars are taken out of the count" {
  score = sketch([("Oboe", :woodwinds, "......4."), ("Horn", :brass, "55555555")])
  cues = [Cue { source: 1, from: 4, to: 6 }]
  expect shape(lay_out(score, 0, cues, []))
    == [(4, :rest), (1, :cued(1)), (1, :cued(1)), (1, :played(:mf)), (1, :rest)]
}

test "a silent part is one rest" {
  expect shape(lay_out(sketch([("Tuba", :brass, ".....")]), 0, [], [])) == [(5, :rest)]
}
