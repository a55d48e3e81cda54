import ./sketch { sketch }

fn duo() -> Score {
  sketch([("Flute", :woodwinds, "12.4"), ("Cello", :strings, "..56")])
}

test "inserted bars are silent, and a mark stays with its music" {
  var score = duo()
  score.set_mark(2, "A")
  score.insert_bars(1, 2)
  expect score.players[0].levels == [:pp, :rest, :rest, :p, :rest, :mf]
  expect score.players[1].levels == [:rest, :rest, :rest, :rest, :f, :ff]
  expect score.bars.map(bar => bar.mark) == ["", "", "", "", "A", ""]
}

test "a cut takes the same bars from every line" {
  var score = duo()
  score.set_tempo(3, "Vivo")
  score.remove_bars(1, 3)
  expect score.players.map(player => player.levels) == [[:pp, :mf], [:rest, :ff]]
  expect score.bars.map(bar => bar.tempo) == ["", "Vivo"]
}

test "a tempo that's only spaces neither outlives a cut nor stops one that does" {
  var score = duo()
  for bar, tempo in ["Lento", "Vivo", " ", " "] { score.set_tempo(bar, tempo) }
  score.remove_bars(0, 3)
  expect score.bars.map(bar => bar.tempo) == ["Vivo"]
}

test "the opening tempo stays on the first bar, and a mark there moves with its music" {
  var score = duo()
  score.set_tempo(0, "Lento")
  score.set_mark(0, "A")
  score.insert_bars(0, 0)
  score.insert_bars(0, 2)
  expect score.bars[..3] == [Bar { tempo: "Lento" }, Bar {}, Bar { mark: "A" }]
}

test "a score keeps a bar and a player, and stays within its limits" {
  var score = duo()
  score.remove_bars(0, 4)
  score.insert_bars(0, max_bars - 3)
  expect score == duo()
  score.remove_player(0)
  score.remove_player(0)
  expect score.players.map(player => player.name) == ["Cello"]
  for _ in 0..max_players { score.add_player("Viola", :strings) }
  expect Set.of(score.players.map(player => player.id)).size == max_players
}

test "a saved score whose lines differ in length isn't read" {
  saved = json.encode(duo())
  expect json.try_decode<Score>(saved) == duo()
  expect json.try_decode<Score>(saved.replace(`"pp",`, "")) is none
}

expect not Bar { mark: "  " }.is_landmark()
