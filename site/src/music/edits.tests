// Makes runs of edits on a show, and on a plain chart that has no ids or bar numbers to keep in
// step.
import json
import ./decision { Choice }
import ./level { Level }
import ./random_shows { long_show, random_show }
import ./show { Show, read_show }
import ./signposts { SignpostChoice }

// A choice is the name of a source and a length, or "none", or blank if it's left to the rules.
data Square { level: Level = :rest, source: Text = "", length: Int = 0 }

// Each row has a square, and may have a signpost, which is the name of a source and a length.
data Column {
  mark: Text = "",
  tempo: Text = "",
  squares: List<Square>,
  signposts: List<(Text, Int)?>,
}

data Chart { names: List<Text>, columns: List<Column> }

type Few = Int where 1 <= it <= 4

type Action =
  | set_level(Level)
  | set_mark
  | set_tempo
  | decline
  | cue_from_other(length: Few)
  | leave_to_rules
  | signpost_from_other(length: Few)
  | remove_signpost
  | add_bars(Few)
  | cut_bars(Few)
  | add_player
  | move_to_other
  | delete_player

// The rows and the bar wrap around to fit the score.
data Edit { action: Action, row: u8, other: u8, bar: u8 }

fn chart_of(show: Show) -> Chart {
  players = show.score.players
  var columns = List<Column>()
  for at, bar in show.score.bars {
    squares = players.map(player => Square { level: player.levels[at] })
    signposts = List<(Text, Int)?>.filled(players.size, none)
    columns.push(Column { mark: bar.mark, tempo: bar.tempo, squares, signposts })
  }

  ids = players.map(player => player.id)
  for pin in show.entrance_pins {
    edit square = columns[pin.bar].squares[ids.find(pin.player) else panic("its player has gone")]
    (square.source, square.length) = match pin.choice {
      :no_cue => ("none", 0)
      :source(id, length) => (players[ids.find(id) else panic("its source has gone")].name, length)
    }
  }

  for pin in show.signpost_pins {
    source = players[ids.find(pin.choice.source) else panic("its source has gone")]
    columns[pin.bar].signposts[ids.find(pin.player) else panic("its player has gone")] =
      (source.name, pin.choice.length)
  }

  Chart { names: players.map(player => player.name), columns }
}

fn edit_show(edit show: Show, action: Action, row: Int, other: Int, bar: Int, word: Str) {
  match action {
    :set_level(level) => show.score.set_level(row, bar, level)
    :set_mark => show.score.set_mark(bar, word)
    :set_tempo => show.score.set_tempo(bar, word)
    :decline => show.choose(row, bar, :no_cue)
    :cue_from_other(length) => show.choose(row, bar, :source(show.score.players[other].id, length))
    :leave_to_rules => show.choose(row, bar, none)
    :signpost_from_other(length) =>
      show.set_signpost(row, bar, SignpostChoice { source: show.score.players[other].id, length })
    :remove_signpost => show.set_signpost(row, bar, none)
    :add_bars(count) => show.insert_bars(bar, count)
    :cut_bars(count) => show.remove_bars(bar, min(bar + count, show.score.bars.size))
    :add_player => show.score.add_player(word, :brass)
    :move_to_other => show.move_player(row, other)
    :delete_player => show.remove_player(row)
  }
}

fn edit_chart(edit chart: Chart, action: Action, row: Int, other: Int, bar: Int, word: Str) {
  level = chart.columns[bar].squares[row].level
  match action {
    :set_level(new_level) => chart.columns[bar].squares[row].level = new_level
    :set_mark => chart.columns[bar].mark = word
    :set_tempo => chart.columns[bar].tempo = word
    :decline => chart.columns[bar].squares[row] = Square { level, source: "none" }
    :cue_from_other(length) => chart.columns[bar].squares[row] = Square {
      level,
      source: chart.names[other],
      length,
    }
    :leave_to_rules => chart.columns[bar].squares[row] = Square { level }
    :signpost_from_other(length) => chart.columns[bar].signposts[row] = (chart.names[other], length)
    :remove_signpost => chart.columns[bar].signposts[row] = none
    :add_bars(count) => for _ in 0..count {
      signposts = List<(Text, Int)?>.filled(chart.names.size, none)
      chart.columns.insert(bar, Column { squares: chart.names.map(_ => Square {}), signposts })
      if bar == 0 {
        (chart.columns[0].tempo, chart.columns[1].tempo) = (chart.columns[1].tempo, "")
      }
    }
    :cut_bars(count) => if bar > 0 or count < chart.columns.size {
      for at in reverse bar..min(bar + count, chart.columns.size) { chart.cut(at) }
    }
    :add_player => if chart.names.size < 60 {
      chart.names.push(word)
      for edit column in chart.columns { column.squares.push(Square {}) }
      for edit column in chart.columns { column.signposts.push(none) }
    }
    :move_to_other => {
      shift(edit chart.names, row, other)
      for edit column in chart.columns { shift(edit column.squares, row, other) }
      for edit column in chart.columns { shift(edit column.signposts, row, other) }
    }
    :delete_player => if chart.names.size > 1 { chart.delete(row) }
  }
}

fn shift<T>(edit items: List<T>, from: Int, to: Int) {
  for at in from..to { items.swap(at, at + 1) }
  for at in reverse to..from { items.swap(at, at + 1) }
}

fn Chart.cut(edit self, bar: Int) {
  gone = @columns.remove(bar)
  if bar < @columns.size and @columns[bar].tempo.trim() == "" and gone.tempo.trim() != "" {
    @columns[bar].tempo = gone.tempo
  }
}

fn Chart.delete(edit self, row: Int) {
  name = @names.remove(row)
  for edit column in @columns {
    _ = column.squares.remove(row)
    for edit square in column.squares {
      if square.source == name { square = Square { level: square.level } }
    }

    _ = column.signposts.remove(row)
    for edit signpost in column.signposts {
      if signpost is some((source, _)) and source == name { signpost = none }
    }
  }
}

test "edits keep everything with its own bar and player" (seed: u64, edits: List<Edit>) {
  var show = if each(false, true) { long_show(seed) } else { random_show(seed) }
  var chart = chart_of(show)
  for step, it in edits {
    (row, other) = (it.row % chart.names.size, it.other % chart.names.size)
    bar = it.bar % chart.columns.size
    edit_show(edit show, it.action, row, other, bar, "No. {step}")
    edit_chart(edit chart, it.action, row, other, bar, "No. {step}")
    expect chart_of(show) == chart
  }

  expect read_show(json.encode(show)) == show
}
