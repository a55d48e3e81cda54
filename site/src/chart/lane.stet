// The rows of the chart. Everything in one is placed by its first bar and its number of bars.
import icons { Icon }
import ../desk
import ../music/level { runs }
import ../music/part { Part }
import ../music/score { Score }
import ../music/signposts { Flag }
import ../words/signpost_reasons { flag_words }

// The rehearsal marks, the tempos and the bar numbers.
pub view Ruler(score: Score) {
  live landmarks = score.landmarks()

  bars = score.bars

  <div class="lane">
    for i, at in @landmarks key at {
      <Span
        class="landmark"
        from={at}
        to={@landmarks.get(i + 1) else bars.size}
        data-tip={if bars[at].changes_tempo() { bars[at].tempo } else { none }}
      >
        if bars[at].has_mark() { <span class="mark">{bars[at].mark}</span> }
        if bars[at].changes_tempo() { <span class="tempo">{bars[at].tempo}</span> }
      </Span>
    }
  </div>
  <div class="lane">
    for group in 0..bars.size.ceil_div(4) {
      <Span class="bar-number" from={group * 4} to={min(group * 4 + 4, bars.size)}>
        "{group * 4 + 1}"
      </Span>
    }
  </div>
}

// What one player plays, with their cues, any entrance that's missing one, and any flagged count.
pub view Lane(score: Score, part: Part) {
  player = score.players[part.row]

  <div class="lane ruled family-{player.family.name}">
    for run in runs(player.levels) key run.from {
      <Span
        class="run dynamic level level-{run.level.name}"
        class.single={run.to == run.from + 1}
        from={run.from}
        to={run.to}
      >
        {run.level.name}
      </Span>
    }
    for decision in part.decisions key decision.entrance.bar {
      bar = decision.entrance.bar
      for flag in decision.signage.flags key flag.count.from { <FlaggedCount flag={flag}/> }
      for cue in decision.cues() key cue.from {
        source = score.players[cue.source].label()
        <Span class="cue" from={cue.from} to={cue.to} data-tip={source}>{source}</Span>
      }
      if decision.outcome is :no_source(_) {
        <Span class="missing" from={bar - 1} to={bar}>"!"</Span>
      }
    }
  </div>
}

// This reads the show itself, so that a whole lane needn't be drawn again when a title is typed.
view FlaggedCount(flag: Flag) {
  count = flag.count

  <Span class="flag" from={count.from} to={count.to} data-tip={flag_words(flag, desk.show)}>
    <Icon name={icons.flag}/>"{count.bar_count().with_commas()} to count"
  </Span>
}

pub view Span(from: Int, to: Int, children: view(), ...span) {
  <span class="span" style.--from="{from}" style.--count="{to - from}" ...>children()</span>
}
