// A part as it would lie on a music stand.
import ../music/layout { Measure }
import ../music/part { Part }
import ../music/score { Score }
import ../words/bars { bar_count, bar_numbers, bar_span }
import ./staff { Staff }

pub view Sheet(title: Str, score: Score, part: Part, current_bar: Int? = none, on.pick: Int) {
  live tally = part.tally()

  <article class="sheet light">
    <div class="running-head">
      <header>
        <h3>{score.players[part.row].label()}</h3>
        <p>{title}</p>
      </header>
    </div>
    <div class="systems">
      for i, measure in part.measures {
        is_current = current_bar is some(bar) and measure.from <= bar < measure.to
        <MeasureOnStaff
          score={score}
          measure={measure}
          is_new={i == 0 or part.measures[i - 1].content != measure.content}
          id={if is_current { "current-measure" } else { none }}
          on.pick={on.pick(measure.from)}
        />
      }
    </div>
    <footer class="tally">
      "{@tally.played.with_commas()} played + {@tally.rested.with_commas()} counted + "
      "{@tally.cued.with_commas()} cued = "
      <strong>{bar_count(@tally.played + @tally.rested + @tally.cued)}</strong>
    </footer>
  </article>
}

// A dynamic or a source's name is only written where it `is_new`. Tab skips the measures, since the
// chart's keys reach every bar.
view MeasureOnStaff(score: Score, measure: Measure, is_new: Bool, on.pick, ...div) {
  bar = score.bars[measure.from]
  next = score.bars.get(measure.to)

  // A browser can't break a real button between pages, and a tempo may be longer than a page.
  <div
    role="button"
    class="measure"
    class.long={measure.bar_count() > 1}
    tabindex="-1"
    aria-label="{bar_span(measure.from, measure.to)}: {describe(measure, score)}"
    on.click={on.pick()}
    on.keydown.enter={on.pick()}
    on.keydown.space.prevent={on.pick()}
    ...
  >
    <span class="landmarks">
      if bar.has_mark() { <span class="mark">{bar.mark}</span> }
      if bar.changes_tempo() { <span class="tempo">{bar.tempo}</span> }
    </span>
    <span class="above">
      if measure.content == :rest { <span class="count">"{measure.bar_count()}"</span> }
      if measure.is_labelled_pause { <span class="pause">"G.P."</span> }
      if measure.says_play { <span class="play">"Play"</span> }
      if is_new and measure.content is :cued(source) {
        <span class="source">{score.players[source].label()}</span>
      }
    </span>
    <span class="barred" class.double={next?.is_landmark() else false} class.final={next is none}>
      <Staff measure={measure}/>
    </span>
    <span class="below">
      if is_new and measure.content is :played(level) { <span class="dynamic">{level.name}</span> }
      <span class="numbers">{bar_numbers(measure.from, measure.to)}</span>
    </span>
  </div>
}

fn describe(measure: Measure, score: Score) -> Text {
  match measure.content {
    :played(level) if measure.says_play => "play {level.name}, after the cue"
    :played(level) => "play {level.name}"
    :rest if measure.is_labelled_pause => "rest {measure.bar_count()}, general pause"
    :rest => "rest {measure.bar_count()}"
    :cued(source) => "cue from {score.players[source].label()}"
  }
}
