// The five lines of one measure, and what's on them. The chart has no pitches or rhythms, so
// slashes stand for a player's own notes, and a cue's small notes are only a picture of one.
import ../music/layout { Measure }

const beats = [17, 39, 61, 83]  // These are percentages of the measure's width.
const cue_heights = [28, 24, 20, 24, 16, 20, 24, 20]

pub view Staff(measure: Measure) {
  <svg class="staff" aria-hidden="true">
    <path class="lines" d="M0 .5H2000M0 8.5H2000M0 16.5H2000M0 24.5H2000M0 32.5H2000"/>
    match measure.content {
      :played(_) => <Slashes/>
      :cued(_) => <CueNotes bar={measure.from}/>
      :rest => if measure.bar_count() == 1 { <WholeRest/> } else { <LongRest/> }
    }
  </svg>
}

view Slashes() {
  for beat in beats {
    <svg class="slash" x="{beat}%"><path d="M-6.5 24h3.5l9.5-15h-3.5z"/></svg>
  }
}

view CueNotes(bar: Int) {
  for i, beat in beats key i {
    <svg class="cue-note" x="{beat}%" y={cue_heights[(bar * beats.size + i) % cue_heights.size]}>
      <ellipse cy="0.5" rx="3.8" ry="2.7" transform="rotate(-22)"/>
      <rect x="2.6" y="-15" width="1" height="15"/>
    </svg>
  }
}

view WholeRest() {
  <svg class="rest" x="50%"><rect x="-6" y="8.5" width="12" height="4.5"/></svg>
}

view LongRest() {
  <rect class="rest" x="14%" y="13" width="72%" height="7"/>
  <rect x="14%" y="8" width="1.2" height="17"/>
  <rect x="86%" y="8" width="1.2" height="17"/>
}
