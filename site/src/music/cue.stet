import ./entrance { Entrance }
import ./score { Score }

// Small notes that show what the player in the row `source` does in these bars.
pub data Cue { source: Int, from: Int, to: Int }

pub fn Cue.bar_count(self) -> Int { @to - @from }
pub fn Cue.covers(self, bar: Int) -> Bool { @from <= bar < @to }

// Returns none if the source sounds throughout.
pub fn Cue.first_silent_bar(self, score: Score) -> Int? {
  claim (result is none) == @is_audible(score)

  for bar in @from..@to {
    if not score.is_sounding(@source, bar) { return bar }
  }

  none
}

pub spec fn Cue.is_audible(self, score: Score) -> Bool {
  every bar in @from..@to { score.is_sounding(@source, bar) }
}

// The cue is someone else's music, lies within the rest, and runs right up to the entrance or
// to the general pause before it.
pub spec fn Cue.leads_into(self, entrance: Entrance, score: Score) -> Bool {
  @is_audible(score)
    and @source != entrance.row
    and entrance.rest_from <= @from < @to
    and @to == entrance.cue_to
}
