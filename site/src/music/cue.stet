import ./score { Score }

// Small notes that show what the player in the row `source` does in these bars.
pub data Cue { source: Int, from: Int, to: Int }

pub fn Cue.covers(self, bar: Int) -> Bool { @from <= bar < @to }

pub spec fn Cue.is_audible(self, score: Score) -> Bool {
  every bar in @from..@to { score.is_sounding(@source, bar) }
}
