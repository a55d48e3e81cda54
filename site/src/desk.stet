// The show that's open. Every change to it goes through here, to be saved and to be undoable.
import storage
import ./music/part { all_parts }
import ./music/sample { sample }

live saved = storage.slot("show", sample, area: :unsent)

pub live show = @saved.value
pub live score = @show.score
pub live parts = all_parts(@show)
