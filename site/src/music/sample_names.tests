// Names for the sample's rows and rules, for tests.
import ./sample { sample }

pub const mara = 0
pub const tobias = 1
pub const flute = 2
pub const oboe = 3
pub const clarinet = 4
pub const horn = 5
pub const trumpet = 6
pub const trombone = 7
pub const drums = 8
pub const piano = 9
pub const violin = 10
pub const cello = 11

// These are positions in the list of rules.
pub const long_rests = 0
pub const new_tempo = 1
pub const short_reminders = 2

// A rule or a choice by hand names a player by id, and not by row.
pub fn id_of(row: Int) -> Int { sample.score.players[row].id }
