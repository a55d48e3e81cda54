// The cue sheet, which a copyist works down while writing the cues into the real parts.
import csv
import fields
import ../music/entrance { Entrance }
import ../music/part { Decision, Part }
import ../music/show { Show }
import ../music/signposts { Signpost }
import ./bars { bar_span }

// `bar` is the entrance's number, which counts from 1. `leads_to` is the same, except that a
// signpost's line has the number of its own first bar there.
pub data CueLine {
  row: Int,
  part: Text,
  bar: Int,
  leads_to: Int,
  rest: Int,
  source: Text,
  span: Text,
  reason: Text,
}

pub CueLine is fields.Fields

pub const no_source = "No source"
const by_hand = "Your choice"

// Lists each signpost, and each entrance that has a cue, needs one, or was denied one by hand.
pub fn cue_lines(show: Show, parts: [Part]) -> List<CueLine> {
  var lines = List<CueLine>()
  for part in parts {
    for decision in part.decisions {
      for signpost in decision.signage.signposts {
        lines.push(signpost_line(show, decision.entrance, signpost))
      }

      if line_for(show, decision) is some(line) { lines.push(line) }
    }
  }

  lines
}

fn signpost_line(show: Show, entrance: Entrance, signpost: Signpost) -> CueLine {
  cue = signpost.cue
  placer: Text = match signpost.placer {
    :by_rule(at, _) => show.rules[at].label()
    :by_hand => by_hand
  }

  CueLine {
    row: entrance.row,
    part: show.score.players[entrance.row].label(),
    bar: entrance.bar + 1,
    leads_to: cue.from + 1,
    rest: entrance.bars_rested(),
    source: show.score.players[cue.source].label(),
    span: bar_span(cue.from, cue.to),
    reason: "{placer} (signpost)",
  }
}

fn line_for(show: Show, decision: Decision) -> CueLine? {
  entrance = decision.entrance
  reason: Text = match decision.outcome {
    :not_needed => return none
    :by_rule(at, _) | :no_source(at) => show.rules[at].label()
    :by_hand(_) | :declined => by_hand
  }

  var line = CueLine {
    row: entrance.row,
    part: show.score.players[entrance.row].label(),
    bar: entrance.bar + 1,
    leads_to: entrance.bar + 1,
    rest: entrance.bars_rested(),
    source: if decision.outcome is :declined { "No cue" } else { no_source },
    span: "",
    reason,
  }

  if decision.outcome.cue() is some(cue) {
    line.source = show.score.players[cue.source].label()
    line.span = bar_span(cue.from, cue.to)
  }

  line
}

pub fn as_csv(lines: [CueLine]) -> Text {
  var sheet = csv.Writer.for_people(',')
  sheet.write_row(["Part", "Enters at", "Bars of rest", "Source", "Cue", "Decided by"])
  for line in lines {
    sheet.write_row([line.part, "{line.bar}", "{line.rest}", line.source, line.span, line.reason])
  }

  // Excel only reads the file as UTF-8 if it begins with this mark.
  "\u{feff}{sheet.take_text()}"
}
