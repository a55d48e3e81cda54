// The cue sheet, which a copyist works down while writing the cues into the real parts.
import csv
import fields
import ../music/cue { Cue }
import ../music/entrance { Entrance }
import ../music/part { Decision, Part }
import ../music/score { Score }
import ../music/show { Show }
import ../music/signposts { Signpost }
import ./bars { bar_span }

// A line leads to the bar `leads_to` of `row`, which is the entrance's or the signpost's first, and
// both count from 0. The other fields are its cells, as people read them, so `bar` counts from 1.
pub data CueLine {
  row: Int,
  leads_to: Int,
  part: Text,
  bar: Int,
  rest: Int,
  source: Text,
  span: Text,
  reason: Text,
}

pub CueLine is fields.Fields

// The columns, in order, on the page and in the file. Each is named for the field that it shows.
pub table Heading | label: Str {
  part            | "Part"
  bar             | "Enters at"
  rest            | "Bars of rest"
  source          | "Source"
  span            | "Cue"
  reason          | "Decided by"
}

pub const no_source = "No source"
const by_hand = "Your choice"

// Lists each signpost, and each entrance that has a cue, needs one, or was denied one by hand.
pub fn cue_lines(show: Show, parts: [Part]) -> List<CueLine> {
  var lines = List<CueLine>()
  for part in parts {
    for decision in part.decisions {
      for signpost in decision.signage.signposts {
        lines.push(signpost_line(show, decision.entrance, signpost))
      }

      if entrance_line(show, decision) is some(line) { lines.push(line) }
    }
  }

  lines
}

fn signpost_line(show: Show, entrance: Entrance, signpost: Signpost) -> CueLine {
  placer: Text = match signpost.placer {
    :by_rule(at, _) => show.rules[at].label()
    :by_hand => by_hand
  }

  line_for(show.score, entrance, signpost.cue, "{placer} (signpost)", leads_to: signpost.cue.from)
}

fn entrance_line(show: Show, decision: Decision) -> CueLine? {
  Decision { entrance, outcome, .. } = decision
  reason: Text = match outcome {
    :not_needed => return none
    :by_rule(at, _) | :no_source(at) => show.rules[at].label()
    :by_hand(_) | :declined => by_hand
  }

  line = line_for(show.score, entrance, outcome.cue(), reason, leads_to: entrance.bar)
  if outcome is :declined { CueLine { ..line, source: "No cue" } } else { line }
}

fn line_for(score: Score, entrance: Entrance, cue: Cue?, reason: Str, leads_to: Int) -> CueLine {
  CueLine {
    row: entrance.row,
    leads_to,
    part: score.players[entrance.row].label(),
    bar: entrance.bar + 1,
    rest: entrance.bars_rested(),
    source: cue.map(it => score.players[it.source].label()) else no_source,
    span: cue.map(it => bar_span(it.from, it.to)) else "",
    reason,
  }
}

pub fn as_csv(lines: [CueLine]) -> Text {
  var sheet = csv.Writer.for_people(',')
  sheet.write_row(Heading.all.map(heading => heading.label))
  for line in lines {
    sheet.write_row([line.part, "{line.bar}", "{line.rest}", line.source, line.span, line.reason])
  }

  // Excel only reads the file as UTF-8 if it begins with this mark.
  "\u{feff}{sheet.take_text()}"
}
