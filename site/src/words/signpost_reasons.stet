// Explains what a rest has along the way: each signpost, and each count that's still too long.
import ../music/audition { audition_signpost, first_fault }
import ../music/cue { Cue }
import ../music/entrance { Entrance }
import ../music/part { Part }
import ../music/rule { Rule, Signposting }
import ../music/score { Score }
import ../music/show { Show }
import ../music/signposts { Count, Flag, Signpost, SignpostChoice, margin }
import ./bars { bar_count, bar_span }
import ./reasons { Candidate, objection_words, placing }

pub const no_room: Text =
  "There's no room here with {margin} counted bars on each side and an entrance to come"

pub fn signpost_verdict(signpost: Signpost, show: Show) -> Text {
  cue = signpost.cue
  placer: Text = match signpost.placer {
    :by_rule(at, _) => "“{show.rules[at].label()}”"
    :by_hand => "your choice"
  }

  "Signpost from {show.score.players[cue.source].label()} in {bar_span(cue.from, cue.to)}, by {placer}."
}

pub fn why_there(signpost: Signpost, show: Show) -> Text {
  bar = signpost.cue.from
  :by_rule(at, count) = signpost.placer else return "You placed it at bar {bar + 1}."
  (limit, counted) = (plan_of(show.rules[at]).limit, bar - count.from)
  merit = if counted > limit {
    "the earliest possible bar, since none is within the limit"
  } else if show.score.bars[bar].is_landmark() {
    "the latest possible bar within the limit that has a mark or tempo"
  } else {
    "the latest possible bar within the limit, and none of those has a mark or tempo"
  }

  "{count_words(count)} was over the limit of {bar_count(limit)}. "
    + "Bar {bar + 1}, after {bar_count(counted)}, is {merit}."
}

// Everyone who sounds throughout. Under a rule, those who qualify come first, in order of merit.
pub fn signpost_sources(show: Show, entrance: Entrance, signpost: Signpost) -> List<Candidate> {
  (score, cue) = (show.score, signpost.cue)
  heard = sounding_throughout(score, cue.from, cue.bar_count())
  :by_rule(at, _) = signpost.placer else return heard
  rule = show.rules[at]
  var candidates = audition_signpost(score, rule, entrance, cue.from, cue.bar_count())
    .map(it => Candidate { row: it.source, note: placing(score, rule, entrance, it, cue) })

  for it in heard {
    (bar, reason) =
      first_fault(score, rule.requirements, Cue { ..cue, source: it.row }) else continue
    candidates.push(Candidate { ..it, note: objection_words(reason, bar) })
  }

  candidates
}

pub fn sounding_throughout(score: Score, from: Int, length: Int) -> List<Candidate> {
  List
    .filled_by(score.players.size, row => Candidate { row, note: "" })
    .filter(it => Cue { source: it.row, from, to: from + length }.first_silent_bar(score) is none)
}

// This is for a signpost by hand that isn't in its part.
pub fn waiting_words(score: Score, part: Part, from: Int, choice: SignpostChoice) -> Text {
  source = score.row_of(choice.source) else panic("a signpost goes when its source does")
  cue = Cue { source, from, to: from + choice.length }
  name = score.players[source].label()
  unused = "Your signpost from {name} in {bar_span(cue.from, cue.to)} is unused."
  if not part.has_room_for_signpost(from, choice.length) { return "{unused} {no_room}." }
  bar = cue.first_silent_bar(score) else panic("otherwise it would be in use")
  "{unused} {name} is silent in bar {bar + 1}."
}

pub fn flag_words(flag: Flag, show: Show) -> Text {
  rule = show.rules[flag.rule]
  "{count_words(flag.count)} is over the limit of {bar_count(plan_of(rule).limit)}, "
    + "and no signpost by “{rule.label()}” fits in it."
}

fn count_words(count: Count) -> Text {
  "The count of {count.bar_count().with_commas()} in {bar_span(count.from, count.to)}"
}

fn plan_of(rule: Rule) -> Signposting {
  rule.signposts else panic("only a rule that has signposts gives one, or a flag")
}
