// Checks whole parts against a slow, plain copyist that shares their types and none of their code.
import ./cue { Cue }
import ./decision { Outcome }
import ./entrance { Entrance }
import ./layout { Content, Measure }
import ./level { Level }
import ./part { Decision, Part, all_parts }
import ./pins { Pin }
import ./random_shows { long_show, random_show, unticked }
import ./rule { Condition, Group, Preference, Requirement, Rule, Signposting }
import ./score { Bar, Player, Score }
import ./show { Show }
import ./signposts { Count, Flag, Signage, Signpost, SignpostChoice }
import ./sketch { sketch }
import ./unused { Reason, Unused, unused_choices }

fn copied_by_hand(show: Show) -> List<Part> {
  List.filled_by(show.score.players.size, row => copy_part(show, row))
}

fn copy_part(show: Show, row: Int) -> Part {
  var contents = List<Content>(), decisions = List<Decision>(), rested = 0
  var paused_bars = Set<Int>(), cued_entrances = Set<Int>()
  for bar, level in show.score.players[row].levels {
    contents.push(if level is :rest { :rest } else { :played(level) })
    if level is not :rest and rested > 0 {
      paused = show.score.players.map(it => silence_before(it, bar)).min() else panic("no players")
      entrance = Entrance { row, rest_from: bar - rested, cue_to: bar - paused, bar }
      outcome = chosen_by_hand(show, entrance) else chosen_by_rules(show, entrance)
      if outcome is :by_hand(cue) | :by_rule(_, cue) {
        for cued in cue.from..cue.to { contents[cued] = :cued(cue.source) }
        for between in cue.to..bar { paused_bars.add(between) }
        cued_entrances.add(bar)
      }

      signage = write_signposts(edit contents, show, entrance, outcome)
      decisions.push(Decision { entrance, outcome, signage })
    }

    rested = if level is :rest { rested + 1 } else { 0 }
  }

  measures = with_barlines(contents, show.score.bars, paused_bars)
    .map(it => Measure { ..it, says_play: cued_entrances.has(it.from) })
  Part { row, decisions, measures }
}

fn silence_before(player: Player, bar: Int) -> Int {
  player.levels[..bar].reversed().find_where(level => level is not :rest) else bar
}

// A barline follows every bar, except for a rest that leads into a plain rest.
fn with_barlines(contents: [Content], bars: [Bar], paused_bars: Set<Int>) -> List<Measure> {
  var measures = List<Measure>(), from = 0
  for bar, content in contents {
    next = bar + 1
    if content is :rest and contents.get(next) is some(:rest) and is_plain(bars[next]) { continue }
    measures.push(Measure { from, to: next, content, is_labelled_pause: paused_bars.has(bar) })
    from = next
  }

  measures
}

fn is_plain(bar: Bar) -> Bool { (bar.mark + bar.tempo).trim() == "" }

fn chosen_by_hand(show: Show, entrance: Entrance) -> Outcome? {
  players = show.score.players
  pin = try show.entrance_pins.first_where(
    it => it.player == players[entrance.row].id and it.bar == entrance.bar
  )
  :source(id, length) = pin.choice else return :declined
  cues = possible_cues(show.score, entrance, length, [])
  :by_hand(try cues.first_where(cue => players[cue.source].id == id))
}

fn chosen_by_rules(show: Show, entrance: Entrance) -> Outcome {
  var outcome = Outcome.not_needed
  for at, rule in show.rules {
    if not is_called_on(rule, show.score, entrance) { continue }
    if winner(rule, show.score, entrance) is some(cue) {
      return :by_rule(
        at,
        if rule.starts_at_landmark { backed_up(cue, show.score, entrance.row) } else { cue },
      )
    }

    if outcome is :not_needed { outcome = :no_source(at) }
  }

  outcome
}

// Steps back a bar at a time, while the player rests and the source sounds, until it finds a sign.
fn backed_up(cue: Cue, score: Score, row: Int) -> Cue {
  for gained in 0..=3 {
    from = cue.from - gained
    if from < 0 or score.players[row].levels[from] is not :rest { break }
    if score.players[cue.source].levels[from] is :rest { break }
    if not is_plain(score.bars[from]) { return Cue { ..cue, from } }
  }

  cue
}

fn is_called_on(rule: Rule, score: Score, entrance: Entrance) -> Bool {
  rule.is_on
    and belongs(score.players[entrance.row], rule.parts)
    and rule.conditions.all(it => applies(it, score, entrance))
}

// Writes one signpost at a time into the part, and reads the counts off it again each time.
fn write_signposts(
  edit contents: List<Content>,
  show: Show,
  entrance: Entrance,
  outcome: Outcome,
) -> Signage {
  var signage = Signage {}
  for pin in own_signposts(show, entrance.row) {
    cue = cue_for(pin, show.score)
    if fits(cue, counts_in(contents, entrance, outcome)) and sounds_throughout(cue, show.score) {
      for bar in cue.from..cue.to { contents[bar] = :cued(cue.source) }
      signage.signposts.push(Signpost { cue, placer: :by_hand })
    }
  }

  if outcome is :declined { return signage }
  at = show.rules.find_where(
    it => is_called_on(it, show.score, entrance) and it.signposts is not none
  ) else return signage
  plan = show.rules[at].signposts else panic("it has them")
  loop {
    too_long = counts_in(contents, entrance, outcome).filter(it => it.to - it.from > plan.limit)
    signpost = too_long.filter_map(it => signpost_in(it, show, at, plan, entrance.row)).first()
    if signpost is some(it) {
      for bar in it.cue.from..it.cue.to { contents[bar] = :cued(it.cue.source) }
      signage.signposts.push(it)
    } else {
      signage.signposts.sort_by(it => it.cue.from)
      signage.flags = too_long.map(count => Flag { row: entrance.row, count, rule: at })
      return signage
    }
  }
}

fn own_signposts(show: Show, row: Int) -> List<Pin<SignpostChoice>> {
  show.signpost_pins.filter(it => it.player == show.score.players[row].id).sorted_by(it => it.bar)
}

fn cue_for(pin: Pin<SignpostChoice>, score: Score) -> Cue {
  source = score.players.find_where(it => it.id == pin.choice.source) else panic("it's there")
  Cue { source, from: pin.bar, to: pin.bar + pin.choice.length }
}

fn fits(cue: Cue, counts: [Count]) -> Bool {
  counts.any(count => cue.from - count.from >= 4 and count.to - cue.to >= 4)
}

fn sounds_throughout(cue: Cue, score: Score) -> Bool {
  not score.players[cue.source].levels[cue.from..cue.to].has(:rest)
}

fn counts_in(contents: [Content], entrance: Entrance, outcome: Outcome) -> List<Count> {
  var counts = List<Count>(), from = entrance.rest_from
  for bar in entrance.rest_from..=entrance.bar {
    if contents[bar] is :rest { continue }
    is_pause = from == entrance.cue_to and outcome is :by_hand(_) | :by_rule(_, _)
    if from < bar and not is_pause { counts.push(Count { from, to: bar }) }
    from = bar + 1
  }

  counts
}

fn signpost_in(count: Count, show: Show, at: Int, plan: Signposting, row: Int) -> Signpost? {
  (score, rule) = (show.score, show.rules[at])
  var possible = List<Cue>()
  for from in count.from..count.to {
    to = from + plan.length
    if from - count.from < 4 or count.to - to < 4 { continue }
    for source, player in score.players {
      if List
          .filled_by(plan.length, i => is_clear(player, from + i, rule.requirements, score))
          .all(it => it) {
        possible.push(Cue { source, from, to })
      }
    }
  }

  bars = possible.map(cue => cue.from)
  in_time = bars.filter(bar => bar - count.from <= plan.limit)
  chosen = in_time.filter(bar => not is_plain(score.bars[bar])).max()
    else in_time.max()
    else try bars.min()
  cue = try favorite(possible.filter(it => it.from == chosen), rule, score, row)
  Signpost { cue, placer: :by_rule(at, count) }
}

fn winner(rule: Rule, score: Score, entrance: Entrance) -> Cue? {
  var cues = possible_cues(score, entrance, rule.length, rule.requirements)
  cues.retain(cue => {
    length = cue.to - cue.from
    length >= rule.shortest or length == rule.length or cue.from == entrance.rest_from
  })

  favorite(cues, rule, score, entrance.row)
}

// Each preference in turn strikes out all but its favorites.
fn favorite(offered: [Cue], rule: Rule, score: Score, row: Int) -> Cue? {
  var cues = offered.list()
  for preference in rule.preferences {
    best = cues.map(cue => merit(preference, cue, score, row)).max()
    cues.retain(cue => merit(preference, cue, score, row) == best)
  }

  try cues.first()
}

// Each source's longest cue. The longer ones come first, and then those higher in the score.
fn possible_cues(score: Score, entrance: Entrance, most: Int, needs: [Requirement]) -> List<Cue> {
  var cues = List<Cue>()
  for from in entrance.rest_from..entrance.cue_to {
    for source in 0..score.players.size {
      var is_possible = entrance.cue_to - from <= most and not cues.any(cue => cue.source == source)
      for bar in from..entrance.cue_to {
        if not is_clear(score.players[source], bar, needs, score) { is_possible = false }
      }

      if is_possible { cues.push(Cue { source, from, to: entrance.cue_to }) }
    }
  }

  cues
}

table volume(level: Level) -> Int {
  :rest => 0
  :pp   => 1
  :p    => 2
  :mp   => 3
  :mf   => 4
  :f    => 5
  :ff   => 6
}

fn belongs(player: Player, groups: [Group]) -> Bool {
  groups.has(:player(player.id))
    or groups.has(:family(player.family))
    or (groups.has(:pit) and player.family is not :voices)
}

fn applies(condition: Condition, score: Score, entrance: Entrance) -> Bool {
  Entrance { row, rest_from, bar, .. } = entrance
  player = score.players[row]
  match condition {
    :rest_of(count) => rest_from + count <= bar
    :last_count_of(count) =>
      rest_from + count <= bar and score.bars[bar - count + 1..bar].all(is_plain)
    :tempo_change => {
      latest = score.bars[..bar + 1].find_last_where(it => it.tempo.trim() != "") else 0
      latest > 0 and latest >= rest_from
    }
    :first_entrance => player.levels[..bar].all(level => level is :rest)
    :exposed(others) =>
      score.players.count(it => it.id != player.id and it.levels[bar] is not :rest) <= others
    :enters_at(level) => volume(player.levels[bar]) >= volume(level)
  }
}

fn is_clear(source: Player, bar: Int, needs: [Requirement], score: Score) -> Bool {
  heard = volume(source.levels[bar])
  heard > 0 and needs.all(need => match need {
    :at_least(level) => heard >= volume(level)
    :not_covered => not score.players.any(other => volume(other.levels[bar]) - heard >= 2)
    :one_of(groups) => belongs(source, groups)
    :none_of(groups) => not belongs(source, groups)
  })
}

fn merit(preference: Preference, cue: Cue, score: Score, row: Int) -> Int {
  source = score.players[cue.source]
  match preference {
    :among(groups) => point_if(belongs(source, groups))
    :loudest => volume(source.levels[cue.to - 1])
    :own_family => point_if(source.family == score.players[row].family)
    :fresh_entry => point_if(cue.from == 0 or source.levels[cue.from - 1] is :rest)
    :nearest => min(row, cue.source) - max(row, cue.source)
    :longest => cue.to - cue.from
  }
}

fn point_if(is_earned: Bool) -> Int {
  if is_earned { 1 } else { 0 }
}

test "every part of a made-up show matches one that's copied by hand" (seed: u64) {
  show = random_show(seed)
  expect all_parts(show) == copied_by_hand(show)
}

test "every part of a show with signposts matches one that's copied by hand" (seed: u64) {
  show = long_show(seed)
  expect all_parts(show) == copied_by_hand(show)
}

fn left_over(show: Show) -> List<Unused> {
  parts = copied_by_hand(show)
  var found = List<Unused>()
  for pin in show.entrance_pins {
    row = show.score.players.find_where(it => it.id == pin.player) else panic("it's in the score")
    match parts[row].decisions.first_where(it => it.entrance.bar == pin.bar) {
      none => found.push(Unused { row, bar: pin.bar, reason: :no_entrance })
      some(it) => if chosen_by_hand(show, it.entrance) is none {
        found.push(Unused { row, bar: pin.bar, reason: :silent_source })
      }
    }
  }

  for part in parts {
    for pin in own_signposts(show, part.row) {
      cue = cue_for(pin, show.score)
      if part.signposts().has(Signpost { cue, placer: :by_hand }) { continue }
      reason: Reason = if had_room(show, part.row, cue) { :silent_source } else { :no_room }
      found.push(Unused { row: part.row, bar: pin.bar, reason, is_signpost: true })
    }
  }

  found.sorted_by(it => (it.row, it.bar))
}

// Copies the part as it stood when this signpost's turn came.
fn had_room(show: Show, row: Int, cue: Cue) -> Bool {
  earlier = show.signpost_pins.filter(it => it.bar < cue.from)
  part = copy_part(Show { ..without_signposts(show), signpost_pins: earlier }, row)
  contents = part.measures.flat_map(it => List.filled(it.to - it.from, it.content))
  fits(cue, part.decisions.flat_map(it => counts_in(contents, it.entrance, it.outcome)))
}

fn without_signposts(show: Show) -> Show {
  Show {
    ..show,
    rules: show.rules.map(rule => Rule { ..rule, signposts: none }),
    signpost_pins: [],
  }
}

test "the unused choices are those that a copyist would have left over" (seed: u64) {
  show = if each(false, true) { long_show(seed) } else { random_show(seed) }
  expect unused_choices(show, all_parts(show)) == left_over(show)
}

test "the made-up shows reach every outcome, and the last of their rules" {
  var outcomes = List<Outcome>(), after_pause = List<Outcome>()
  for seed in 0..300 {
    show = random_show(u64(seed))
    parts = copied_by_hand(show)
    expect all_parts(show) == parts
    for part in parts {
      outcomes += part.decisions.map(it => it.outcome)
      after_pause += part.decisions
        .filter(it => it.entrance.cue_to < it.entrance.bar)
        .map(it => it.outcome)
    }
  }

  expect outcomes.count(it => it is :not_needed) > 100
  expect outcomes.count(it => it is :no_source(_)) > 100
  expect outcomes.count(it => it is :by_rule(_, _)) > 500
  expect outcomes.count(it => it is :by_hand(_)) > 100
  expect outcomes.count(it => it is :declined) > 100
  expect outcomes.any(it => it is :by_rule(5, _))
  expect after_pause.count(it => it is :by_rule(_, _)) > 50
  expect after_pause.count(it => it is :by_hand(_)) > 10
  expect after_pause.count(it => it is :no_source(_)) > 50
}

test "the long shows reach every way of placing a signpost, and flags beside them" {
  var at_landmark = 0, latest = 0, earliest = 0, rests = List<Signage>()
  var waiting = List<Reason>()
  for seed in 0..300 {
    show = long_show(u64(seed))
    parts = copied_by_hand(show)
    expect all_parts(show) == parts
    waiting += left_over(show).filter(it => it.is_signpost).map(it => it.reason)
    rests += parts.flat_map(part => part.decisions.map(it => it.signage))
    for it in parts.flat_map(part => part.signposts()) {
      :by_rule(at, count) = it.placer else continue
      plan = show.rules[at].signposts else panic("it gave one")
      if it.cue.from - count.from > plan.limit {
        earliest += 1
      } else if is_plain(show.score.bars[it.cue.from]) {
        latest += 1
      } else {
        at_landmark += 1
      }
    }
  }

  expect at_landmark > 50 and latest > 50 and earliest > 10
  expect rests.count(it => it.signposts.size > 1) > 50
  expect rests.count(it => not it.flags.is_empty() and not it.signposts.is_empty()) > 20
  expect rests.count(
    rest => 0 < rest.signposts.count(it => it.placer is :by_hand) < rest.signposts.size
  ) > 10
  expect waiting.count(it => it is :no_room) > 100
    and waiting.count(it => it is :silent_source) > 100
}

test "signposts never change what's decided at an entrance" (seed: u64) {
  show = long_show(seed)
  bare = without_signposts(show)
  expect all_parts(show).map(part => part.decisions.map(it => it.outcome))
    == all_parts(bare).map(part => part.decisions.map(it => it.outcome))
}

test "the made-up shows reach run-ups of every length, which change nothing else about a cue" {
  var gains = List<Int>()
  for seed in 0..1500 {
    show = long_show(u64(seed))
    before = all_parts(unticked(show)).flat_map(part => part.decisions)
    for at, it in all_parts(show).flat_map(part => part.decisions) {
      if it.outcome == before[at].outcome { continue }
      (:by_rule(rule, cue), :by_rule(old_rule, old_cue)) =
        (it.outcome, before[at].outcome) else panic("only a rule's cue can change")
      expect (rule, cue.source, cue.to) == (old_rule, old_cue.source, old_cue.to)
      expect not is_plain(show.score.bars[cue.from])
      gains.push(old_cue.from - cue.from)
    }
  }

  expect gains.all(it => 1 <= it <= 3)
  for gain in 1..=3 { expect gains.count(it => it == gain) > 10 }
}

type Few = Int where 1 <= it <= 4

// One bar of a generated score. The soloist, whose part is checked, plays when `luck` is 1.
data Column { luck: Few, others: (Level, Level, Level), has_mark: Bool }

data Style { rest: Few, length: Few, shortest: Few, softest: Level, is_ticked: Bool }

fn score_of(columns: [Column]) -> Score {
  silence = ".".repeat(columns.size + 1)
  var score = sketch([("Solo", :brass, silence)])
  for name in ["A", "B", "C"] { score.add_player(name, :strings) }
  score.set_level(0, columns.size, :f)
  for bar, column in columns {
    if column.luck == 1 { score.set_level(0, bar, :f) }
    if column.has_mark { score.set_mark(bar, "X") }
    (a, b, c) = column.others
    for i, level in [a, b, c] { score.set_level(i + 1, bar, level) }
  }

  score
}

// Unlike a seed, these inputs shrink to a small example when they fail.
test "a part matches one that's copied by hand" (columns: List<Column>, style: Style) {
  score = score_of(columns)
  rule = Rule {
    id: 1,
    name: "",
    conditions: [:rest_of(style.rest)],
    length: style.length,
    shortest: style.shortest,
    starts_at_landmark: style.is_ticked,
    requirements: [:at_least(style.softest)],
    preferences: [:loudest],
  }

  show = Show { title: "", score, rules: [rule] }
  expect all_parts(show) == copied_by_hand(show)
}

test "a cue is backed up as it would be by hand, wherever the marks, a silence and the rest are" {
  (rest_from, silent, length) = (each(0..6), each(0..6), each(1, 2))
  oboe = "4".repeat(rest_from) + ".".repeat(7 - rest_from) + "4"
  horn = "5".repeat(silent) + "." + "5".repeat(7 - silent)
  rule = Rule { id: 1, name: "", length, starts_at_landmark: true }
  for marks in 0..128 {
    var score = sketch([("Oboe", :woodwinds, oboe), ("Horn", :brass, horn)])
    for bar in 0..7 {
      if (marks >> bar) % 2 == 1 { score.set_mark(bar, "X") }
    }

    show = Show { title: "", score, rules: [rule] }
    expect all_parts(show) == copied_by_hand(show)
  }
}
