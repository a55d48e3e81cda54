import ./part { Tally, all_parts, cue_count, cues_from_rule, part_for }
import ./sample { sample }
import ./sample_names { horn, id_of, long_rests, mara, new_tempo, oboe, piano, violin }
import ./show { Show }
import ./sketch { sketch }
import ./unused { Unused, unused_choices }
import ../helpers { signposted, with_horn_signpost, with_three_flags }
import ../words/bars { bar_numbers }

fn signposts_of(show: Show, row: Int) -> List<Text> {
  part_for(show, row)
    .signposts()
    .map(it => "{show.score.players[it.cue.source].name} {bar_numbers(it.cue.from, it.cue.to)}")
}

fn all_signposts(show: Show) -> List<Text> {
  all_parts(show).flat_map(
    part => signposts_of(show, part.row).map(it => "{show.score.players[part.row].name}: {it}")
  )
}

fn all_flags(show: Show) -> List<Text> {
  all_parts(show)
    .flat_map(part => part.flags())
    .map(it => "{show.score.players[it.row].name}: {bar_numbers(it.count.from, it.count.to)}")
}

test "a count of exactly the limit is left alone, and a signpost may come after just that many" {
  show = signposted(24)
  expect all_signposts(show) == ["Oboe: Mara 29–30", "Trombone: Tobias 17–18"]
  expect (cue_count(all_parts(show)), cues_from_rule(all_parts(show), long_rests)) == (18, 8)
  expect all_signposts(signposted(23))
    == ["Oboe: Tobias 17–18", "Trumpet: Tobias 17–18", "Trombone: Tobias 17–18"]
  expect all_signposts(signposted(36)).is_empty() and all_signposts(sample).is_empty()
}

test "a low limit gives several signposts, even to an entrance with no source" {
  show = signposted(8)
  expect signposts_of(show, oboe) == ["Mara 9–10", "Tobias 17–18", "Mara 27–28", "Trumpet 33–34"]
  expect signposts_of(show, violin) == ["Mara 29–30"]
  expect part_for(show, violin).decisions[1].outcome == :no_source(long_rests)
  expect cue_count(all_parts(show)) == 28 and all_flags(show).is_empty()
}

test "a rule that lost the cue still gives signposts, and what it can't break up is flagged" {
  var show = with_three_flags()
  expect part_for(show, oboe).decisions[0].outcome
    == :by_rule(new_tempo, Cue { source: mara, from: 42, to: 44 })
  expect all_signposts(show) == ["Oboe: Trumpet 29–30"]
  expect all_flags(show) == ["Oboe: 5–28", "Trumpet: 1–26", "Trombone: 1–28"]
  show.rules[long_rests].is_on = false
  expect all_signposts(show).is_empty() and all_flags(show).is_empty()
}

test "a pause is only a count where there's no cue before it" {
  var show = signposted(24)
  show.insert_bars(44, 30)
  expect signposts_of(show, oboe) == ["Mara 29–30"]
  expect all_flags(show).has("Piano: 45–74") and part_for(show, oboe).flags().is_empty()
}

test "a closing rest has no signposts or flags" {
  var show = signposted(24)
  for bar in 44..56 { show.score.set_level(oboe, bar, :rest) }
  expect signposts_of(show, oboe).is_empty() and part_for(show, oboe).flags().is_empty()
}

test "giving no cue drops the rule's signposts and flags" {
  var show = with_three_flags()
  show.choose(oboe, 44, :no_cue)
  expect all_signposts(show).is_empty() and all_flags(show) == ["Trumpet: 1–26", "Trombone: 1–28"]
}

test "a signpost is never shortened, and needs four counted bars on each side" {
  (horn_line, signposts, flags) = each(
    ("...55..... 5", 0, 1),
    ("....55.... 5", 1, 0),
    (".....55... 5", 0, 1),
    ("....5..... 5", 0, 1),
  )
  score = sketch([("Oboe", :woodwinds, ".......... .4"), ("Horn", :brass, horn_line)])
  rule = Rule { id: 1, name: "", length: 1, signposts: Signposting { limit: 8 } }
  part = part_for(Show { title: "", score, rules: [rule] }, 0)
  expect (part.signposts().size, part.flags().size) == (signposts, flags)
}

fn unused_in(show: Show) -> List<Unused> { unused_choices(show, all_parts(show)) }

test "a signpost by hand goes in before the rule's, and needs no rule" {
  var show = with_horn_signpost()
  expect signposts_of(show, oboe) == ["Horn 21–23"] and unused_in(show).is_empty()
  expect part_for(show, oboe).tally() == Tally { played: 16, rested: 33, cued: 7 }
  expect (cue_count(all_parts(show)), cues_from_rule(all_parts(show), long_rests)) == (18, 7)
  show.rules[long_rests].signposts = Signposting { limit: 8 }
  expect signposts_of(show, oboe) == ["Mara 9–10", "Mara 15–16", "Horn 21–23", "Mara 29–30"]
  show.rules = []
  expect signposts_of(show, oboe) == ["Horn 21–23"]
}

test "a signpost by hand moves or is cut with its first bar, and goes with its source" {
  var show = with_horn_signpost()
  (change, left) = each(
    ("add before", "Horn 23–25"),
    ("cut its first", "Mara 27–28"),
    ("cut its last", "Horn 21–23"),
    ("delete", "Mara 29–30"),
  )
  match change {
    "add before" => show.insert_bars(9, 2)
    "cut its first" => show.remove_bars(19, 21)
    "cut its last" => show.remove_bars(22, 23)
    else => show.remove_player(horn)
  }

  expect signposts_of(show, oboe) == [left] and unused_in(show).is_empty()
}

test "of two signposts by hand that are too close, the earlier is used if it can be" {
  var show = with_horn_signpost()
  show.set_signpost(oboe, 26, SignpostChoice { source: id_of(piano), length: 1 })
  expect signposts_of(show, oboe) == ["Horn 21–23"]
  expect unused_in(show) == [Unused { row: oboe, bar: 26, reason: :no_room, is_signpost: true }]
  show.score.set_level(horn, 22, :rest)
  expect signposts_of(show, oboe) == ["Piano 27"]
  expect unused_in(show)
    == [Unused { row: oboe, bar: 20, reason: :silent_source, is_signpost: true }]
}
