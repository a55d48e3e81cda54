// A copyist's rule: whose parts it's for, when they need a cue, and who makes a good source.
import json { Json }
import ./entrance { Entrance }
import ./level { Level }
import ./score { Family, Player, Score, max_bars, max_players }

pub const longest_signpost = 8

// The specs and proofs write 3 on purpose: if they read this constant, a slip here would change the
// rule and its check together.
pub const longest_run_up = 3

pub type BarCount = Int where 1 <= it <= max_bars, "Give a number from 1 to 2,000."
pub type HeadCount = Int where 0 <= it <= max_players, "Give a number from 0 to 60."
pub type SignpostLength = Int where 1 <= it <= longest_signpost, "Give a number from 1 to 8."
pub type CountLimit = Int where 8 <= it <= max_bars, "Give a number from 8 to 2,000."

// The pit is everyone but the singers.
pub type Group = pit | family(Family) | player(id: Int)
pub Group is Json

pub fn is_among(player: Player, groups: [Group]) -> Bool {
  groups.any(group => match group {
    :pit => player.family != :voices
    :family(family) => player.family == family
    :player(id) => player.id == id
  })
}

// A clause about when an entrance needs a cue.
pub type Condition =
  | rest_of(BarCount)
  | last_count_of(BarCount)
  | tempo_change
  | first_entrance
  | exposed(others: HeadCount)
  | enters_at(Level)

pub Condition is Json

// A clause that a source has to meet in every bar of its cue.
pub type Requirement = at_least(Level) | not_covered | one_of(List<Group>) | none_of(List<Group>)
pub Requirement is Json

// A clause that chooses among the sources that qualify.
pub type Preference = among(List<Group>) | loudest | own_family | fresh_entry | nearest | longest
pub Preference is Json

// A clause that adds signposts of `length` bars, to keep counts within `limit` bars.
pub data Signposting { length: SignpostLength = 2, limit: CountLimit = 24 }
pub Signposting is Json

// A cue is `length` bars long if it can be, and may be cut down as far as `shortest`. With
// `starts_at_landmark`, it may then reach back to a rehearsal mark or a tempo.
pub data Rule {
  key id: Int,
  name: Text,
  is_on: Bool = true,
  parts: List<Group> = [:pit],
  conditions: List<Condition> = [],
  length: BarCount = 2,
  shortest: BarCount = 1,
  starts_at_landmark: Bool = false,
  requirements: List<Requirement> = [],
  preferences: List<Preference> = [],
  signposts: Signposting? = none,
}

pub Rule is Json

pub fn Rule.label(self) -> Text {
  if @name.is_blank() { "Unnamed rule" } else { @name.trim() }
}

// Each of the two lengths pushes the other along, so that they don't contradict each other.
pub fn Rule.set_length(edit self, length: BarCount) {
  (@shortest, @length) = (min(@shortest, length), length)
}

pub fn Rule.set_shortest(edit self, shortest: BarCount) {
  (@shortest, @length) = (shortest, max(shortest, @length))
}

// A file that was edited by hand may still have the two the wrong way round.
pub fn Rule.fewest_bars(self) -> Int { min(@shortest, @length) }

pub fn Rule.is_for(self, player: Player) -> Bool { @is_on and is_among(player, @parts) }

pub fn Rule.asks_for_cue(self, score: Score, entrance: Entrance) -> Bool {
  @is_for(score.players[entrance.row])
    and @conditions.all(condition => condition.holds(score, entrance))
}

pub fn Condition.holds(self, score: Score, entrance: Entrance) -> Bool {
  match self {
    :rest_of(bars) => entrance.bars_rested() >= bars
    :last_count_of(bars) => entrance.last_count(score) >= bars
    :tempo_change => entrance.follows_tempo_change(score)
    :first_entrance => entrance.rest_from == 0
    :exposed(others) => entrance.others_sounding(score) <= others
    :enters_at(level) => score.level(entrance.row, entrance.bar).loudness() >= level.loudness()
  }
}

// Every group that the rule names, in any clause.
pub fn Rule.groups(self) -> List<Group> {
  var named = @parts
  for requirement in @requirements {
    if requirement is :one_of(groups) | :none_of(groups) { named.extend(groups) }
  }

  for preference in @preferences {
    if preference is :among(groups) { named.extend(groups) }
  }

  named
}

// Takes the group out of every clause that names it.
pub fn Rule.forget(edit self, gone: Group) {
  claim @lacks_just(gone, old self)

  @parts.retain(group => group != gone)
  for edit requirement in @requirements {
    match edit requirement {
      :one_of(groups) | :none_of(groups) => groups.retain(group => group != gone)
      else => {}
    }
  }

  for edit preference in @preferences {
    if edit preference is :among(groups) { groups.retain(group => group != gone) }
  }
}

// This is the rule `before`, except that none of its clauses names the group.
pub spec fn Rule.lacks_just(self, gone: Group, before: Rule) -> Bool {
  self == Rule { ..before, parts: @parts, requirements: @requirements, preferences: @preferences }
    and is_all_but(gone, @parts, before.parts)
    and @requirements.size == before.requirements.size
    and every at, now in @requirements {
      match before.requirements[at] {
        :one_of(groups) => now is :one_of(left) and is_all_but(gone, left, groups)
        :none_of(groups) => now is :none_of(left) and is_all_but(gone, left, groups)
        else => now == before.requirements[at]
      }
    }
    and @preferences.size == before.preferences.size
    and every at, now in @preferences {
      match before.preferences[at] {
        :among(groups) => now is :among(left) and is_all_but(gone, left, groups)
        else => now == before.preferences[at]
      }
    }
}

spec fn is_all_but(gone: Group, left: [Group], groups: [Group]) -> Bool {
  left == groups.filter(group => group != gone)
}
