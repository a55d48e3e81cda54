// Puts rules and their clauses into words.
import ../music/rule { Condition, Group, Preference, Requirement, Rule, longest_run_up }
import ../music/score { Score }
import ./bars { bar_count }

pub fn group_name(group: Group, score: Score) -> Text {
  match group {
    :pit => "All instruments"
    :family(family) => family.label
    :player(id) => score.players.first_where(player => player.id == id)?.label() else "Nobody"
  }
}

fn group_names(groups: [Group], score: Score, conjunction: Str) -> Text {
  if groups.is_empty() { return "(nobody chosen)" }
  names = groups.map(group => {
    name = group_name(group, score)
    if group is :player(_) { name } else { name.lower_ascii() }
  })

  listed(names, conjunction)
}

fn listed(items: [Text], conjunction: Str) -> Text {
  if items.size < 2 { return items.join("") }
  "{items[..items.size - 1].join(", ")} {conjunction} {items[items.size - 1]}"
}

expect listed(["a"], "or") == "a"
expect listed(["a", "b", "c"], "or") == "a, b or c"

// This follows "when".
pub fn condition_words(condition: Condition) -> Text {
  match condition {
    :rest_of(bars) => "the rest is at least {bar_count(bars)}"
    :last_count_of(bars) => "the last unbroken count is at least {bar_count(bars)}"
    :tempo_change => "the tempo has changed during the rest"
    :first_entrance => "the player hasn't played yet"
    :exposed(0) => "the player enters alone"
    :exposed(others) => "the player joins at most {others.with_noun("other", "others")}"
    :enters_at(level) => "the entrance is at least {level.name}"
  }
}

// This follows "from someone who".
pub fn requirement_words(requirement: Requirement, score: Score) -> Text {
  match requirement {
    :at_least(level) => "is at least {level.name}"
    :not_covered => "is within one dynamic of the loudest"
    :one_of(groups) => "is one of {group_names(groups, score, "or")}"
    :none_of(groups) => "is not {group_names(groups, score, "or")}"
  }
}

// This follows "prefer".
pub fn preference_words(preference: Preference, score: Score) -> Text {
  match preference {
    :among(groups) => group_names(groups, score, "or")
    :loudest => "the loudest"
    :own_family => "the player's own section"
    :fresh_entry => "someone who has just come in"
    :nearest => "the nearest in the score"
    :longest => "the longest cue"
  }
}

// This follows "start".
pub const run_up_reach: Text = "at a mark or tempo up to {longest_run_up} bars earlier"

pub fn rule_words(rule: Rule, score: Score) -> Text {
  var words = "For {group_names(rule.parts, score, "and")}, "
  if rule.conditions.is_empty() {
    words += "after any rest"
  } else {
    words += "when {listed(rule.conditions.map(condition_words), "and")}"
  }

  fewest = if rule.fewest_bars() < rule.length { "{rule.fewest_bars()} to " } else { "" }
  requirements = ["is sounding"] + rule.requirements.map(it => requirement_words(it, score))
  words += ", cue {fewest}{bar_count(rule.length)} from someone who {listed(requirements, "and")}."
  if not rule.preferences.is_empty() {
    words += " Prefer {rule.preferences.map(it => preference_words(it, score)).join(", then ")}."
  }

  if rule.starts_at_landmark { words += " Start {run_up_reach}." }
  if rule.signposts is some(plan) {
    words += " Add signposts of {bar_count(plan.length)}, "
      + "to keep counts within {bar_count(plan.limit)}."
  }

  words
}
