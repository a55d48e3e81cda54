// The blanks that a copyist fills in a clause.
import text_search
import widgets/combobox { MultiSelect, Option }
import ../desk
import ../music/level { Level, dynamics }
import ../music/rule { Group }
import ../music/score { Family, Score }
import ../words/clauses { group_name }

pub view DynamicField(label: Str, level: Level, on.change: Level) {
  <select class="dynamic" aria-label={label} value={level} on.change={on.change(value)}>
    for dynamic in dynamics { <option value={dynamic.name}>{dynamic.name}</option> }
  </select>
}

pub view GroupsField(label: Str, groups: [Group], on.change: List<Group>) {
  var search = ""
  live offered = all_groups(desk.score)
  live options = @offered.map(group => option_for(group, desk.score))

  fn choose(chosen: [Option]) {
    on.change(chosen.filter_map(option => @offered[try @options.find(option)]))
  }

  <div class="groups">
    <MultiSelect
      aria-label={label}
      placeholder={if groups.is_empty() { "Choose players or sections" } else { "Add…" }}
      chosen={groups.map(group => option_for(group, desk.score))}
      options={@options.filter(option => text_search.contains(option.label, @search))}
      on.search={@search = value}
      on.change={choose(value)}
    />
  </div>
}

fn all_groups(score: Score) -> List<Group> {
  [Group.pit]
    + Family.all.map(family => Group.family(family))
    + score.players.map(player => Group.player(player.id))
}

fn option_for(group: Group, score: Score) -> Option {
  value = match group {
    :pit => "pit"
    :family(family) => "{family.name}"
    :player(id) => "{id}"
  }

  Option { value, label: group_name(group, score) }
}
