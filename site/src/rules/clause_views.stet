// Each kind of clause, as a phrase with blanks. One that has no blanks is just its words.
import ../desk
import ../music/rule { Condition, Preference, Requirement, Signposting }
import ../words/clauses { condition_words, preference_words, requirement_words }
import ./fields { DynamicField, GroupsField }

pub view ConditionClause(condition: Condition, on.change: Condition) {
  match condition {
    :rest_of(bars) => {
      "the rest is at least"
      <input
        class="short"
        inputmode="numeric"
        aria-label="Bars of rest"
        value={bars}
        on.change={on.change(:rest_of(value))}
      />
      "bars"
    }
    :last_count_of(bars) => {
      "the last unbroken count is at least"
      <input
        class="short"
        inputmode="numeric"
        aria-label="Bars in the last count"
        value={bars}
        on.change={on.change(:last_count_of(value))}
      />
      "bars"
    }
    :exposed(others) => {
      "the player joins at most"
      <input
        class="short"
        inputmode="numeric"
        aria-label="Others sounding"
        value={others}
        on.change={on.change(:exposed(value))}
      />
      "others"
    }
    :enters_at(level) => {
      "the entrance is at least"
      <DynamicField
        label="Softest entrance"
        level={level}
        on.change={on.change(:enters_at(value))}
      />
    }
    :tempo_change | :first_entrance => "{condition_words(condition)}"
  }
}

pub view RequirementClause(requirement: Requirement, on.change: Requirement) {
  match requirement {
    :at_least(level) => {
      "is at least"
      <DynamicField label="Softest source" level={level} on.change={on.change(:at_least(value))}/>
    }
    :one_of(groups) => {
      "is one of"
      <GroupsField label="Allowed sources" groups={groups} on.change={on.change(:one_of(value))}/>
    }
    :none_of(groups) => {
      "is not"
      <GroupsField label="Barred sources" groups={groups} on.change={on.change(:none_of(value))}/>
    }
    :not_covered => "{requirement_words(requirement, desk.score)}"
  }
}

pub view PreferenceClause(preference: Preference, on.change: Preference) {
  if preference is :among(groups) {
    <GroupsField label="Favorite sources" groups={groups} on.change={on.change(:among(value))}/>
  } else {
    "{preference_words(preference, desk.score)}"
  }
}

pub view SignpostingClause(plan: Signposting, on.change: Signposting) {
  "add signposts of"
  <input
    class="short"
    inputmode="numeric"
    aria-label="Bars of each signpost"
    value={plan.length}
    on.change={on.change(Signposting { ..plan, length: value })}
  />
  "bars, to keep counts within"
  <input
    class="short"
    inputmode="numeric"
    aria-label="Longest count"
    value={plan.limit}
    on.change={on.change(Signposting { ..plan, limit: value })}
  />
  "bars"
}
