// Builds one rule out of clauses.
import icons { Icon }
import widgets/menus { Menu, MenuItem }
import ../desk
import ../music/rule { Condition, Preference, Requirement, Rule, Signposting }
import ../words/clauses { run_up_reach }
import ./clause_views { ConditionClause, PreferenceClause, RequirementClause, SignpostingClause }
import ./fields { GroupsField }

// These are what the menus offer, and how each clause starts out.
const new_conditions: List<(Text, Condition)> = [
  ("The rest is long", :rest_of(8)),
  ("The count since the last mark or tempo is long", :last_count_of(8)),
  ("The tempo has changed", :tempo_change),
  ("It's the first entrance", :first_entrance),
  ("The entrance is exposed", :exposed(2)),
  ("The entrance is loud", :enters_at(:f)),
]

const new_requirements: List<(Text, Requirement)> = [
  ("Is loud enough", :at_least(:mp)),
  ("Isn't drowned out", :not_covered),
  ("Is one of these…", :one_of([:family(:voices)])),
  ("Is none of these…", :none_of([])),
]

const new_preferences: List<(Text, Preference)> = [
  ("These players…", :among([])),
  ("The loudest", :loudest),
  ("The player's own section", :own_family),
  ("Someone who has just come in", :fresh_entry),
  ("The nearest in the score", :nearest),
  ("The longest cue", :longest),
]

pub view RuleEditor(rule: Rule) {
  fn change(make_change: fn(edit Rule)) { desk.change_rule(rule.id, make_change) }

  <div class="editor">
    <h4>"Name"</h4>
    <input
      id="rule-name-{rule.id}"
      aria-label="Rule name"
      value={rule.name}
      on.input={desk.change_rule(rule.id, it => it.name = value, field: "rule {rule.id}")}
    />
    <h4>"For"</h4>
    <GroupsField label="Parts" groups={rule.parts} on.change={change(it => it.parts = value)}/>
    <Clauses
      title="When"
      joiner="and"
      noun="condition"
      clauses={rule.conditions}
      offered={new_conditions}
      on.change={change(it => it.conditions = value)}
    >
      view clause(at, condition) {
        <ConditionClause condition={condition} on.change={change(it => it.conditions[at] = value)}/>
      }
    </Clauses>
    <h4>"Cue"</h4>
    <div class="phrase">
      <input
        class="short"
        inputmode="numeric"
        aria-label="Bars of cue"
        value={rule.length}
        on.change={change(it => it.set_length(value))}
      />
      "bars, or as few as"
      <input
        class="short"
        inputmode="numeric"
        aria-label="Fewest bars of cue"
        value={rule.shortest}
        on.change={change(it => it.set_shortest(value))}
      />
    </div>
    <label>
      <input
        type="checkbox"
        checked={rule.starts_at_landmark}
        on.change={change(it => it.starts_at_landmark = checked)}
      />
      "start {run_up_reach}"
    </label>
    <Clauses
      title="From someone who"
      joiner="and"
      noun="requirement"
      clauses={rule.requirements}
      offered={new_requirements}
      on.change={change(it => it.requirements = value)}
    >
      view clause(at, requirement) {
        <RequirementClause
          requirement={requirement}
          on.change={change(it => it.requirements[at] = value)}
        />
      }
    </Clauses>
    <Clauses
      title="Prefer"
      joiner="then"
      noun="preference"
      is_ordered={true}
      clauses={rule.preferences}
      offered={new_preferences}
      on.change={change(it => it.preferences = value)}
    >
      view clause(at, preference) {
        <PreferenceClause
          preference={preference}
          on.change={change(it => it.preferences[at] = value)}
        />
      }
    </Clauses>
    <Signposts plan={rule.signposts} on.change={change(it => it.signposts = value)}/>
  </div>
}

// A rule has this clause once at most.
view Signposts(plan: Signposting?, on.change: Signposting?) {
  // The buttons to add and to remove replace each other. With a tabindex this then gets the focus,
  // so that a keyboard or a screen reader keeps its place.
  <div class="signposting" tabindex="-1">
    <header>
      <h4>"In long rests"</h4>
      if plan is none {
        <button class="ghost small" on.click={on.change(Signposting {})}>
          <Icon name={icons.plus}/> "Add signposts"
        </button>
      }
    </header>
    if plan is some(clause) {
      <ul>
        <li>
          <div class="phrase"><SignpostingClause plan={clause} on.change={on.change(value)}/></div>
          <button class="ghost icon small" aria-label="Remove signposts" on.click={on.change(none)}>
            <Icon name={icons.x}/>
          </button>
        </li>
      </ul>
    }
  </div>
}

// A list of clauses of one kind. `on.change` has the new list once one is added, removed or moved.
view Clauses<T: Owned + Copy + Equal>(
  title: Str,
  joiner: Str,
  noun: Str,
  clauses: [T],
  offered: [(Text, T)],
  clause: view(Int, T),
  on.change: List<T>,
  is_ordered: Bool = false,
) {
  fn raise(at: Int) {
    on.change(clauses[..at - 1] + [clauses[at], clauses[at - 1]] + clauses[at + 1..])
  }

  <header>
    <h4>{title}</h4>
    <Menu class="ghost small" aria-label="Add a {noun}">
      view label() { <Icon name={icons.plus}/> "Add" }
      for (words, fresh) in offered key words {
        <MenuItem on.click={on.change(clauses + [fresh])}>{words}</MenuItem>
      }
    </Menu>
  </header>

  // A clause's button may go when the clause is removed. With a tabindex the list then gets the
  // focus, so that a keyboard or a screen reader keeps its place.
  <ul tabindex="-1">
    for at, item in clauses key at {
      <li>
        <div class="phrase">
          if at > 0 { <em>{joiner}</em> }
          clause(at, item)
        </div>
        if is_ordered and at > 0 {
          <button class="ghost icon small" aria-label="Raise {noun} {at + 1}" on.click={raise(at)}>
            <Icon name={icons.arrow_up}/>
          </button>
        }
        <button
          class="ghost icon small"
          aria-label="Remove {noun} {at + 1}"
          on.click={on.change(clauses[..at] + clauses[at + 1..])}
        >
          <Icon name={icons.x}/>
        </button>
      </li>
    }
  </ul>
}
