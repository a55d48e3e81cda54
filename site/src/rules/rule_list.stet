// The rules, in the order in which they're tried.
import icons { Icon }
import extra/sortable { Sortable }
import ../desk
import ../music/part { cues_from_rule }
import ../music/rule { Rule }
import ../words/clauses { rule_words }
import ./rule_editor { RuleEditor }

const new_rule = Rule {
  id: 0,
  name: "New rule",
  conditions: [:rest_of(4)],
  preferences: [:loudest],
}

// The id of the rule that's open for editing.
var open_rule: Int? = none

fn add(rule: Rule) {
  desk.change(show => @open_rule = show.add_rule(rule))
  if @open_rule is some(id) { Window.focus("rule-name-{id}") }
}

fn delete(id: Int) {
  desk.change_with_notice("The rule was deleted.", show => show.rules.retain(rule => rule.id != id))
  @open_rule = none
}

pub view RuleList() {
  // digits.stet knows Cue rules by this id.
  <section id="rules" aria-label="Cue rules">
    <header class="heading">
      <h2>"Cue rules"</h2>
      <button class="primary small" on.click={add(new_rule)}>
        <Icon name={icons.plus}/>"Add a rule"
      </button>
      <p>
        "A cue shows a resting player what to listen for. "
        "The first rule that applies and finds a source gives it."
      </p>
    </header>
    if desk.show.rules.is_empty() {
      <p class="empty">"With no rules, the only cues are those you choose by hand."</p>
    }
    <Sortable
      class="rules"
      label="Rules"
      items={desk.show.rules}
      id={rule => rule.id}
      name={rule => rule.label()}
      by_handle_only={true}
      on.move={desk.change(show => value.apply(edit show.rules, rule => rule.id))}
    >
      view row(rule) { <RuleCard rule={rule}/> }
    </Sortable>
  </section>
}

view RuleCard(rule: Rule) {
  live position = desk.show.rules.find_where(other => other.id == rule.id)
  live cues = @position.map(at => cues_from_rule(desk.parts, at)) else 0
  live is_open = @open_rule == rule.id

  <article class="rule" class.open={@is_open} class.off={not rule.is_on}>
    <header>
      <h3>{rule.label()}</h3>
      <span class="badge" class.primary={@cues > 0}>{@cues.with_noun("cue", "cues")}</span>
      <input
        type="checkbox"
        role="switch"
        aria-label="Use {rule.label()}"
        checked={rule.is_on}
        on.change={desk.change_rule(rule.id, it => it.is_on = checked)}
      />
    </header>
    if @is_open { <RuleEditor rule={rule}/> }
    <p class="sentence">{rule_words(rule, desk.score)}</p>
    <RuleButtons rule={rule} is_open={@is_open}/>
  </article>
}

view RuleButtons(rule: Rule, is_open: Bool) {
  <footer>
    <button
      class="small"
      aria-label={if is_open { "Done" } else { "Edit clauses of {rule.label()}" }}
      on.click={@open_rule = if is_open { none } else { rule.id }}
    >
      if is_open {
        <Icon name={icons.check}/> "Done"
      } else {
        <Icon name={icons.pencil}/> "Edit clauses"
      }
    </button>
    if is_open {
      <button class="ghost small" on.click={add(Rule { ..rule, name: "{rule.label()} (copy)" })}>
        "Duplicate"
      </button>
      <button class="ghost small" on.click={delete(rule.id)}>"Delete"</button>
    }
  </footer>
}
