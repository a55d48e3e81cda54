// Says why the selected entrance got its cue, and lets the copyist overrule that.
import icons { Icon }
import ../desk
import ../music/decision { Choice }
import ../music/entrance { Entrance }
import ../music/part { Decision }
import ../selection
import ../words/bars { bar_count, bar_span }
import ../words/reasons { Offer, reasons_at, verdict }
import ./candidates { Candidates }
import ./signpost_panel { SignpostPanel }

const bars_previewed = 4

pub view Inspector() {
  <section class="inspector" aria-label="Entrance">
    <SignpostPanel/>
    if selection.decision is some(decision) {
      <Heading entrance={decision.entrance}/>
      <Explanation decision={decision}/>
    } else {
      <p class="muted">"This part never comes in after a rest, so it needs no cues."</p>
    }
  </section>
}

view Heading(entrance: Entrance) {
  live bars = selection.part.decisions.map(decision => decision.entrance.bar)

  <header>
    <h3>
      "Enters at bar {entrance.bar + 1}"
      <small>"after resting for {bar_count(entrance.bars_rested())}"</small>
    </h3>
    <button
      class="ghost icon small"
      aria-label="Find in the part"
      data-tip="Find in the part"
      on.click={find_in_part(entrance)}
    >
      <Icon name={icons.locate}/>
    </button>
    <Jump label="Previous entrance" bar={@bars.filter(bar => bar < entrance.bar).max()}>
      <Icon name={icons.chevron_left}/>
    </Jump>
    <Jump label="Next entrance" bar={@bars.filter(bar => bar > entrance.bar).min()}>
      <Icon name={icons.chevron_right}/>
    </Jump>
  </header>
}

fn find_in_part(entrance: Entrance) {
  selection.visit(entrance.row, entrance.bar)
  Window.scroll_into_view("current-measure")
}

view Jump(label: Str, bar: Int?, children: view()) {
  <button
    class="ghost icon small"
    aria-label={label}
    disabled={bar is none}
    on.click={selection.visit(selection.part.row, bar else return)}
  >
    children()
  </button>
}

view Explanation(decision: Decision) {
  live reasons = reasons_at(desk.show, decision.entrance.row, decision.entrance.bar)

  found = @reasons else return
  rest = bar_span(decision.entrance.rest_from, decision.entrance.bar)

  <p
    class="verdict"
    class.cued={decision.outcome.cue() is not none}
    class.missing={decision.outcome is :no_source(_)}
  >
    {verdict(decision.outcome, desk.show)}
  </p>
  if decision.outcome is :by_rule(_, _) and found.run_up is some(words) {
    <p class="run-up">{words}</p>
  }
  <ByHand decision={decision} key="{decision.entrance.row} {decision.entrance.bar}"/>
  if found.offers.is_empty() {
    <p class="muted">"Nobody is sounding in {rest}, so there's nothing to cue."</p>
  }
  <Candidates
    aria-label="Possible sources"
    candidates={found.offers.map(offer => offer.candidate)}
    from={max(decision.entrance.cue_to - bars_previewed, 0)}
    to={decision.entrance.cue_to}
    used={decision.outcome.cue()?.source}
    purpose="as the source"
    on.use={accept(decision.entrance, found.offers[value])}
  />
  <ol class="steps" aria-label="Rules tried">
    for i, step in found.steps key i { <li>{step}</li> }
  </ol>
}

view ByHand(decision: Decision) {
  entrance = decision.entrance
  choice = desk.show.choice_at(entrance.row, entrance.bar)

  // Each button here goes once it's pressed. With a tabindex this then gets the focus, so that a
  // keyboard or a screen reader keeps its place.
  <div class="by-hand" tabindex="-1">
    if choice is some(:source(id, length)) {
      if decision.outcome is :by_hand(_) {
        "Up to"
        <input
          class="short"
          inputmode="numeric"
          aria-label="Bars of this cue"
          value={length}
          on.change={choose(entrance, :source(id, value))}
        />
        "bars"
      } else {
        silent_bar = entrance.last_heard() else (entrance.bar - 1)
        <p class="missing">
          "The source that you chose is silent in bar {silent_bar + 1}, so the rules decide."
        </p>
      }
    }
    if choice is not none {
      <button class="link" on.click={choose(entrance, none)}>"Go back to the rules"</button>
    } else if decision.outcome is not :not_needed {
      <button class="link" on.click={choose(entrance, :no_cue)}>"Give no cue here"</button>
    }
  </div>
}

fn accept(entrance: Entrance, offer: Offer) {
  choose(entrance, :source(desk.score.players[offer.candidate.row].id, offer.length))
}

fn choose(entrance: Entrance, choice: Choice?) {
  desk.change(show => show.choose(entrance.row, entrance.bar, choice))
}
