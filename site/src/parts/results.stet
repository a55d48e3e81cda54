// What the rules have made of the chart, as one part or as a list of all the cues.
import icons { Icon }
import widgets/tabs { Panel, Tabs }
import ../desk
import ../music/part { cue_count, without_source }
import ../selection
import ./cue_sheet { CueSheet }
import ./stand { Stand }
import ./unused_list { UnusedList }

table Result | label: Str {
  part       | "Player's part"
  cue_sheet  | "All cues"
}

var shown = Result.part

live missing = without_source(desk.parts)
live flags = desk.parts.flat_map(part => part.flags())

fn open_part(row: Int, bar: Int) {
  selection.visit(row, bar)
  @shown = :part
}

// Goes to the first of these rows and bars that's after the cursor, or else starts again.
fn open_next(places: [(Int, Int)]) {
  here = (Int(selection.cursor.line), Int(selection.cursor.column))
  (row, bar) = places.get(places.find_where(place => place > here) else 0) else return
  open_part(row, bar)
}

pub view Results() {
  <div class="strip">
    <Tabs
      id="results"
      aria-label="Results"
      items={Result.all}
      selected={@shown}
      on.select={@shown = value}
    >
      view label(result) { {result.label} }
    </Tabs>
    <span class="summary">"{cue_count(desk.parts).with_noun("cue", "cues")} in all"</span>
    if not @flags.is_empty() {
      <button
        class="ghost small flagged"
        data-tip="Go to the next one"
        on.click={open_next(@flags.map(it => (it.row, it.count.from)))}
      >
        <Icon name={icons.flag}/>
        "{@flags.size.with_noun("count is", "counts are")} too long"
      </button>
    }
    <UnusedList
      on.open={
        open_part(value.row, value.bar)
        Window.scroll_into_view("current-measure")
      }
    />
    if not @missing.is_empty() {
      <button
        class="ghost small trouble"
        data-tip="Go to the next one"
        on.click={open_next(@missing.map(it => (it.row, it.bar)))}
      >
        <Icon name={icons.circle_alert}/>
        "{@missing.size.with_noun("entrance has", "entrances have")} no source"
      </button>
    }
  </div>
  <Panel id="results" class="results">
    match @shown {
      :part => <Stand/>
      :cue_sheet => <CueSheet on.open={open_part(value.row, value.leads_to)}/>
    }
  </Panel>
}
