// Explains the selected signpost or flag, and lets the copyist place signposts by hand.
import icons { Icon }
import ../desk
import ../music/rule { SignpostLength, longest_signpost }
import ../music/signposts { Signpost, SignpostChoice }
import ../selection
import ../words/bars { bar_count, bar_span }
import ../words/reasons { Candidate }
import ../words/signpost_reasons {
  flag_words, no_room, signpost_sources, signpost_verdict, sounding_throughout, waiting_words,
  why_there,
}
import ./candidates { Candidates }

pub view SignpostPanel() {
  live flag = selection.part.flags().first_where(it => it.count.covers(selection.cursor.column))

  (row, bar) = (selection.part.row, selection.cursor.column)

  // Placing or removing a signpost takes away the button that did it. With a tabindex this then
  // gets the focus, so that a keyboard or a screen reader keeps its place.
  <div class="signposts" tabindex="-1">
    if @flag is some(it) { <p class="too-long">{flag_words(it, desk.show)}</p> }
    if selection.signpost is some(signpost) and signpost.placer is :by_rule(_, _) {
      <ByRule row={row} signpost={signpost}/>
    }
    for from in own_at(row, bar) { <ByHand row={row} from={from} key={row}/> }
    if selection.part.is_counted(bar) and desk.show.signpost_at(row, bar) is none {
      <NewSignpost row={row} from={bar} key="{row} {bar}"/>
    }
  </div>
}

// The first bars of the signposts by hand that are selected. One may be waiting inside another.
fn own_at(row: Int, bar: Int) -> List<Int> {
  var found = List<Int>()
  if selection.signpost is some(it) and it.placer is :by_hand and it.cue.from < bar {
    found.push(it.cue.from)
  }

  if desk.show.signpost_at(row, bar) is not none { found.push(bar) }
  found
}

view ByRule(row: Int, signpost: Signpost) {
  entrance = selection.decision?.entrance else return
  length = SignpostLength.of(signpost.cue.bar_count()) else panic("it has its rule's length")

  <Verdict signpost={signpost}/>
  <Sources
    row={row}
    from={signpost.cue.from}
    length={length}
    candidates={signpost_sources(desk.show, entrance, signpost)}
    used={signpost.cue.source}
  />
}

view ByHand(row: Int, from: Int) {
  choice = desk.show.signpost_at(row, from) else return
  in_use =
    selection.part.signposts().first_where(it => it.placer is :by_hand and it.cue.from == from)

  if in_use is some(signpost) {
    <Verdict signpost={signpost}/>
  } else {
    <p class="waiting">{waiting_words(desk.score, selection.part, from, choice)}</p>
  }
  <div class="controls">
    <Length
      length={choice.length}
      on.change={set(row, from, SignpostChoice { ..choice, length: value })}
    />
    <button class="link" on.click={set(row, from, none)}>"Remove this signpost"</button>
  </div>
  <Sources
    row={row}
    from={from}
    length={choice.length}
    candidates={sounding_throughout(desk.score, from, choice.length)}
    used={desk.score.row_of(choice.source)}
  />
}

view NewSignpost(row: Int, from: Int) {
  var is_open = false
  var length: SignpostLength = 2

  <button class="ghost small" aria-expanded={@is_open} on.click={@is_open = not @is_open}>
    <Icon name={icons.signpost}/>"Place a signpost at bar {from + 1}"
  </button>
  if @is_open {
    <div class="controls"><Length length={@length} on.change={@length = value}/></div>
    if not selection.part.has_room_for_signpost(from, @length) {
      <p class="waiting">"{no_room}, so it would wait among the unused choices."</p>
    }
    <Sources
      row={row}
      from={from}
      length={@length}
      candidates={sounding_throughout(desk.score, from, @length)}
      used={none}
    />
  }
}

view Verdict(signpost: Signpost) {
  <p class="placed">{signpost_verdict(signpost, desk.show)}</p>
  <p class="why">{why_there(signpost, desk.show)}</p>
}

view Length(length: SignpostLength, on.change: SignpostLength) {
  <select aria-label="Bars of this signpost" value={length} on.change={on.change(value)}>
    for bars in 1..=longest_signpost { <option value="{bars}">{bar_count(bars)}</option> }
  </select>
}

view Sources(row: Int, from: Int, length: SignpostLength, candidates: [Candidate], used: Int?) {
  if candidates.is_empty() {
    <p class="muted">"Nobody sounds throughout {bar_span(from, from + length)}."</p>
  } else {
    <Candidates
      aria-label="Possible sources of the signpost"
      candidates={candidates}
      from={from}
      to={from + length}
      used={used}
      purpose="for the signpost"
      on.use={
        source = desk.score.players[candidates[value].row].id
        set(row, from, SignpostChoice { source, length })
      }
    />
  }
}

// The change may take the signpost out of the part, and then only its first bar leads to it.
fn set(row: Int, from: Int, choice: SignpostChoice?) {
  desk.change(show => show.set_signpost(row, from, choice))
  selection.go_to(row, from)
}
