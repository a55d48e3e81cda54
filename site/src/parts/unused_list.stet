// The count of the choices by hand that aren't in use, which opens a list of them.
import icons { Icon }
import widgets/menus
import ../desk
import ../music/unused { Reason, Unused, unused_choices }

table reason_words(reason: Reason) -> Str {
  :no_entrance   => "There's no entrance there"
  :no_room       => "There's no room"
  :silent_source => "The source is silent"
}

pub view UnusedList(on.open: Unused) {
  live unused = unused_choices(desk.show, desk.parts)

  if @unused.is_empty() { return }

  <menus.Popover class="ghost small unused" popup_label="Unused choices">
    view label() {
      <Icon name={icons.pin_off}/> "{@unused.size.with_noun("choice is", "choices are")} unused"
    }
    <ul id="unused-choices">
      for choice in @unused key "{choice.row} {choice.bar} {choice.is_signpost}" {
        <Line
          choice={choice}
          on.open={
            menus.close_popover()
            on.open(choice)
          }
        />
      }
    </ul>
  </menus.Popover>
}

view Line(choice: Unused, on.open) {
  place = place_of(choice)

  <li>
    <div>
      <button class="link" aria-label="Show {place}" on.click={on.open()}>{place}</button>
      <small>{reason_words(choice.reason)}</small>
    </div>
    <button class="small" aria-label="Remove the choice for {place}" on.click={remove(choice)}>
      "Remove"
    </button>
  </li>
}

fn place_of(choice: Unused) -> Text {
  kind = if choice.is_signpost { " (signpost)" } else { "" }
  "{desk.score.players[choice.row].label()}, bar {choice.bar + 1}{kind}"
}

fn remove(choice: Unused) {
  Unused { row, bar, is_signpost, .. } = choice
  desk.change_with_notice("The choice for {place_of(choice)} was removed.", show => {
    if is_signpost { show.set_signpost(row, bar, none) } else { show.choose(row, bar, none) }
  })
}
