// The dialog in which players are added, named, ordered and removed.
import icons { Icon }
import extra/sortable { Sortable }
import widgets/dialog { Dialog }
import ../desk
import ../music/score { Family, Player, max_players }
import ../music/show { Show }

pub view PlayersButton() {
  var is_open = false

  <button class="ghost small" on.click={@is_open = true}>
    <Icon name={icons.users}/>"Players"
  </button>
  if @is_open { <PlayersDialog on.close={@is_open = false}/> }
}

view PlayersDialog(on.close) {
  <Dialog aria-label="Players and singers" on.close={on.close()}>
    <h2>"Players and singers"</h2>
    <Sortable
      class="players"
      label="Score order"
      items={desk.score.players}
      id={player => player.id}
      name={player => player.label()}
      by_handle_only={true}
      on.move={desk.change(show => show.move_player(value.from.index, value.to.index))}
    >
      view row(player) { <PlayerRow player={player}/> }
    </Sortable>
    <footer>
      <button disabled={desk.score.players.size == max_players} on.click={add_player()}>
        <Icon name={icons.plus}/>"Add a player"
      </button>
      <button class="primary" on.click={on.close()}>"Close"</button>
    </footer>
  </Dialog>
}

view PlayerRow(player: Player) {
  fn change(make_change: fn(edit Show, Int), field: Text? = none) {
    row = desk.score.row_of(player.id) else return
    desk.change(show => make_change(edit show, row), field: field)
  }

  <div class="player family-{player.family.name}">
    <input
      id="player-{player.id}"
      aria-label="Name"
      placeholder="Name"
      value={player.name}
      on.input={change((show, row) => show.score.set_name(row, value), field: "name {player.id}")}
    />
    <select
      aria-label="Section of {player.label()}"
      value={player.family}
      on.change={change((show, row) => show.score.set_family(row, value))}
    >
      for family in Family.all { <option value={family.name}>{family.label}</option> }
    </select>
    <button
      class="ghost icon"
      aria-label="Delete {player.label()}"
      disabled={desk.score.players.size == 1}
      on.click={remove_player(player.id)}
    >
      <Icon name={icons.trash_2}/>
    </button>
  </div>
}

fn add_player() {
  desk.change(show => show.score.add_player("", :woodwinds))
  if desk.score.players.last() is some(added) { Window.focus("player-{added.id}") }
}

fn remove_player(id: Int) {
  row = desk.score.row_of(id) else return
  name = desk.score.players[row].label()
  desk.change_with_notice("{name} was deleted.", show => show.remove_player(row))
}
