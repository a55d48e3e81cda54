// The parts on paper, each beginning on a sheet of its own.
import icons { Icon }
import widgets/menus { Menu, MenuItem }
import ../desk
import ../selection
import ./sheet { Sheet }

type Printing = nothing | selected_part | all_parts

// The printout is only drawn while it's needed, since a long show's would slow every edit.
var printing = Printing.nothing

// The browser's own Print command gets all the parts.
task follow_printing {
  loop {
    await Window.wait_for(["beforeprint"])
    if @printing is :nothing { @printing = :all_parts }
    await Window.wait_for(["afterprint"])
    @printing = :nothing
  }
}

action print(chosen: Printing) {
  skip if running

  @printing = chosen
  await next_draw()
  Window.print()
}

pub view PrintMenu() {
  <Menu class="ghost">
    view label() { <Icon name={icons.printer}/> "Print" }
    <MenuItem on.click={print(:selected_part)}>
      "Only {desk.score.players[selection.part.row].label()}"
    </MenuItem>
    <MenuItem on.click={print(:all_parts)}>"All the parts"</MenuItem>
  </Menu>
}

pub view Printout() {
  <div class="printout">
    match @printing {
      :nothing => {}
      :selected_part => <Sheet title={desk.show.title} score={desk.score} part={selection.part}/>
      :all_parts => for part in desk.parts {
        <Sheet title={desk.show.title} score={desk.score} part={part}/>
      }
    }
  </div>
}
