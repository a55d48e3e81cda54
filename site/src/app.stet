import icons { Icon }
import extra/panes { Pane, Panes }
import widgets/toasts { ToastList }
import widgets/tooltips { Tooltips }
import ./chart/chart { Chart }
import ./chart/clipboard { copy_on_shortcut, paste }
import ./chart/players { PlayersButton }
import ./chart/stillness { hold_still_if_pressed }
import ./chart/tools { BarsPopover, ChartTools }
import ./commands
import ./desk
import ./downloads { hand_over }
import ./music/score { Score }
import ./music/show { Show }
import ./parts/printout { Printout }
import ./parts/results { Results }
import ./rules/rule_list { RuleList }
import ./selection
import ./top_bar { TopBar }

// No handler changes the score's shape without bringing the choices by hand along.
claim never uses Score.insert_bars except [Show.insert_bars]
claim never uses Score.remove_bars except [Show.remove_bars]
claim never uses Score.remove_player except [Show.remove_player]

// Every file goes the way that makes sure of its name.
claim never uses Files.download except [hand_over]

const columns = [
  Pane { label: "Rules", size: 340, least: 300 },
  Pane { label: "Score", least: 560 },
]

const wide_screen = "(min-width: 960px)"

var is_wide = Window.matches_media(wide_screen)

task follow_window {
  loop {
    await Window.wait_for(["resize"])
    if Window.matches_media(wide_screen) == @is_wide { continue }

    // The other layout draws every field afresh, so a number that's being typed is entered first.
    Window.focus("main")
    await next_draw()
    @is_wide = Window.matches_media(wide_screen)
  }
}

view Page() {
  <div
    class="app"
    class.paned={@is_wide}
    on.keydown={
      commands.press(event)
      copy_on_shortcut(event)
    }
    on.paste={if not event.in_text_field { paste(event.text) }}
    // A number that a press on the chart takes, from any field, mustn't move the chart.
    on.change={hold_still_if_pressed()}
    on.focusout={desk.finish_typing()}
  >
    <TopBar/>
    if desk.is_unreadable {
      <p class="alert warning" role="alert">
        "The show that was saved here can't be read, so this is the sample."
      </p>
    }
    <main id="main" tabindex="-1">
      if @is_wide {
        <Panes panes={columns}>
          view pane(index) {
            // digits.stet expects the rules to be directly inside their pane.
            if index == 0 { <RuleList/> } else { <Workspace/> }
          }
        </Panes>
      } else {
        <Workspace/>
        <RuleList/>
      }
    </main>
    <Printout/>
    <Tooltips/>
    <ToastList/>
  </div>
}

view Workspace() {
  <div class="workspace">
    <section id="who-plays" aria-label="Who plays">
      <header class="heading">
        <h2>"Who plays"</h2>
        <p>"Select some bars, then choose how loud they are."</p>
        <PlayersButton/>
        <BarsPopover/>
        if not @is_wide {
          <button class="ghost small" on.click={Window.scroll_to("rules")}>
            <Icon name={icons.arrow_down}/>"Rules"
          </button>
        }
      </header>
      <ChartTools/>
      <Chart/>
    </section>
    <Results/>
  </div>
}
