import widgets/tooltips { Tooltips }
import ./chart/chart { Chart }
import ./chart/tools { BarsPopover, ChartTools }
import ./commands
import ./desk
import ./parts/sheet { Sheet }
import ./selection
import ./top_bar { TopBar }

view Page() {
  <div class="app" on.keydown={commands.press(event)} on.focusout={desk.finish_typing()}>
    <TopBar/>
    if desk.is_unreadable {
      <p class="alert warning" role="alert">
        "The show that was saved here can't be read, so this is the sample."
      </p>
    }
    <main>
      <Workspace/>
    </main>
    <Tooltips/>
  </div>
}

view Workspace() {
  <div class="workspace">
    <section aria-label="Who plays">
      <header class="heading">
        <h2>"Who plays"</h2>
        <p>"Select some bars, then choose how loud they are."</p>
        <BarsPopover/>
      </header>
      <ChartTools/>
      <Chart/>
    </section>
    <Sheet title={desk.show.title} score={desk.score} part={selection.part}/>
  </div>
}
