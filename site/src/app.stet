import ./chart/chart { Chart }
import ./desk
import ./parts/sheet { Sheet }
import ./selection

view Page() {
  <main class="flow">
    <Chart/>
    <Sheet title={desk.show.title} score={desk.score} part={selection.part}/>
  </main>
}
