import ./desk
import ./parts/sheet { Sheet }

view Page() {
  <main class="flow">
    for part in desk.parts {
      <Sheet title={desk.show.title} score={desk.score} part={part}/>
    }
  </main>
}
