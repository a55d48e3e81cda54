// The selected part, beside the reasons for its cues.
import ../desk
import ../selection
import ./inspector { Inspector }
import ./sheet { Sheet }

pub view Stand() {
  <div class="stand">
    <Sheet
      title={desk.show.title}
      score={desk.score}
      part={selection.part}
      current_bar={selection.cursor.column}
      on.pick={selection.go_to(selection.part.row, value)}
    />
    <Inspector/>
  </div>
}
