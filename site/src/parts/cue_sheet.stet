import icons { Icon }
import extra/data_table { DataTable, column }
import ../desk
import ../downloads { hand_over }
import ../words/cue_lines { CueLine, Heading, as_csv, cue_lines, no_source }

pub view CueSheet(on.open: CueLine) {
  live columns = Heading.all.map(
    it => column(it.name, it.label, sortable: it is not :span, filter: it is :part | :source)
  )
  live lines = cue_lines(desk.show, desk.parts)
  live table = data_table.table(@lines, line => "{line.row} {line.leads_to}", @columns)

  <div class="cue-sheet">
    <DataTable table={@table} label="Cue sheet" empty="No entrance needs a cue yet.">
      view cell(line, field) {
        if field == "part" {
          <button
            class="link"
            aria-label="Show {line.part} at bar {line.leads_to + 1}"
            on.click={on.open(line)}
          >
            {line.part}
          </button>
        } else if field == "source" and line.source == no_source {
          <span class="badge danger">{no_source}</span>
        } else {
          "{@table.cell_text(line, field)}"
        }
      }
      view buttons() {
        <button on.click={hand_over(as_csv(@table.matching_rows()), "cue sheet.csv")}>
          <Icon name={icons.download}/>"Download these rows"
        </button>
      }
    </DataTable>
  </div>
}
