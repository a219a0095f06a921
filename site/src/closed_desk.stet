// What became of each notice in an edition that has closed.
import fields
import extra/data_table
import ../../share/columns { Entry }
import ../../src/desk { Desk }
import ./desk_tray { NotSentMark }

data Outcome { key id: Text, heading: Text, section: Text, outcome: Text, cuts: Int }

Outcome is fields.Fields

fn Outcome.new(entry: Entry) -> Outcome {
  Outcome {
    id: entry.id,
    heading: entry.wording.heading,
    section: entry.wording.section.title,
    outcome: if entry.standing.place() is some(place) {
      "Column {place.column + 1}"
    } else {
      "Left out"
    },
    cuts: entry.standing.cuts(),
  }
}

pub view ClosedDesk(desk: Desk, on.open: Text) {
  live columns = [
    data_table.column("heading", "Notice"),
    data_table.column("section", "Section"),
    data_table.column("outcome", "Place"),
    data_table.column("cuts", "Passages cut"),
  ]
  live table = data_table.table(
    desk.entries.map(entry => Outcome(entry)),
    row => row.id,
    @columns,
    is_paged: false,
  )

  <data_table.Table table={@table} label="Notices" empty="This edition had no notices.">
    view cell(row, field) {
      if field == "heading" {
        <button class="link" on.click={on.open(row.id)}>{row.heading}</button>
        <NotSentMark desk={desk} notice_id={row.id}/>
      } else {
        "{@table.cell_text(row, field)}"
      }
    }
  </data_table.Table>
}
