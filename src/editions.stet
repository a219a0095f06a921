// Opening and listing editions. All of this is for editors.
import calls
import fields
import time
import server/backend { Now, Staff, Tx }
import ../share/page_size { PageSize }
import ./state { Edition, State }

pub data ListedEdition { key id: Text, date: time.Date, size: PageSize }

pub ListedEdition is fields.Fields

// Gives the latest first.
export query list(_: Staff, db: State) -> List<ListedEdition> {
  listed = db.editions.all().map(row => {
    edition = row.value()
    ListedEdition { id: row.key(), date: edition.date, size: edition.size }
  })

  listed.sorted_by(edition => edition.date).reversed()
}

export mutation open(
  _: Staff,
  edit db: State,
  edit tx: Tx,
  date: time.Date,
  size: PageSize,
) -> Text {
  if date < time.date(tx.now) { fail calls.invalid("That day has passed.", field: "date") }
  if db.editions.all().values().any(edition => edition.date == date) {
    fail calls.invalid("There's already an edition for that day.", field: "date")
  }

  id = tx.new_id()
  db.editions.insert(id, Edition { date, size })
  id
}
