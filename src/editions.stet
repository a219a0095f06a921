// Opening and listing editions. All of this is for editors.
import calls
import fields
import time
import server/backend { Now, Staff, Tx }
import server/private_rows { Private }
import ../share/page_size { PageSize }
import ./sample_notices
import ./state { Contact, Edition, Notice, State }

pub data ListedEdition { key id: Text, date: time.Date, size: PageSize, is_sample: Bool }

pub ListedEdition is fields.Fields

// Gives the latest first.
export query list(_: Staff, db: State) -> List<ListedEdition> {
  listed = db.editions.all().map(row => {
    edition = row.value()
    ListedEdition {
      id: row.key(),
      date: edition.date,
      size: edition.size,
      is_sample: edition.is_sample,
    }
  })

  listed.sorted_by(edition => edition.date).reversed()
}

export mutation open(
  _: Staff,
  edit db: State,
  edit tx: Tx,
  date: time.Date,
  size: PageSize,
) -> Text {
  if date < time.date(tx.now) { fail calls.invalid("That day has passed.", field: "date") }
  if db.editions.all().values().any(edition => edition.date == date and not edition.is_sample) {
    fail calls.invalid("There's already an edition for that day.", field: "date")
  }

  id = tx.new_id()
  db.editions.insert(id, Edition { date, size })
  id
}

// Only a sender can write a notice, so the invented ones belong to the editor who loads them.
export mutation open_sample(_: Staff, edit db: State, edit tx: Tx) -> Text {
  edition_id = tx.new_id()
  size = PageSize { columns: 4, depth: 34 }
  db.editions.insert(edition_id, Edition { date: time.date(tx.now + 96h), size, is_sample: true })
  for i, sample in sample_notices.all() {
    id = tx.new_id()
    email = "{sample.sender.cut(' ').0.lower_ascii()}@example.com"
    contact = Contact { name: sample.sender, phone: "01632 960{100 + i}", email }
    db.notices.insert(id, Private(tx.user_id, Notice { edition_id, wording: sample.wording }))
    db.contacts.insert(id, Private(tx.user_id, contact))
  }

  edition_id
}
