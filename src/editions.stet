// Opening and listing editions. All of this is for editors.
import calls
import fields
import time
import server/backend { Now, Staff, Tx }
import ../share/page_size { PageSize }
import ./access
import ./sample_notices
import ./state { Edition, State }

pub data ListedEdition { key id: Text, date: time.Date, size: PageSize, is_sample: Bool }

pub ListedEdition is fields.Fields

// Gives the latest first.
export query list(_: Staff, db: State) -> List<ListedEdition> {
  listed = db.editions.all().map(row => {
    edition = row.value()
    ListedEdition {
      id: row.key(),
      date: edition.date,
      size: edition.size,
      is_sample: edition.is_sample,
    }
  })

  listed.sorted_by(edition => edition.date).reversed()
}

export mutation open(
  _: Staff,
  edit db: State,
  edit tx: Tx,
  date: time.Date,
  size: PageSize,
) -> Text {
  if date < time.date(tx.now) { fail calls.invalid("That day has passed.", field: "date") }
  if db.editions.all().values().any(edition => edition.date == date and not edition.is_sample) {
    fail calls.invalid("There's already an edition for that day.", field: "date")
  }

  id = tx.new_id()
  db.editions.insert(id, Edition { date, size })
  id
}

// Only a sender can write a notice, so the invented ones belong to the editor who loads them.
export mutation open_sample(staff: Staff, edit db: State, edit tx: Tx) -> Text {
  id = tx.new_id()
  size = PageSize { columns: 4, depth: 34 }
  db.editions.insert(id, Edition { date: time.date(tx.now + 96h), size, is_sample: true })
  for sample in sample_notices.all() {
    invariant only_added_to(id, staff, old db, db)

    db.add_notice(edit tx, id, sample.wording, sample.contact)
  }

  id
}

// The proofs of `State.rules` rest on this.
spec fn only_added_to(edition_id: Text, staff: Staff, before: State, after: State) -> Bool {
  every id: Text {
    if before.notices.row(id) is not none {
      identical(after.notices.row(id), before.notices.row(id))
        and identical(after.contacts.row(id), before.contacts.row(id))
    } else if after.notices.row(id) is some(added) {
      access.as_editor(staff, added).standing is :waiting
        and access.as_editor(staff, added).edition_id == edition_id
    }
  }
}
