// Listing, opening, resizing and removing editions. All of this is for editors.
import calls { Edit }
import fields
import time
import server/backend { Now, Staff, Tx }
import ../share/columns { Entry }
import ../share/page_size { PageSize }
import ./access
import ./letters
import ./sample_notices
import ./state { Edition, State }

pub data ListedEdition {
  key id: Text,
  date: time.Date,
  size: PageSize,
  is_sample: Bool,
  is_closed: Bool,
  notices: Int,
  to_review: Int,
}

pub ListedEdition is fields.Fields

// Gives the latest first.
export query list(staff: Staff, db: State) -> List<ListedEdition> {
  db.editions.all().keys().map(id => listed(db, staff, id)).sorted_by(it => it.date).reversed()
}

fn listed(db: State, staff: Staff, id: Str) -> ListedEdition {
  edition = db.edition(id)

  // A closed edition has nothing to review, so the years of those needn't be read.
  entries: List<Entry> = if edition.is_closed() {
    []
  } else {
    access.entries(db.notices, staff, id)
  }

  ListedEdition {
    id,
    date: edition.date,
    size: edition.size,
    is_sample: edition.is_sample,
    is_closed: edition.is_closed(),
    notices: db.notices.count_by(it => it.edition, id),
    to_review: entries.count(entry => entry.standing.needs_review()),
  }
}

export mutation open(
  _: Staff,
  edit db: State,
  edit tx: Tx,
  date: time.Date,
  size: PageSize,
) -> Text {
  if date < time.date(tx.now) { fail calls.invalid("That day has passed.", field: "date") }
  if db.editions.all().values().any(edition => edition.date == date and not edition.is_sample) {
    fail calls.invalid("There's already an edition for that day.", field: "date")
  }

  id = tx.new_id()
  db.editions.insert(id, Edition { date, size })
  id
}

export mutation resize(staff: Staff, edit db: State, id: Text, change: Edit<PageSize>) -> PageSize {
  edition = db.open_edition(id)
  size = change.over(edition.size)
  for entry in access.entries(db.notices, staff, id) {
    if entry.standing.place() is some(place) and place.column >= size.columns {
      fail calls.invalid("Move the notices out of column {place.column + 1} first.")
    }
  }

  db.editions.put(id, Edition { ..edition, size })
  size
}

// This is for a sample, or an edition that was opened by mistake. The editor's own notices go too.
export mutation remove(staff: Staff, edit db: State, edit tx: Tx, id: Text) {
  _ = db.open_edition(id)
  notice_ids = db.notices.all_with_key(it => it.edition, id).keys()
  for done, notice_id in notice_ids {
    invariant only_removed_from(id, staff, old db, db)
    invariant every removed in notice_ids[..done] { db.notices.row(removed) is none }

    if db.notices.get(notice_id)?.owner != tx.user_id {
      fail calls.invalid("Other people have sent notices for this edition, so it can't be removed.")
    }

    if access.notice(db, staff, notice_id).edition_id != id { panic("the index found it there") }
    db.notices.remove(notice_id)
    db.contacts.remove(notice_id)
    letters.cancel(edit db, edit tx, notice_id)
  }

  // The loop missed none, so no notice is left without its edition.
  spec indexed = (old db.notices).rows_with(it => it.edition, id)
  spec left = db.notices.rows_with(it => it.edition, id)
  prove every other: Text { not indexed.has(other) or notice_ids.has(other) }
  prove every other: Text { not left.has(other) }
  db.editions.remove(id)
  db.earlier_pages.remove(id)
}

// Only a sender can write a notice, so the invented ones belong to the editor who loads them.
export mutation open_sample(staff: Staff, edit db: State, edit tx: Tx) -> Text {
  id = tx.new_id()
  size = PageSize { columns: 4, depth: 34 }
  db.editions.insert(id, Edition { date: time.date(tx.now + 96h), size, is_sample: true })
  for sample in sample_notices.all() {
    invariant only_added_to(id, staff, old db, db)

    db.add_notice(edit tx, id, sample.wording, sample.contact)
  }

  id
}

// The proofs of `State.rules` rest on these two.
spec fn only_removed_from(edition_id: Text, staff: Staff, before: State, after: State) -> Bool {
  every id: Text {
    (identical(after.notices.row(id), before.notices.row(id))
        and identical(after.contacts.row(id), before.contacts.row(id)))
      or (after.notices.row(id) is none
        and after.contacts.row(id) is none
        and before.notices.row(id) is some(was)
        and access.as_editor(staff, was).edition_id == edition_id)
  }
}

spec fn only_added_to(edition_id: Text, staff: Staff, before: State, after: State) -> Bool {
  every id: Text {
    if before.notices.row(id) is not none {
      identical(after.notices.row(id), before.notices.row(id))
        and identical(after.contacts.row(id), before.contacts.row(id))
    } else if after.notices.row(id) is some(added) {
      access.as_editor(staff, added).standing is :waiting
        and not access.as_editor(staff, added).is_kept_whole
        and access.as_editor(staff, added).edition_id == edition_id
    }
  }
}
