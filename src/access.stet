// Who may see what. Notices, contact details, earlier pages and what was printed are private rows,
// and an export can only see inside them through this file. One that takes `Staff` is for editors
// alone.
import calls
import server/backend { Staff, User }
import server/private_rows { Private }
import ../share/columns { Entry }
import ../share/typeset { Setting }
import ./earlier_page { EarlierPage }
import ./roles { Role }
import ./state
import ./state { Contact, Edition, Notice, Notices, State }

// ## Readers

// A sample isn't printed, so only an editor may know of it or send to it.
pub fn may_send_to(rank: Int, edition: Edition) -> Bool {
  not edition.is_sample or rank >= Role.editor.rank()
}

// Returns none if the row is someone else's.
pub fn own<T>(user: User, stored: Private<T>) -> read T? {
  from stored

  claim (result is not none) == (stored.owner == user.id)

  stored.read(private_rows.read_as(user.id))
}

// Someone else's notice gets the same answer as one that doesn't exist.
const not_yours = "We can't find that notice. It may have been withdrawn."

pub fn own_notice(db: State, user: User, id: Str) -> Notice {
  stored = db.notices.get(id) else fail calls.not_found(not_yours)
  own(user, stored) else fail calls.not_found(not_yours)
}

pub fn own_contact(db: State, user: User, id: Str) -> Contact {
  stored = db.contacts.get(id) else fail calls.not_found(not_yours)
  own(user, stored) else fail calls.not_found(not_yours)
}

// Returns the lines that it closed with, or none while its edition is open.
pub fn own_lines(db: State, user: User, id: Str) -> Setting? {
  stored = try db.clippings.get(id)
  copy own(user, stored)?.setting
}

// Gives the oldest first.
pub fn own_notice_ids(db: State, user: User) -> List<Text> {
  db.notices.all_with_key(it => it.sender, user.id).keys()
}

// ## Editors

// Only an editor's call comes with a Staff, and an editor may see everyone's rows.
pub fn as_editor<T>(_: Staff, stored: Private<T>) -> read T {
  from stored

  stored.read(private_rows.read_as(stored.owner)) else panic("that's its owner")
}

const withdrawn = "Its sender has withdrawn that notice."

pub fn notice(db: State, staff: Staff, id: Str) -> Notice {
  stored = db.notices.get(id) else fail calls.not_found(withdrawn)
  as_editor(staff, stored)
}

pub fn contact(db: State, staff: Staff, notice_id: Str) -> Contact {
  stored = db.contacts.get(notice_id) else fail calls.not_found(withdrawn)
  as_editor(staff, stored)
}

// Returns none unless the edition has a plan that can be undone.
pub fn earlier_page(db: State, staff: Staff, edition_id: Str) -> EarlierPage? {
  stored = try db.earlier_pages.get(edition_id)
  copy as_editor(staff, stored)
}

// Gives the lines that each of these notices closed with, by its id.
pub fn lines(db: State, staff: Staff, entries: [Entry]) -> Map<Text, Setting> {
  var found = Map<Text, Setting>()
  for entry in entries {
    stored = db.clippings.get(entry.id) else continue
    found[entry.id] = as_editor(staff, stored).setting
  }

  found
}

// Gives all of an edition's notices, with the oldest first.
pub fn entries(notices: Notices, staff: Staff, edition_id: Str) -> List<Entry> {
  // Each is there once, as it's saved, and no other edition's is.
  claim every entry in result {
    notices.row(entry.id) is some(stored)
      and as_editor(staff, stored).edition_id == edition_id
      and entry == as_editor(staff, stored).entry(entry.id)
  }

  claim every id: Text {
    not is_in_edition(notices, staff, id, edition_id) or any entry in result { entry.id == id }
  }

  claim every i in 0..result.size {
    every j in 0..i { result[i].id != result[j].id }
  }

  claim state.are_entries_of(result, notices, edition_id)

  ids = notices.all_with_key(it => it.edition, edition_id).keys()
  spec indexed = notices.rows_with(it => it.edition, edition_id)
  prove every id in ids { indexed.has(id) }
  prove every id: Text {
    is_in_edition(notices, staff, id, edition_id) == indexed.has(id)
  }

  prove every id: Text { not indexed.has(id) or ids.has(id) }

  ids.map(id => {
    stored = notices.get(id) else panic("the index found it there")
    as_editor(staff, stored).entry(id)
  })
}

spec fn is_in_edition(notices: Notices, staff: Staff, id: Text, edition_id: Str) -> Bool {
  notices.row(id) is some(stored) and as_editor(staff, stored).edition_id == edition_id
}
