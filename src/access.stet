// Who may see what. Notices and contact details are private rows, and queries and mutations can
// only look inside them through this file. An export that takes `Staff` is for editors alone.
import calls
import server/backend { User }
import server/private_rows { Private }
import ./state { Contact, Notice, State }

// Returns none if the row is someone else's.
pub fn own<T>(user: User, stored: Private<T>) -> read T? {
  from stored

  claim (result is not none) == (stored.owner == user.id)

  stored.read(private_rows.read_as(user.id))
}

// Someone else's notice gets the same answer as one that doesn't exist.
const not_yours = "We can't find that notice. It may have been withdrawn."

pub fn own_notice(db: State, user: User, id: Str) -> Notice {
  stored = db.notices.get(id) else fail calls.not_found(not_yours)
  own(user, stored) else fail calls.not_found(not_yours)
}

pub fn own_contact(db: State, user: User, id: Str) -> Contact {
  stored = db.contacts.get(id) else fail calls.not_found(not_yours)
  own(user, stored) else fail calls.not_found(not_yours)
}

// Gives the oldest first.
pub fn own_notice_ids(db: State, user: User) -> List<Text> {
  db.notices.all_with_key(it => it.sender, user.id).keys()
}
