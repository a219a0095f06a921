// Proves that some replies don't depend on what they mustn't show. Nothing calls this code. Each
// function asks twice, and changes a secret in between. access.tests tries every route that way.
import server/backend { Staff, User }
import server/private_rows { Private }
import ./access
import ./closing
import ./notices
import ./printed { Clipping }
import ./state { Contact, Notice, State }

// A refusal could give a secret away too, so those are compared as well.
type Outcome<T, E> = replied(T) | refused(E)

fn outcome<T, E>(ask: fn() -> T fails E) -> Outcome<T, E> {
  :replied(ask() catch refusal { return :refused(refusal) })
}

// Whatever anyone's contact details are, and whether or not there are any, the proof is the same.
pub fn proof_ignores_contacts(
  staff: Staff,
  edit db: State,
  edition_id: Text,
  notice_id: Text,
  other: Private<Contact>?,
) -> ProofOnly<Bool> fails nothing {
  claim result

  before = outcome(() => closing.page_proof(staff, db, edition_id))
  if other is some(contact) {
    db.contacts.put(notice_id, contact)
  } else {
    db.contacts.remove(notice_id)
  }

  after = outcome(() => closing.page_proof(staff, db, edition_id))
  proof_only(identical(before, after))
}

// A reader who asks for any notice gets the same answer if someone else's is added, changed in any
// way or removed, along with its contact details and its clipping.
pub fn notice_ignores_others(
  user: User,
  edit db: State,
  asked_id: Text,
  id: Text,
  other: (Private<Notice>, Private<Contact>, Private<Clipping>?)?,
) -> ProofOnly<Bool> fails nothing {
  claim result

  if db.notices.get(id)?.owner == user.id or other?.0.owner == user.id { return proof_only(true) }
  before = outcome(() => notices.one(user, db, asked_id))
  replace_notice(edit db, id, other)
  after = outcome(() => notices.one(user, db, asked_id))
  proof_only(identical(before, after))
}

// A sender gets the same answer whether or not their notice is marked to be kept whole.
pub fn notice_ignores_mark(user: User, edit db: State, id: Text) -> ProofOnly<Bool> fails nothing {
  claim result

  stored = db.notices.get(id) else return proof_only(true)
  notice = access.own(user, stored) else return proof_only(true)
  if not notice.is_kept_whole { return proof_only(true) }
  before = outcome(() => notices.one(user, db, id))
  db.notices.put(id, Private(user.id, Notice { ..notice, is_kept_whole: false }))
  after = outcome(() => notices.one(user, db, id))
  proof_only(identical(before, after))
}

fn replace_notice(
  edit db: State,
  id: Text,
  other: (Private<Notice>, Private<Contact>, Private<Clipping>?)?,
) {
  db.clippings.remove(id)
  if other is some((notice, contact, printed)) {
    db.notices.put(id, notice)
    db.contacts.put(id, contact)
    if printed is some(clipping) { db.clippings.put(id, clipping) }
  } else {
    db.notices.remove(id)
    db.contacts.remove(id)
  }
}
