// What an editor does with an edition's notices. All of this is for editors.
import calls { Seen }
import time
import server/backend { Staff, Tx }
import ../share/columns
import ../share/columns { Entry, Version }
import ../share/filling
import ../share/page_size { PageSize }
import ../share/standing { Reason, Standing }
import ../share/typeset { Setting }
import ./access
import ./deciding
import ./letters
import ./state { Delivery, State }

pub data Desk {
  key id: Text,
  date: time.Date,
  size: PageSize,
  is_sample: Bool,
  is_closed: Bool,
  entries: List<Entry>,
  printed: Map<Text, Setting>,      // A closed edition's lines, by notice id.
  plan_to_undo: Text?,              // The id of the latest plan, while it can be undone.
  deliveries: Map<Text, Delivery>,  // What became of the letters about leaving out, by notice id.
}

pub data Sender { name: Text, phone: Text, email: Text }

export query desk(staff: Staff, db: State, id: Text) -> Desk {
  (edition, entries) = (db.edition(id), access.entries(db.notices, staff, id))
  Desk {
    id,
    date: edition.date,
    size: edition.size,
    is_sample: edition.is_sample,
    is_closed: edition.is_closed(),
    printed: access.lines(db, staff, entries),
    deliveries: deliveries_for(db, entries),
    entries,
    plan_to_undo: access.earlier_page(db, staff, id)?.plan_id,
  }
}

fn deliveries_for(db: State, entries: [Entry]) -> Map<Text, Delivery> {
  var found = Map<Text, Delivery>()
  for entry in entries {
    if entry.standing is :left_out(_) and db.deliveries.get(entry.id) is some(delivery) {
      found[entry.id] = delivery
    }
  }

  found
}

export query sender(staff: Staff, db: State, notice_id: Text) -> Sender {
  contact = access.contact(db, staff, notice_id)
  Sender { name: contact.name, phone: contact.phone, email: contact.email }
}

// Puts a notice above the one that's `before`, or at the foot if that isn't in the column. This
// approves one that wasn't on the page, but one that has been revised there still has to be read.
export mutation place(
  staff: Staff,
  edit db: State,
  seen: Seen<Version>,
  column: Size,
  before: Text?,
) {
  claim if succeeds { deciding.decides_on(seen.value, staff, old db, db) }

  deciding.set_standing(edit db, staff, seen.value.id, standing_at(db, staff, seen, column, before))
}

fn standing_at(
  db: State,
  staff: Staff,
  seen: Seen<Version>,
  column: Size,
  before: Text?,
) -> Standing {
  notice = deciding.seen_notice(db, staff, seen)
  if column >= db.edition(notice.edition_id).size.columns {
    fail calls.invalid("The page has no such column.")
  }

  others =
    access.entries(db.notices, staff, notice.edition_id).filter(entry => entry.id != seen.value.id)
  notice.standing.moved_to(columns.place_before(others, column, before))
}

// Approves all the notices that are waiting, and gives an empty page its first layout.
export mutation lay_out(staff: Staff, edit db: State, edition_id: Text, seen: Seen<List<Version>>) {
  size = db.open_edition(edition_id).size
  entries = access.entries(db.notices, staff, edition_id)
  if entries.any(entry => entry.standing.place() is not none) {
    fail calls.invalid("There are already notices on the page.")
  }

  waiting = entries.filter(entry => entry.standing is :waiting)
  seen.check_unchanged(waiting.map(entry => entry.version()))
  for (id, spot) in filling.share_out(waiting, size) {
    invariant deciding.only_open_standings_differ(staff, old db, db)
    invariant deciding.changed_rows_may_be_cut(staff, old db, db)

    deciding.set_standing(edit db, staff, id, :approved(spot, 0))
  }
}

export mutation approve_revision(staff: Staff, edit db: State, seen: Seen<Version>) {
  claim if succeeds { deciding.decides_on(seen.value, staff, old db, db) }

  match deciding.seen_notice(db, staff, seen).standing {
    :revised(place) => deciding.set_standing(edit db, staff, seen.value.id, :approved(place, 0))
    :approved(_, _) => {}
    :waiting | :left_out(_) => fail calls.invalid("That notice is no longer on the page.")
  }
}

// Returns a notice to those that are waiting, with all its words.
export mutation take_off(staff: Staff, edit db: State, seen: Seen<Version>) {
  claim if succeeds { deciding.decides_on(seen.value, staff, old db, db) }

  _ = deciding.seen_notice(db, staff, seen)
  deciding.set_standing(edit db, staff, seen.value.id, :waiting)
}

// The sender is told at once, while there may still be time to do something about it.
export mutation leave_out(
  staff: Staff,
  edit db: State,
  edit tx: Tx,
  seen: Seen<Version>,
  reason: Reason,
) {
  claim if succeeds { deciding.decides_on(seen.value, staff, old db, db) }

  id = seen.value.id
  _ = deciding.seen_notice(db, staff, seen)
  deciding.set_standing(edit db, staff, id, :left_out(reason))
  letters.tell_sender(edit db, staff, edit tx, id)
}
