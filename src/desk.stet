// What an editor does with an edition's notices. All of this is for editors.
import calls { Seen }
import time
import server/backend { Staff, Tx }
import server/private_rows { Private }
import ../share/columns
import ../share/columns { Entry, Version }
import ../share/page_size { PageSize }
import ../share/standing { Reason, Stage, Standing }
import ../share/trims
import ../share/typeset { Setting }
import ./access
import ./letters
import ./state { Delivery, Notice, State }

pub data Desk {
  key id: Text,
  date: time.Date,
  size: PageSize,
  is_sample: Bool,
  is_closed: Bool,
  entries: List<Entry>,
  printed: Map<Text, Setting>,      // A closed edition's lines, by notice id.
  plan_to_undo: Text?,              // The id of the latest plan, while it can be undone.
  deliveries: Map<Text, Delivery>,  // What became of the letters about leaving out, by notice id.
}

pub data Sender { name: Text, phone: Text, email: Text }

export query desk(staff: Staff, db: State, id: Text) -> Desk {
  (edition, entries) = (db.edition(id), access.entries(db.notices, staff, id))
  Desk {
    id,
    date: edition.date,
    size: edition.size,
    is_sample: edition.is_sample,
    is_closed: edition.is_closed(),
    printed: access.lines(db, staff, entries),
    deliveries: deliveries_for(db, entries),
    entries,
    plan_to_undo: access.earlier_page(db, staff, id)?.plan_id,
  }
}

fn deliveries_for(db: State, entries: [Entry]) -> Map<Text, Delivery> {
  var found = Map<Text, Delivery>()
  for entry in entries {
    if entry.standing is :left_out(_) and db.deliveries.get(entry.id) is some(delivery) {
      found[entry.id] = delivery
    }
  }

  found
}

export query sender(staff: Staff, db: State, notice_id: Text) -> Sender {
  contact = access.contact(db, staff, notice_id)
  Sender { name: contact.name, phone: contact.phone, email: contact.email }
}

// Puts a notice above the one that's `before`, or at the foot if that isn't in the column. This
// approves one that wasn't on the page, but one that has been revised there still has to be read.
export mutation place(
  staff: Staff,
  edit db: State,
  seen: Seen<Version>,
  column: Size,
  before: Text?,
) {
  claim if succeeds { decides_on(seen.value, staff, old db, db) }

  set_standing(edit db, staff, seen.value.id, standing_at(db, staff, seen, column, before))
}

fn standing_at(
  db: State,
  staff: Staff,
  seen: Seen<Version>,
  column: Size,
  before: Text?,
) -> Standing {
  notice = seen_notice(db, staff, seen)
  if column >= db.edition(notice.edition_id).size.columns {
    fail calls.invalid("The page has no such column.")
  }

  others =
    access.entries(db.notices, staff, notice.edition_id).filter(entry => entry.id != seen.value.id)
  notice.standing.moved_to(columns.place_before(others, column, before))
}

// Approves all the notices that are waiting, and gives an empty page its first layout.
export mutation lay_out(staff: Staff, edit db: State, edition_id: Text, seen: Seen<List<Version>>) {
  size = db.open_edition(edition_id).size
  entries = access.entries(db.notices, staff, edition_id)
  if entries.any(entry => entry.standing.place() is not none) {
    fail calls.invalid("There are already notices on the page.")
  }

  waiting = entries.filter(entry => entry.standing is :waiting)
  seen.check_unchanged(waiting.map(entry => entry.version()))
  for (id, spot) in columns.share_out(waiting, size) {
    invariant only_open_standings_differ(staff, old db, db)
    invariant new_cuts_save_a_line(staff, old db, db)

    set_standing(edit db, staff, id, :approved(spot, 0))
  }
}

export mutation approve_revision(staff: Staff, edit db: State, seen: Seen<Version>) {
  claim if succeeds { decides_on(seen.value, staff, old db, db) }

  match seen_notice(db, staff, seen).standing {
    :revised(place) => set_standing(edit db, staff, seen.value.id, :approved(place, 0))
    :approved(_, _) => {}
    :waiting | :left_out(_) => fail calls.invalid("That notice is no longer on the page.")
  }
}

// Returns a notice to those that are waiting, with all its words.
export mutation take_off(staff: Staff, edit db: State, seen: Seen<Version>) {
  claim if succeeds { decides_on(seen.value, staff, old db, db) }

  _ = seen_notice(db, staff, seen)
  set_standing(edit db, staff, seen.value.id, :waiting)
}

// The sender is told at once, while there may still be time to do something about it.
export mutation leave_out(
  staff: Staff,
  edit db: State,
  edit tx: Tx,
  seen: Seen<Version>,
  reason: Reason,
) {
  claim if succeeds { decides_on(seen.value, staff, old db, db) }

  id = seen.value.id
  _ = seen_notice(db, staff, seen)
  set_standing(edit db, staff, id, :left_out(reason))
  letters.tell_sender(edit db, staff, edit tx, id)
}

// Returns the notice, unless its edition has closed, or it has been revised or has reached another
// stage since it was seen.
pub fn seen_notice(db: State, staff: Staff, seen: Seen<Version>) -> Notice {
  claim if succeeds {
    result.revision == seen.value.revision and result.standing.stage() == seen.value.stage
  }

  notice = access.notice(db, staff, seen.value.id)
  _ = db.open_edition(notice.edition_id)
  current = notice.entry(seen.value.id).version()
  is_revised = current.revision != seen.value.revision
  seen.check_unchanged(current, message: what_changed(is_revised, current.stage))
  notice
}

table what_changed(is_revised: Bool, stage: Stage) -> Str {
  true  | _         => "Its sender has just revised that notice. Please read it again."
  false | :waiting  => "That notice has just been returned to waiting."
  false | :on_page  => "That notice has just been put on the page."
  false | :left_out => "That notice has just been left out."
}

pub fn set_standing(edit db: State, staff: Staff, id: Str, standing: Standing) {
  claim db.notices.differs_only_at(old db.notices, id)
  claim if succeeds { only_open_standings_differ(staff, old db, db) }
  claim if succeeds {
    db.notices.row(id) is some(saved) and access.as_editor(staff, saved).standing == standing
  }

  stored = db.notices.get(id) else panic("its caller has just found it")
  notice = access.as_editor(staff, stored)
  _ = db.open_edition(notice.edition_id)
  if notice.is_kept_whole and standing.cuts() > 0 {
    fail calls.invalid("That notice is marked “Keep whole”, so it can't be cut.")
  }

  db.notices.put(id, Private(stored.owner, Notice { ..notice, standing }))
}

// The notice had this wording and was at this stage, and no other notice has changed.
pub spec fn decides_on(version: Version, staff: Staff, before: State, after: State) -> Bool {
  before.notices.row(version.id) is some(saved)
    and access.as_editor(staff, saved).revision == version.revision
    and access.as_editor(staff, saved).standing.stage() == version.stage
    and every id: Text {
      id == version.id or identical(after.notices.row(id), before.notices.row(id))
    }
}

// The proofs of `State.rules` rest on these two, where a mutation decides on several notices.
pub spec fn only_open_standings_differ(staff: Staff, before: State, after: State) -> Bool {
  every id: Text {
    identical(after.notices.row(id), before.notices.row(id))
      or (before.notices.row(id) is some(was)
        and after.notices.row(id) is some(now)
        and now.owner == was.owner
        and access.as_editor(staff, now).wording == access.as_editor(staff, was).wording
        and access.as_editor(staff, now).edition_id == access.as_editor(staff, was).edition_id
        and access.as_editor(staff, now).revision == access.as_editor(staff, was).revision
        and access.as_editor(staff, now).is_kept_whole == access.as_editor(staff, was).is_kept_whole
        and before.editions.row(access.as_editor(staff, was).edition_id)?.closed_at is none)
  }
}

pub spec fn new_cuts_save_a_line(staff: Staff, before: State, after: State) -> Bool {
  every id: Text {
    if after.notices.row(id) is some(now) {
      notice = access.as_editor(staff, now)
      identical(after.notices.row(id), before.notices.row(id))
        or notice.standing.cuts() == 0
        or trims.may_be_cut(notice.wording, notice.standing.cuts())
    }
  }
}
