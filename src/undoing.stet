// Undoing the latest plan that was accepted for an edition. This is for editors.
import calls { Seen }
import server/backend { Staff, Tx }
import ../share/ordering { Ordering }
import ../share/page_size { PageSize }
import ../share/plan { Outcome }
import ../share/standing { Standing }
import ../share/trims
import ../share/undo_refusal { not_the_latest }
import ./access
import ./deciding
import ./earlier_page { EarlierPage }
import ./fitting
import ./state { State }

// The editor names only the plan, since whatever has been done by hand since is undone with it.
export mutation undo(staff: Staff, edit db: State, edition_id: Text, seen: Seen<Text>) {
  claim if succeeds {
    (old db.earlier_pages).row(edition_id) is some(saved)
      and access.as_editor(staff, saved).plan_id == seen.value
      and are_undone(access.as_editor(staff, saved), edition_id, staff, old db, db)
  }

  // No notice's words, version or mark changes.
  claim if succeeds { deciding.only_open_standings_differ(staff, old db, db) }

  // It's only refused after closing, for a plan that isn't the one to undo, or for a column.
  claim if is_allowed(edition_id, seen.value, staff, old db) { succeeds }

  // It can't be undone twice, and no size changes, and nor does another edition's undo.
  claim if succeeds { db.earlier_pages.row(edition_id) is none }
  claim db.earlier_pages.differs_only_at(old db.earlier_pages, edition_id)
  claim identical(db.editions, old db.editions)

  size = db.open_edition(edition_id).size
  earlier = access.earlier_page(db, staff, edition_id)
    else fail calls.invalid("There's no plan to undo. The latest may have been undone already.")
  seen.check_unchanged(earlier.plan_id, message: not_the_latest)

  entries = access.entries(db.notices, staff, edition_id)
  standings = entries.map(entry => earlier.standing(entry))
  check_columns(standings, size)
  for at, entry in entries {
    invariant deciding.only_open_standings_differ(staff, old db, db)
    invariant deciding.changed_rows_may_be_cut(staff, old db, db)
    invariant every done in 0..at {
      db.notices.row(entries[done].id) is some(saved)
        and access.as_editor(staff, saved).standing == standings[done]
    }

    invariant every id: Text {
      identical(db.notices.row(id), (old db.notices).row(id)) or any it in entries { it.id == id }
    }

    deciding.set_standing(edit db, staff, entry.id, standings[at])
  }

  db.earlier_pages.remove(edition_id)
}

fn check_columns(standings: [Standing], size: PageSize) {
  claim succeeds == every standing in standings {
    if standing.place() is some(place) { place.column < size.columns }
  }

  dropped = standings.filter_map(it => it.place()?.column).filter(column => column >= size.columns)
  if dropped.is_empty() { return }

  names = Set.of(dropped.sorted()).map(column => "column {column + 1}").join(" and ")
  fail calls.invalid("Undoing needs {names}, which the page no longer has. Widen the page first.")
}

// Each of this edition's notices is as undoing makes it, in a column that the page has, and no
// other notice has changed.
spec fn are_undone(
  earlier: EarlierPage,
  edition_id: Text,
  staff: Staff,
  before: State,
  after: State,
) -> Bool {
  every id: Text {
    if before.notices.row(id) is some(was)
        and access.as_editor(staff, was).edition_id == edition_id {
      after.notices.row(id) is some(now)
        and earlier.is_undone(
          access.as_editor(staff, was).entry(id),
          access.as_editor(staff, now).standing,
        )
        and if access.as_editor(staff, now).standing.place() is some(place) {
          before.editions.row(edition_id) is some(edition) and place.column < edition.size.columns
        }
    } else {
      identical(after.notices.row(id), before.notices.row(id))
    }
  }
}

spec fn is_allowed(edition_id: Text, plan_id: Text, staff: Staff, db: State) -> Bool {
  db.editions.row(edition_id) is some(edition)
    and edition.closed_at is none
    and db.earlier_pages.row(edition_id) is some(saved)
    and access.as_editor(staff, saved).plan_id == plan_id
    and every id, was in access.as_editor(staff, saved).notices {
      if db.notices.row(id) is some(stored)
          and access.as_editor(staff, stored).standing is not :left_out(_) {
        was.place.column < edition.size.columns
      }
    }
}

// Undoing straight after accepting a plan that wasn't in place works, and leaves every notice as it
// was. Nothing calls this.
pub fn undo_reverses_accepting(
  staff: Staff,
  edit db: State,
  edit tx: Tx,
  edition_id: Text,
  ordering: Ordering,
  seen: Seen<Outcome>,
) -> ProofOnly<Bool> fails nothing {
  claim if is_sound(edition_id, staff, old db) { result }

  spec before = db
  if fitting.is_in_place(seen.value, edition_id, staff, db.notices) { return proof_only(true) }
  fitting.accept(staff, edit db, edit tx, edition_id, ordering, seen) catch _ {
    return proof_only(true)
  }

  earlier = access.earlier_page(db, staff, edition_id) else return proof_only(false)
  prove if is_sound(edition_id, staff, before) {
    is_allowed(edition_id, earlier.plan_id, staff, db)
  }

  undo(staff, edit db, edition_id, Seen.of(earlier.plan_id)) catch _ { return proof_only(false) }
  prove if is_sound(edition_id, staff, before) { have_same_standings(staff, before, db) }
  proof only_standings_could_differ(staff, before, db)
  proof_only(every id: Text { db.notices.row(id) == before.notices.row(id) })
}

spec fn have_same_standings(staff: Staff, before: State, after: State) -> Bool {
  every id: Text {
    if before.notices.row(id) is some(was) {
      after.notices.row(id) is some(now)
        and access.as_editor(staff, now).standing == access.as_editor(staff, was).standing
    }
  }
}

proof fn only_standings_could_differ(staff: Staff, before: State, after: State) {
  require deciding.only_open_standings_differ(staff, before, after)
  claim if have_same_standings(staff, before, after) {
    every id: Text { after.notices.row(id) == before.notices.row(id) }
  }
}

// Each notice on the page is in a column that the page has, and its cuts save a line.
spec fn is_sound(edition_id: Text, staff: Staff, db: State) -> Bool {
  every id: Text {
    if db.notices.row(id) is some(stored) {
      notice = access.as_editor(staff, stored)
      if notice.edition_id == edition_id and notice.standing is :approved(place, cuts) {
        db.editions.row(edition_id) is some(edition)
          and place.column < edition.size.columns
          and trims.may_be_cut(notice.wording, cuts)
      }
    }
  }
}
