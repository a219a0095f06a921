// How an editor cuts notices, puts words back and keeps them whole. All of this is for editors.
import calls { Seen }
import server/backend { Staff }
import server/private_rows { Private }
import ../share/columns
import ../share/columns { Version }
import ../share/proposal
import ../share/proposal { Change }
import ../share/trims
import ./access
import ./deciding
import ./state { Notice, State }

// The proposal is worked out again here, so one that the page's column has outgrown is refused.
export mutation accept(
  staff: Staff,
  edit db: State,
  edition_id: Text,
  column: Size,
  seen: Seen<List<Change>>,
) {
  changes = proposed(db, staff, edition_id, column)
  seen.check_unchanged(changes, message: "That column has changed. Please look at it again.")
  for change in changes {
    invariant deciding.only_open_standings_differ(staff, old db, db)
    invariant deciding.changed_rows_may_be_cut(staff, old db, db)

    set_cuts(edit db, staff, change.version.id, change.to.cuts)
  }
}

fn proposed(db: State, staff: Staff, edition_id: Str, column: Size) -> List<Change> {
  claim if succeeds {
    every change in result { saves_a_line(db, staff, change.version.id, change.to.cuts) }
  }

  stack = columns.column(access.entries(db.notices, staff, edition_id), column)
  proposal.for_column(stack, db.open_edition(edition_id).size.depth)
}

// For an editor who would rather choose. With no cuts, this restores the whole notice.
export mutation choose(staff: Staff, edit db: State, seen: Seen<Version>, cuts: Size) {
  claim if succeeds { deciding.decides_on(seen.value, staff, old db, db) }

  wording = deciding.seen_notice(db, staff, seen).wording
  if cuts > wording.offers.size {
    fail calls.invalid("Its sender hasn't offered that many cuts.")
  }

  if not trims.is_worthwhile(wording, cuts) { fail calls.invalid("That cut wouldn't save a line.") }
  set_cuts(edit db, staff, seen.value.id, cuts)
}

// Marking a notice restores its words, and lifting the mark cuts nothing.
export mutation keep_whole(staff: Staff, edit db: State, seen: Seen<Version>, is_kept_whole: Bool) {
  claim if succeeds { deciding.decides_on(seen.value, staff, old db, db) }
  claim if succeeds {
    (old db.notices).row(seen.value.id) is some(was)
      and db.notices.row(seen.value.id) is some(now)
      and is_marked_as(is_kept_whole, access.as_editor(staff, was), access.as_editor(staff, now))
  }

  notice = deciding.seen_notice(db, staff, seen)
  standing = if is_kept_whole { notice.standing.uncut() } else { copy notice.standing }
  sender = db.notices.get(seen.value.id)?.owner else panic("it has just been found")
  db.notices.put(seen.value.id, Private(sender, Notice { ..notice, standing, is_kept_whole }))
}

spec fn is_marked_as(is_kept_whole: Bool, was: Notice, now: Notice) -> Bool {
  now.is_kept_whole == is_kept_whole
    and now.wording == was.wording
    and now.standing.cuts() == (if is_kept_whole { 0 } else { was.standing.cuts() })
    and now.standing.place() == was.standing.place()
    and now.standing.needs_review() == was.standing.needs_review()
}

fn set_cuts(edit db: State, staff: Staff, id: Str, cuts: Size) {
  :approved(place, _) = access.notice(db, staff, id).standing
    else fail calls.invalid("A notice has to be approved and on the page before it's cut.")
  deciding.set_standing(edit db, staff, id, :approved(place, cuts))
}

spec fn saves_a_line(db: State, staff: Staff, id: Str, cuts: Size) -> Bool {
  if db.notices.row(id) is some(saved) {
    trims.may_be_cut(access.as_editor(staff, saved).wording, cuts)
  }
}
