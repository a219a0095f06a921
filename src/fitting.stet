// Fitting an edition's whole page at once. All of this is for editors.
import calls { Seen }
import server/backend { Staff }
import ../share/ordering { Ordering }
import ../share/plan
import ../share/plan { Outcome }
import ./access
import ./desk
import ./desk { Desk }
import ./state { State }

// The desk comes in the same reply, so that a plan is drawn with the words that it was made from.
pub data Plans { desk: Desk, a_to_z: Outcome, as_arranged: Outcome }

export query plans(staff: Staff, db: State, edition_id: Text) -> Plans {
  size = db.open_edition(edition_id).size
  current = desk.desk(staff, db, edition_id)
  notices = plan.candidates(current.entries)
  Plans {
    desk: current,
    a_to_z: plan.outcome(notices, :a_to_z, size),
    as_arranged: plan.outcome(notices, :as_arranged, size),
  }
}

// The plan is worked out again here, so one that the edition has outgrown is refused.
export mutation accept(
  staff: Staff,
  edit db: State,
  edition_id: Text,
  ordering: Ordering,
  seen: Seen<Outcome>,
) {
  size = db.open_edition(edition_id).size
  current =
    plan.outcome(plan.candidates(access.entries(db.notices, staff, edition_id)), ordering, size)
  seen.check_unchanged(current, message: "The plan has changed. Please look at it again.")
  :fits(accepted) = current else fail calls.invalid("There's no plan to accept.")
  for at, planned in accepted.notices {
    invariant desk.only_open_standings_differ(staff, old db, db)
    invariant desk.new_cuts_save_a_line(staff, old db, db)

    desk.set_standing(edit db, staff, planned.version.id, accepted.standing(at))
  }
}
