// Fitting an edition's whole page at once. All of this is for editors.
import calls { Seen }
import server/backend { Staff, Tx }
import ../share/ordering { Ordering }
import ../share/plan
import ../share/plan { Candidate, Outcome, Planned }
import ../share/trims
import ./access
import ./deciding
import ./desk
import ./desk { Desk }
import ./earlier_page { EarlierPage }
import ./state { Notices, State, for_editors }

// The desk comes in the same reply, so that a plan is drawn with the words that it was made from.
pub data Plans { desk: Desk, a_to_z: Outcome, as_arranged: Outcome }

export query plans(staff: Staff, db: State, edition_id: Text) -> Plans {
  size = db.open_edition(edition_id).size
  current = desk.desk(staff, db, edition_id)
  notices = plan.candidates(current.entries)
  Plans {
    desk: current,
    a_to_z: plan.outcome(plan.in_order(notices, :a_to_z), size),
    as_arranged: plan.outcome(plan.in_order(notices, :as_arranged), size),
  }
}

// The plan is worked out again here, so one that the edition has outgrown is refused.
export mutation accept(
  staff: Staff,
  edit db: State,
  edit tx: Tx,
  edition_id: Text,
  ordering: Ordering,
  seen: Seen<Outcome>,
) {
  claim if succeeds {
    saved = to_fit((old db).notices, staff, edition_id, ordering)
    plan.is_outcome_for(seen.value, saved, (old db).edition(edition_id).size)
  }

  claim if succeeds {
    seen.value is :fits(shown) and are_as_planned(shown.notices, staff, old db, db)
  }

  // Unless the plan was already in place, the whole page is saved as it was, for an undo. No other
  // edition's undo changes.
  claim if succeeds {
    if is_in_place(seen.value, edition_id, staff, old db.notices) {
      identical(db.earlier_pages, old db.earlier_pages)
    } else {
      db.earlier_pages.row(edition_id) is some(saved)
        and is_page_of(access.as_editor(staff, saved), edition_id, staff, old db.notices)
        and has_no_revision(edition_id, staff, old db.notices)
    }
  }

  claim db.earlier_pages.differs_only_at(old db.earlier_pages, edition_id)

  // An editor never loses an undo to a plan that did nothing.
  claim if succeeds and (every id: Text { db.notices.row(id) == (old db.notices).row(id) }) {
    identical(db.earlier_pages, old db.earlier_pages)
  }

  // It changes nothing but where this edition's notices stand, and leaves out or brings back none.
  claim identical(db.editions, old db.editions)
    and if succeeds { db.edition(edition_id).closed_at is none }
  claim if succeeds { deciding.only_open_standings_differ(staff, old db, db) }
  claim if succeeds {
    seen.value is :fits(shown) and every planned in shown.notices {
      is_to_fit(planned.version.id, edition_id, staff, old db.notices)
    }
  }

  current = outcome_now(db, staff, edition_id, ordering)
  seen.check_unchanged(current, message: "The plan has changed. Please look at it again.")
  :fits(accepted) = current else fail calls.invalid("There's no plan to accept.")
  if not is_in_place(current, edition_id, staff, db.notices) {
    earlier = page_now(db.notices, staff, edition_id, tx.new_id())
    db.earlier_pages.put(edition_id, for_editors(earlier))
  }

  for at, planned in accepted.notices {
    invariant deciding.only_open_standings_differ(staff, old db, db)
    invariant deciding.changed_rows_may_be_cut(staff, old db, db)
    invariant are_as_planned(accepted.notices[..at], staff, old db, db)

    deciding.set_standing(edit db, staff, planned.version.id, accepted.standing(at))
  }
}

pub fn is_in_place(outcome: Outcome, edition_id: Str, staff: Staff, notices: Notices) -> Bool {
  outcome is :fits(found) and found.is_in_place(access.entries(notices, staff, edition_id))
}

fn page_now(notices: Notices, staff: Staff, edition_id: Str, plan_id: Str) -> EarlierPage {
  claim is_page_of(result, edition_id, staff, notices)

  EarlierPage(plan_id, access.entries(notices, staff, edition_id))
}

fn outcome_now(db: State, staff: Staff, edition_id: Str, ordering: Ordering) -> Outcome {
  claim if succeeds {
    saved = to_fit(db.notices, staff, edition_id, ordering)
    plan.is_outcome_for(result, saved, db.edition(edition_id).size)
  }

  claim if succeeds and result is :fits(found) {
    found.notices.all_distinct(planned => planned.version.id)
      and every planned in found.notices { may_be_made(planned, staff, db) }
  }

  claim if succeeds and result is :fits(found) {
    has_no_revision(edition_id, staff, db.notices) and every planned in found.notices {
      is_to_fit(planned.version.id, edition_id, staff, db.notices)
    }
  }

  size = db.open_edition(edition_id).size
  notices = to_fit(db.notices, staff, edition_id, ordering)
  outcome = plan.outcome(notices, size)
  prove if outcome is :fits(found) {
    every at, planned in found.notices {
      planned.version == notices[at].entry.version()
        and notices[at].item.choices.has(planned.spot.trim)
    }
  }

  outcome
}

fn to_fit(notices: Notices, staff: Staff, edition_id: Str, ordering: Ordering) -> List<Candidate> {
  // These are the edition's notices as they're saved, once each, less those that are left out.
  claim is_permutation(
    result.map(it => it.entry),
    access.entries(notices, staff, edition_id).filter(entry => entry.standing is not :left_out(_)),
  )
  claim every it in result {
    plan.is_item_of(it.item, it.entry)
      and is_to_fit(it.entry.id, edition_id, staff, notices)
      and notices.row(it.entry.id) is some(saved)
      and it.entry == access.as_editor(staff, saved).entry(it.entry.id)
  }

  claim result.all_distinct(it => it.entry.id)

  plan.in_order(plan.candidates(access.entries(notices, staff, edition_id)), ordering)
}

spec fn is_to_fit(id: Text, edition_id: Str, staff: Staff, notices: Notices) -> Bool {
  notices.row(id) is some(saved)
    and access.as_editor(staff, saved).edition_id == edition_id
    and access.as_editor(staff, saved).standing is not :left_out(_)
}

spec fn may_be_made(planned: Planned, staff: Staff, db: State) -> Bool {
  db.notices.row(planned.version.id) is some(saved)
    and access.as_editor(staff, saved).revision == planned.version.revision
    and trims.may_be_cut(access.as_editor(staff, saved).wording, planned.spot.trim.cuts)
}

// These notices have the version, the place and the cuts that were shown, and no other has changed.
spec fn are_as_planned(shown: [Planned], staff: Staff, before: State, after: State) -> Bool {
  (every at, planned in shown {
    after.notices.row(planned.version.id) is some(saved)
      and access.as_editor(staff, saved).revision == planned.version.revision
      and access.as_editor(staff, saved).standing is :approved(place, cuts)
      and place.column == planned.spot.column
      and place.order == [at]
      and cuts == planned.spot.trim.cuts
  })
    and every id: Text {
      identical(after.notices.row(id), before.notices.row(id))
        or any planned in shown { planned.version.id == id }
    }
}

spec fn is_page_of(earlier: EarlierPage, edition_id: Str, staff: Staff, notices: Notices) -> Bool {
  every id: Text {
    if notices.row(id) is some(saved) and access.as_editor(staff, saved).edition_id == edition_id {
      earlier.holds(access.as_editor(staff, saved).entry(id))
    } else {
      not earlier.notices.has(id)
    }
  }
}

spec fn has_no_revision(edition_id: Str, staff: Staff, notices: Notices) -> Bool {
  every id: Text {
    if notices.row(id) is some(saved) and access.as_editor(staff, saved).edition_id == edition_id {
      access.as_editor(staff, saved).standing is not :revised(_)
    }
  }
}
