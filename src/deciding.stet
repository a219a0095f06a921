// What an editor's decisions on notices share, whether at the desk, in a cut, a plan or an undo.
import calls { Seen }
import server/backend { Staff }
import server/private_rows { Private }
import ../share/columns { Version }
import ../share/standing { Stage, Standing }
import ../share/trims
import ./access
import ./state { Notice, State }

// Returns the notice, unless its edition has closed, or it has been revised or has reached another
// stage since it was seen.
pub fn seen_notice(db: State, staff: Staff, seen: Seen<Version>) -> Notice {
  claim if succeeds {
    result.revision == seen.value.revision and result.standing.stage() == seen.value.stage
  }

  notice = access.notice(db, staff, seen.value.id)
  _ = db.open_edition(notice.edition_id)
  current = notice.entry(seen.value.id).version()
  is_revised = current.revision != seen.value.revision
  seen.check_unchanged(current, message: what_changed(is_revised, current.stage))
  notice
}

table what_changed(is_revised: Bool, stage: Stage) -> Str {
  true  | _         => "Its sender has just revised that notice. Please read it again."
  false | :waiting  => "That notice has just been returned to waiting."
  false | :on_page  => "That notice has just been put on the page."
  false | :left_out => "That notice has just been left out."
}

pub fn set_standing(edit db: State, staff: Staff, id: Str, standing: Standing) {
  claim db.notices.differs_only_at(old db.notices, id)
  claim if succeeds { only_open_standings_differ(staff, old db, db) }
  claim if succeeds {
    db.notices.row(id) is some(saved) and access.as_editor(staff, saved).standing == standing
  }

  stored = db.notices.get(id) else panic("its caller has just found it")
  notice = access.as_editor(staff, stored)
  _ = db.open_edition(notice.edition_id)
  if notice.is_kept_whole and standing.cuts() > 0 {
    fail calls.invalid("That notice is marked “Keep whole”, so it can't be cut.")
  }

  db.notices.put(id, Private(stored.owner, Notice { ..notice, standing }))
}

// The notice had this wording and was at this stage, and no other notice has changed.
pub spec fn decides_on(version: Version, staff: Staff, before: State, after: State) -> Bool {
  before.notices.row(version.id) is some(saved)
    and access.as_editor(staff, saved).revision == version.revision
    and access.as_editor(staff, saved).standing.stage() == version.stage
    and every id: Text {
      id == version.id or identical(after.notices.row(id), before.notices.row(id))
    }
}

// The proofs of `State.rules` rest on these two, where a mutation decides on several notices.
pub spec fn only_open_standings_differ(staff: Staff, before: State, after: State) -> Bool {
  every id: Text {
    identical(after.notices.row(id), before.notices.row(id))
      or (before.notices.row(id) is some(was)
        and after.notices.row(id) is some(now)
        and now.owner == was.owner
        and access.as_editor(staff, now).wording == access.as_editor(staff, was).wording
        and access.as_editor(staff, now).edition_id == access.as_editor(staff, was).edition_id
        and access.as_editor(staff, now).revision == access.as_editor(staff, was).revision
        and access.as_editor(staff, now).is_kept_whole == access.as_editor(staff, was).is_kept_whole
        and before.editions.row(access.as_editor(staff, was).edition_id)?.closed_at is none)
  }
}

// Each notice that has changed has no cuts, or ones that save a line.
pub spec fn changed_rows_may_be_cut(staff: Staff, before: State, after: State) -> Bool {
  every id: Text {
    if after.notices.row(id) is some(now) {
      notice = access.as_editor(staff, now)
      identical(after.notices.row(id), before.notices.row(id))
        or notice.standing.cuts() == 0
        or trims.may_be_cut(notice.wording, notice.standing.cuts())
    }
  }
}
