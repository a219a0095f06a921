// Undoing the latest plan that was accepted for an edition. This is for editors.
import calls { Seen }
import server/backend { Staff }
import ../share/columns { Entry }
import ../share/page_size { PageSize }
import ../share/plan
import ./access
import ./desk
import ./earlier_page { EarlierPage }
import ./state { State }

// The editor names only the plan, since whatever has been done by hand since is undone with it.
export mutation undo(staff: Staff, edit db: State, edition_id: Text, seen: Seen<Text>) {
  size = db.open_edition(edition_id).size
  earlier = access.earlier_page(db, staff, edition_id)
    else fail calls.invalid("There's no plan to undo. The latest may have been undone already.")
  seen.check_unchanged(earlier.plan_id, message: plan.not_the_latest)

  entries = access.entries(db.notices, staff, edition_id)
  check_columns(earlier, entries, size)
  for entry in entries {
    desk.set_standing(edit db, staff, entry.id, earlier.standing(entry))
  }

  db.earlier_pages.remove(edition_id)
}

fn check_columns(earlier: EarlierPage, entries: [Entry], size: PageSize) {
  needed = entries.filter_map(entry => earlier.standing(entry).place()?.column)
  dropped = Set.of(needed.filter(column => column >= size.columns).sorted())
  if dropped.is_empty() { return }

  names = dropped.map(column => "column {column + 1}").join(" and ")
  fail calls.invalid("Undoing needs {names}, which the page no longer has. Widen the page first.")
}
