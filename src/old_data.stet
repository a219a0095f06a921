// Fills in what older releases didn't save. The server does this each time that it starts, since
// an old backup can be restored at any time. No user is calling, and nothing is being served yet.
//
// Old data also rests on these, which keep it reading as it did:
// - share/punctuation/releases.stet has the older rules for tidying.
// - share/first_widths.stet has the widths that older editions closed with.
// - `words.count_for_saved_passages` and blanks.stet let older notices open.
// - share/as_printed.tests has fingerprints, and other_release.tests writes such data for scenes.
import server/jobs { Queue }
import server/rules
import server/store
import ./letters
import ./letters { Letters }
import ./state { database, State }

pub fn bring_up_to_date() {
  save_missing_proofs()
  record_given_up_letters()
}

// Older releases closed an edition without saving its proof, so it's set in the widths that they
// had.
fn save_missing_proofs() {
  for id in database.state().editions.all().keys() {
    if not lacks_proof(database.state(), id) { continue }
    database.change(rules.no_caller(), (db, _) => {
      if lacks_proof(db, id) { db.save_proof(id, :first) }
    })
  }
}

fn lacks_proof(db: State, edition_id: Str) -> Bool {
  db.editions.get(edition_id)?.closed_at is not none and not db.proofs.has(edition_id)
}

// Older releases left it to the queue to give a letter up, and that keeps those for 30 days.
fn record_given_up_letters() {
  failed = store.read_state(database.jobs(), queued => {
    queued.stuck(Letters {}, most: queued.count(Letters {}) + queued.count_given_up(Letters {}))
  }) catch e {
    Log.line("couldn't read the letters that failed: {e}")
    return
  }

  for job in failed {
    if not job.is_given_up { continue }
    database.change(rules.no_caller(), (db, tx) => {
      if Letters {}.cancel(edit tx, job) { letters.record(edit db, edit tx, job.value, :given_up) }
    })
  }
}
