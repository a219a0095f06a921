// The proof of an edition's page, and closing it. All of this is for editors.
import calls { Seen }
import time
import server/backend { Staff, Tx }
import ../share/columns
import ../share/columns { Entry }
import ../share/page_size { PageSize }
import ./access
import ./letters
import ./printed
import ./printed { Page, PrintedNotice }
import ./state
import ./state { Edition, State }

// `obstacles` are what has to be done before the edition can close.
pub data Proof {
  date: time.Date,
  size: PageSize,
  is_sample: Bool,
  is_closed: Bool,
  columns: List<List<PrintedNotice>>,
  obstacles: List<Text>,
}

fn Proof.new(edition: Edition, take page: Page, take obstacles: List<Text>) -> Proof {
  Proof {
    date: edition.date,
    size: edition.size,
    is_sample: edition.is_sample,
    is_closed: edition.is_closed(),
    columns: page.columns,
    obstacles,
  }
}

export query page_proof(staff: Staff, db: State, edition_id: Text) -> Proof {
  claim if succeeds {
    if db.proofs.row(edition_id) is some(saved) {
      result.columns == access.as_editor(staff, saved).columns and result.obstacles.is_empty()
    } else {
      is_proof_of(
        result,
        db.edition(edition_id).size,
        access.entries(db.notices, staff, edition_id),
      )
    }
  }

  edition = db.edition(edition_id)
  if db.proofs.get(edition_id) is some(saved) {
    Proof(edition, access.as_editor(staff, saved), [])
  } else {
    proof_of(edition, access.entries(db.notices, staff, edition_id))
  }
}

// What's printed is just the proof that the editor had in front of them.
export mutation close(
  staff: Staff,
  edit db: State,
  edit tx: Tx,
  edition_id: Text,
  seen: Seen<Proof>,
) {
  edition = db.open_edition(edition_id)
  entries = access.entries(db.notices, staff, edition_id)
  current = proof_of(edition, entries)
  seen.check_unchanged(current, message: "The page has changed. Please read the proof again.")
  if not current.obstacles.is_empty() { fail calls.invalid(current.obstacles.join(" ")) }
  db.editions.put(edition_id, Edition { ..edition, closed_at: tx.now })
  db.earlier_pages.remove(edition_id)
  db.save_proof(edition_id, :current)
  for entry in entries {
    if entry.standing is :approved(_, _) { letters.tell_sender(edit db, staff, edit tx, entry.id) }
  }
}

fn proof_of(edition: Edition, entries: [Entry]) -> Proof {
  claim is_proof_of(result, edition.size, entries)
  claim if state.is_ready(entries, edition.size) returns is_ready {
    result.obstacles.is_empty() == is_ready
  }

  proof = Proof(edition, Page(entries, edition.size, :current), obstacles(entries, edition.size))
  prove printed.are_columns_of(proof.columns, edition.size, entries)
  prove every entry in entries {
    if entry.standing is :approved(place, _) { entry.standing.is_in_column(place.column) }
  }

  proof
}

// If the edition can close, then the notices in its columns are just the approved ones.
spec fn is_proof_of(proof: Proof, size: PageSize, entries: [Entry]) -> Bool {
  printed.are_columns_of(proof.columns, size, entries)
    and if proof.obstacles.is_empty() {
      every entry in entries {
        (entry.standing is :approved(_, _))
          == any index in 0..size.columns { entry.standing.is_in_column(index) }
      }
    }
}

fn obstacles(entries: [Entry], size: PageSize) -> List<Text> {
  // There are none exactly when each notice is on the page or left out, and every column fits.
  spec is_reviewed = every entry in entries {
    entry.standing is :left_out(_)
      or (entry.standing is :approved(place, _) and place.column < size.columns)
  }

  spec fits = every index in 0..size.columns {
    columns.height(columns.column(entries, index)) <= size.depth
  }

  claim result.is_empty() == (is_reviewed and fits)

  var found = List<Text>()
  unreviewed = entries.count(entry => entry.standing.needs_review())
  if unreviewed > 0 {
    found.push("{unreviewed.with_noun("notice is", "notices are")} still to be reviewed.")
  }

  // Placing and resizing both refuse this, but such a notice would be missing from the proof.
  if entries.any(entry => entry.standing.place() is some(place) and place.column >= size.columns) {
    found.push("A notice is in a column that the page doesn't have.")
  }

  for index in 0..size.columns {
    over = columns.height(columns.column(entries, index)) - size.depth
    if over > 0 {
      found.push("Column {index + 1} is {over.with_noun("line", "lines")} over.")
    }
  }

  found
}
