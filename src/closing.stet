// The proof of an edition's page, and closing it. All of this is for editors.
import calls { Seen }
import time
import server/backend { Staff, Tx }
import server/private_rows { Private }
import ../share/columns
import ../share/columns { Divider, Entry }
import ../share/page_size { PageSize }
import ../share/typeset
import ../share/typeset { Setting }
import ../share/wording { Section }
import ../share/words
import ./access
import ./letters
import ./state { Contact, Edition, State }

pub data PrintedNotice { divider: Divider, section: Section, setting: Setting }

// `obstacles` are what has to be done before the edition can close.
pub data Proof {
  date: time.Date,
  size: PageSize,
  is_sample: Bool,
  is_closed: Bool,
  columns: List<List<PrintedNotice>>,
  obstacles: List<Text>,
}

export query page_proof(staff: Staff, db: State, edition_id: Text) -> Proof {
  proof_of(db.edition(edition_id), access.entries(db.notices, staff, edition_id))
}

// What's printed is just the proof that the editor had in front of them.
export mutation close(
  staff: Staff,
  edit db: State,
  edit tx: Tx,
  edition_id: Text,
  seen: Seen<Proof>,
) {
  edition = db.open_edition(edition_id)
  entries = access.entries(db.notices, staff, edition_id)
  current = proof_of(edition, entries)
  seen.check_unchanged(current, message: "The page has changed. Please read the proof again.")
  if not current.obstacles.is_empty() { fail calls.invalid(current.obstacles.join(" ")) }
  db.editions.put(edition_id, Edition { ..edition, closed_at: tx.now })
  for entry in entries {
    if entry.standing is :approved(_, _) { letters.tell_sender(db, staff, edit tx, entry.id) }
  }
}

fn proof_of(edition: Edition, entries: [Entry]) -> Proof {
  Proof {
    date: edition.date,
    size: edition.size,
    is_sample: edition.is_sample,
    is_closed: edition.is_closed(),
    columns: List.filled_by(edition.size.columns, index => printed(columns.column(entries, index))),
    obstacles: obstacles(entries, edition.size),
  }
}

fn printed(stack: [Entry]) -> List<PrintedNotice> {
  // Each notice is printed with its own cuts, and no others.
  claim result.size == stack.size
  claim every at, entry in stack {
    result[at].setting.body.join("") == words.join(entry.wording.kept(entry.standing.cuts()))
  }

  List.filled_by(stack.size, at => PrintedNotice {
    divider: columns.divider_at(stack, at),
    section: stack[at].wording.section,
    setting: typeset.set(stack[at].wording, stack[at].standing.cuts()),
  })
}

fn obstacles(entries: [Entry], size: PageSize) -> List<Text> {
  // There are none exactly when nothing awaits review and every column fits.
  spec is_reviewed = every entry in entries { entry.standing is :approved(_, _) | :left_out(_) }
  spec fits = every index in 0..size.columns {
    columns.height(columns.column(entries, index)) <= size.depth
  }

  claim result.is_empty() == (is_reviewed and fits)

  var found = List<Text>()
  unreviewed = entries.count(entry => entry.standing.needs_review())
  if unreviewed > 0 {
    found.push("{unreviewed.with_noun("notice is", "notices are")} still to be reviewed.")
  }

  for index in 0..size.columns {
    over = columns.height(columns.column(entries, index)) - size.depth
    if over > 0 {
      found.push("Column {index + 1} is {over.with_noun("line", "lines")} over.")
    }
  }

  found
}

// Whatever anyone's contact details are, the proof is the same. Nothing calls this.
pub fn ignores_contacts(
  staff: Staff,
  edit db: State,
  edition_id: Text,
  notice_id: Text,
  other: Private<Contact>,
) -> ProofOnly<Bool> fails nothing {
  claim result

  before = some(page_proof(staff, db, edition_id)) catch _ { none }
  db.contacts.put(notice_id, other)
  after = some(page_proof(staff, db, edition_id)) catch _ { none }
  proof_only(identical(before, after))
}
