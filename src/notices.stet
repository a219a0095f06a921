// What a reader does with their own notices.
import calls { Edit, Seen }
import time
import server/backend { Now, Tx, User }
import server/private_rows { Private }
import ../share/standing { Standing }
import ../share/typeset { Setting }
import ../share/wording { Wording }
import ./access
import ./blanks
import ./letters
import ./roles { Role }
import ./state { Contact, Edition, Notice, Phone, State, UserName, no_such_edition }

// It's enough for a funeral director, and too few for one account to bury the editor.
const max_per_edition = 30

// All that a reader fills in, apart from the edition.
pub data Submission { wording: Wording, contact_name: UserName, phone: Phone }

// A form's draft is one record, and has to keep the edition along with the words.
pub data NewNotice { submission: Submission, edition_id: Text }

// As much of an edition as a reader is told.
pub data Issue { key id: Text, date: time.Date, is_sample: Bool = false, is_closed: Bool = false }

// A reader isn't told where their notice is on the page, which would tell them of the others.
pub type Status = in_review | approved | left_out(reason: Text)

pub data OwnNotice {
  key id: Text,
  issue: Issue,
  submission: Submission,
  status: Status,
  cuts: Size,
  printed: Setting? = none,  // Once its edition has closed, it's drawn in these lines.
}

// Gives the editions that they can send to, with the soonest first and any samples last.
export query open_issues(user: User, db: State, now: Now) -> List<Issue> {
  claim if succeeds and user.role < Role.editor.rank() {
    every issue in result { not issue.is_sample }
  }

  var issues = List<Issue>()
  for row in db.editions.all() {
    edition = row.value()
    if not access.may_send_to(user.role, edition) { continue }
    if not edition.is_closed() and edition.date >= time.date(now) {
      issues.push(Issue(row.key(), edition))
    }
  }

  issues.sorted_by(issue => (issue.is_sample, issue.date))
}

// Gives the newest first.
export query mine(user: User, db: State) -> List<OwnNotice> {
  claim if succeeds {
    every notice in result { db.notices.row(notice.id)?.owner == user.id }
  }

  access.own_notice_ids(db, user).reversed().map(id => shown(db, user, id))
}

export query one(user: User, db: State, id: Text) -> OwnNotice { shown(db, user, id) }

export mutation send(user: User, edit db: State, edit tx: Tx, notice: NewNotice) -> Text {
  NewNotice { submission, edition_id } = notice
  if not access.may_send_to(tx.role, db.edition(edition_id)) {
    fail calls.not_found(no_such_edition)
  }

  edition = db.open_edition(edition_id)
  if edition.date < time.date(tx.now) {
    fail calls.invalid("That edition's day has passed. Please choose another.")
  }

  if db.notices.count_by(it => it.edition_and_sender, (edition_id, user.id)) >= max_per_edition {
    fail calls.invalid("You can send up to 30 notices for one edition.")
  }

  check_not_blank(submission.wording, "submission.wording")
  db.add_notice(edit tx, edition_id, submission.wording, contact_in(submission, tx))
}

// Saving the same wording again, as with a new phone number, doesn't undo the editor's work.
export mutation revise(
  user: User,
  edit db: State,
  edit tx: Tx,
  id: Text,
  change: Edit<Submission>,
) -> Submission {
  _ = still_open(db, user, id)
  submission = change.over(shown(db, user, id).submission)
  reword(edit db, user, id, submission.wording)
  db.contacts.put(id, Private(user.id, contact_in(submission, tx)))
  submission
}

fn reword(edit db: State, user: User, id: Str, wording: Wording) {
  claim db.notices.differs_only_at(old db.notices, id)
  claim if succeeds {
    identical(db.notices, old db.notices)
      or ((old db.notices).row(id) is some(was)
        and db.notices.row(id) is some(now)
        and is_revision(user, was, now))
  }

  saved = access.own_notice(db, user, id)
  if wording == saved.wording { return }
  check_not_blank(wording, "wording")
  revised = Notice {
    edition_id: saved.edition_id,
    wording,
    revision: saved.revision + 1,
    standing: saved.standing.after_revision(),
    is_kept_whole: saved.is_kept_whole,
  }

  db.notices.put(id, Private(user.id, revised))
}

// `path` is where the wording is in its form, so that the message is shown at the right field.
fn check_not_blank(wording: Wording, path: Str) {
  blank = blanks.find(wording) else return
  fail calls.invalid(blank.message, field: "{path}.{blank.field}")
}

// The proofs of `State.rules` rest on this.
spec fn is_revision(user: User, was: Private<Notice>, now: Private<Notice>) -> Bool {
  access.own(user, was) is some(earlier)
    and access.own(user, now) is some(later)
    and later.edition_id == earlier.edition_id
    and later.wording != earlier.wording
    and later.revision > earlier.revision
    and later.standing is :waiting | :revised(_)
    and later.standing.place() == earlier.standing.place()
    and later.is_kept_whole == earlier.is_kept_whole
}

export mutation withdraw(user: User, edit db: State, edit tx: Tx, id: Text, seen: Seen<Wording>) {
  seen.check_unchanged(still_open(db, user, id).wording)
  db.notices.remove(id)
  db.contacts.remove(id)
  letters.cancel(edit db, edit tx, id)
}

fn still_open(db: State, user: User, id: Str) -> Notice {
  claim if succeeds {
    db.notices.row(id) is some(stored)
      and identical(access.own(user, stored), some(result))
      and db.editions.row(result.edition_id)?.closed_at is none
  }

  notice = access.own_notice(db, user, id)
  _ = db.open_edition(notice.edition_id)
  notice
}

fn contact_in(submission: Submission, tx: Tx) -> Contact {
  email = tx.members.get(tx.user_id)?.name else panic("whoever is signed in has an account")
  Contact { name: submission.contact_name, phone: submission.phone, email }
}

fn Issue.new(id: Str, edition: Edition) -> Issue {
  Issue { id, date: edition.date, is_sample: edition.is_sample, is_closed: edition.is_closed() }
}

fn shown(db: State, user: User, id: Str) -> OwnNotice {
  claim if succeeds { result.id == id and db.notices.row(id)?.owner == user.id }
  claim if succeeds and db.clippings.row(id) is some(saved) {
    result.printed == access.own(user, saved)?.setting
  }

  (notice, contact) = (access.own_notice(db, user, id), access.own_contact(db, user, id))
  OwnNotice {
    id,
    issue: Issue(notice.edition_id, db.edition(notice.edition_id)),
    submission: Submission {
      wording: notice.wording,
      contact_name: contact.name,
      phone: contact.phone,
    },
    status: status_of(notice.standing),
    cuts: notice.standing.cuts(),
    printed: access.own_lines(db, user, id),
  }
}

fn status_of(standing: Standing) -> Status {
  match standing {
    :waiting | :revised(_) => :in_review
    :approved(_, _) => :approved
    :left_out(reason) => :left_out(reason)
  }
}
