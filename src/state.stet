// What the server saves, and the rules that it follows. Rows are held in memory, and each change is
// synced to a log on disk before the reply is sent.
part rules, rules/people, rules/words, rules/decisions, rules/undoing, rules/closing, rules/letters

import calls
import time
import server/members
import server/private_rows { Private }
import server/saved_state
import server/store
import ../share/columns
import ../share/columns { Entry }
import ../share/page_size { PageSize }
import ../share/standing { Standing }
import ../share/times { Widths }
import ../share/trims
import ../share/wording { Wording }
import ./blanks
import ./earlier_page { EarlierPage }
import ./printed { Clipping, Page }
import ./roles { Role }

// A form shows the message that follows each `where`.
pub type UserName = Text
  where not it.is_blank() and it.char_count() <= 100, "Enter a name of up to 100 characters."

// One week's page of notices. A sample is for practice, and isn't printed.
pub data Edition {
  date: time.Date,
  size: PageSize,
  is_sample: Bool = false,
  closed_at: Moment? = none,
}

pub fn Edition.is_closed(self) -> Bool { @closed_at is not none }

// Its sender is the owner of its row. `revision` goes up whenever its wording changes.
pub data Notice {
  edition_id: Text,
  wording: Wording,
  revision: Int = 1,
  standing: Standing = :waiting,
  is_kept_whole: Bool = false,  // This is the editors' mark, and its sender is never told of it.
} where standing.cuts() <= wording.offers.size and (not is_kept_whole or standing.cuts() == 0)

pub fn Notice.entry(self, id: Str) -> Entry {
  claim result.id == id and result.revision == @revision
  claim result.wording == @wording and result.standing == @standing
  claim result.is_kept_whole == @is_kept_whole

  Entry {
    id,
    revision: @revision,
    wording: @wording,
    standing: @standing,
    is_kept_whole: @is_kept_whole,
  }
}

pub data NoticeIndexes {
  edition: store.Index<Text>,
  sender: store.Index<Text>,
  edition_and_sender: store.Index<(Text, Text)>,
}

pub NoticeIndexes is store.Indexes<Text, Private<Notice>> {
  fn add_keys(edit self, _id: Text, stored: Private<Notice>) {
    edition_id = stored.read_for_index(@edition).edition_id
    @edition.add(edition_id)
    @sender.add(stored.owner)
    @edition_and_sender.add((edition_id, stored.owner))
  }
}

pub type Notices = store.Table<Text, Private<Notice>, store.InMemory, NoticeIndexes>

pub type Phone = Text where it.char_count() <= 30, "Enter a phone number of up to 30 characters."

// These are in a table of their own, which nothing that makes a proof has any need to read.
pub data Contact { name: UserName, phone: Phone, email: Text }

// What became of the latest letter about a notice. One that's still waiting for the relay has none.
pub type Delivery = taken | given_up

pub type State {
  pub names: store.Table<Text, UserName> = store.Table(),    // by user id
  pub editions: store.Table<Text, Edition> = store.Table(),  // by id
  pub notices: Notices = store.Table(),
  pub contacts: store.Table<Text, Private<Contact>> = store.Table(),  // by notice id

  // What undoing an edition's latest plan would put back. It's `for_editors`.
  pub earlier_pages: store.Table<Text, Private<EarlierPage>> = store.Table(),  // by edition id

  // What was printed. A proof has everyone's words, so it's `for_editors`. Each sender has a
  // clipping of their own notice.
  pub proofs: store.Table<Text, Private<Page>> = store.Table(),         // by edition id
  pub clippings: store.Table<Text, Private<Clipping>> = store.Table(),  // by notice id

  // This isn't in a notice's row, since a letter can be taken or given up after closing.
  pub deliveries: store.Table<Text, Delivery> = store.Table(),  // by notice id
}

pub State is store.Tables

// No user's id is "", so no reader owns this row, and only an editor can open it.
pub fn for_editors<T>(take value: T) -> Private<T> { Private("", value) }

pub const no_such_edition = "There's no such edition."

pub fn State.edition(self, id: Str) -> Edition {
  @editions.get(id) else fail calls.not_found(no_such_edition)
}

pub fn State.open_edition(self, id: Str) -> Edition {
  edition = @edition(id)
  if edition.is_closed() {
    fail calls.invalid("That edition has closed, so nothing in it can change.")
  }

  edition
}

// The notice is in the name of whoever is making this change. This returns its id.
pub fn State.add_notice(
  edit self,
  edit tx: saved_state.Tx,
  edition_id: Text,
  wording: Wording,
  contact: Contact,
) -> ignorable Text {
  claim (old @notices).row(result) is none
  claim @notices.differs_only_at(old @notices, result)
    and @contacts.differs_only_at(old @contacts, result)
  claim @notices.row(result) is some(added)
    and inside(added).standing is :waiting
    and not inside(added).is_kept_whole
    and inside(added).edition_id == edition_id

  id = tx.new_id()
  @notices.insert(id, Private(tx.user_id, Notice { edition_id, wording }))
  @contacts.insert(id, Private(tx.user_id, contact))
  id
}

// Saves a closed edition as it's set in these widths, so that no later release can change how it
// reads. This looks inside everyone's notices, so it gives its caller nothing.
pub fn State.save_proof(edit self, edition_id: Str, widths: Widths) {
  claim (old @proofs).row(edition_id) is none and @proofs.differs_only_at(old @proofs, edition_id)
  claim @is_saved_as_set(edition_id, widths)
  claim every id: Text {
    identical(@clippings.row(id), (old @clippings).row(id))
      or ((old @clippings).row(id) is none
        and @notices.row(id) is some(stored)
        and inside(stored).edition_id == edition_id)
  }

  edition = @editions.get(edition_id) else panic("its caller has just found it")
  entries = entries_in(@notices, edition_id)
  @proofs.insert(edition_id, for_editors(Page(entries, edition.size, widths)))
  for done, entry in entries {
    invariant every earlier in entries[..done] {
      has_clipping(@notices, @clippings, earlier, widths)
    }

    invariant every id: Text {
      identical(@clippings.row(id), (old @clippings).row(id))
        or ((old @clippings).row(id) is none and any it in entries { it.id == id })
    }

    sender = @notices.get(entry.id)?.owner else panic("the index found it there")
    @clippings.insert(entry.id, Private(sender, Clipping {
      setting: entry.setting(widths: widths),
    }))
  }
}

pub const database = saved_state.Database<State>.new()

// Users sign in with an email address that they've shown is theirs. Their session is in a cookie.
pub const store_options: saved_state.Options = saved_state.Options {
  members: members.Options {
    token_transport: :cookie,
    names: :confirmed_emails,
    // So that an admin who leaves can be removed by another.
    top_role: Role.admin.rank(),
  },
}

pub State is saved_state.Stored {
  keeps_members = true
  keeps_jobs = true
  staff_role = Role.editor.rank()  // The lowest rank for an export that takes `Staff`.

  // This runs after every change, whichever mutation, job or sign-up made it. If a rule is broken,
  // nothing is saved. state.tests breaks each one on purpose.
  fn rules(before: State, after: State, edit tx: saved_state.Tx) {
    // A new table won't compile until it's listed here, so that it isn't left without rules.
    State {
      names: _,
      editions,
      notices: _,
      contacts: _,
      earlier_pages: _,
      proofs: _,
      clippings: _,
      deliveries: _,
    } = after

    // One proved rule has to stay here. Without a `proved require` of its own, this function would
    // have to prove its helpers', and couldn't leave them to each change.
    editions_by_editors = editions.all_changes(before.editions, (_, _, _) => is_by_editor(tx))
    kept_editions_by_editors =
      tx.keeps_rule("only an editor opens or changes an edition", editions_by_editors)
    proved require kept_editions_by_editors

    check_people(before, after, edit tx)
    check_words(before, after, edit tx)
    check_decisions(before, after, edit tx)
    check_undoing(before, after, edit tx)
    check_closing(before, after, edit tx)
    check_letters(before, after, edit tx)
  }

  // This runs after every change too, and on all the rows when a new release starts.
  fn invariants(before: State, after: State, edit checks: saved_state.Checks) {
    State { editions, notices, .. } = after

    has_edition = notices.all_new_values(
      before.notices,
      stored => inside(stored).edition_id,
      id => editions.has(id),
    )
    kept_has_edition = checks.keeps_rule("a notice's edition exists", has_edition)
    proved require kept_has_edition

    none_left = editions.all_changes(
      before.editions,
      (id, _, now) => now is not none or notices.count_by(it => it.edition, id) == 0,
    )
    kept_none_left = checks.keeps_rule("an edition that has notices isn't removed", none_left)
    proved require kept_none_left
  }
}
