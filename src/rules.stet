// The rules that every change has to follow, whichever mutation or job makes it. `State.rules`
// applies them, and state.tests breaks each one on purpose.
part of state

// Rules have to see everyone's rows. main.stet lists all that may call this.
fn inside<T>(stored: Private<T>) -> read T {
  from stored

  stored.read(private_rows.read_as(stored.owner)) else panic("that's its owner")
}

// `was` is none for a notice that's being sent, and `now` for one that's being withdrawn.
fn only_sender_writes(user_id: Str, was: Private<Notice>?, now: Private<Notice>?) -> Bool {
  match (was, now) {
    (some(earlier), some(later)) => later.owner == earlier.owner
      and inside(later).edition_id == inside(earlier).edition_id
      and (earlier.owner == user_id or inside(later).wording == inside(earlier).wording)
    (some(stored), none) | (none, some(stored)) => stored.owner == user_id
    (none, none) => true
  }
}

// This only judges a new notice, since one that's already in a sample stays its sender's.
fn State.is_for_print(self, was: Private<Notice>?, now: Private<Notice>?) -> Bool {
  (none, some(sent)) = (was, now) else return true
  @editions.get(inside(sent).edition_id) is some(edition) and not edition.is_sample
}

fn revision_returns(was: Private<Notice>?, now: Private<Notice>?) -> Bool {
  later = inside(now else return true)
  earlier = inside(was else return later.standing is :waiting)

  // If a revision's number could go down, an old screen's number might stand for other words.
  if later.wording == earlier.wording { return later.revision >= earlier.revision }
  later.standing is :waiting | :revised(_) and later.revision > earlier.revision
}

fn new_words_can_be_seen(was: Private<Notice>?, now: Private<Notice>?) -> Bool {
  later = inside(now else return true)
  (was is some(earlier) and inside(earlier).wording == later.wording)
    or blanks.find(later.wording) is none
}

// A sender's revision sends their notice back for review, but doesn't move it.
fn decides_nothing(was: Private<Notice>?, now: Private<Notice>?) -> Bool {
  (earlier, later) = (inside(was else return true), inside(now else return true))
  later.standing == earlier.standing
    or (later.wording != earlier.wording and later.standing.place() == earlier.standing.place())
}

// A new notice has no mark, and a revision leaves the mark alone, even if its sender is an editor.
fn only_editor_marks(by_editor: Bool, was: Private<Notice>?, now: Private<Notice>?) -> Bool {
  later = inside(now else return true)
  earlier = inside(was else return not later.is_kept_whole)
  later.is_kept_whole == earlier.is_kept_whole or (by_editor and later.wording == earlier.wording)
}

fn new_cuts_save_a_line(was: Private<Notice>?, now: Private<Notice>?) -> Bool {
  later = inside(now else return true)
  cuts = later.standing.cuts()
  cuts == 0
    or (was is some(earlier) and inside(earlier).standing.cuts() == cuts)
    or trims.is_worthwhile(later.wording, cuts)
}

fn needs_new_letter(was: Private<Notice>?, now: Private<Notice>?) -> Bool {
  (earlier, later) = (inside(was else return false), inside(now else return false))
  later.standing is :left_out(_) and later.standing != earlier.standing
}

fn State.is_in_closed_edition(self, notice: Private<Notice>?) -> Bool {
  stored = notice else return false
  @editions.get(inside(stored).edition_id) is some(edition) and edition.closed_at is not none
}

fn State.is_open_or_past_undoing(self, edition_id: Str) -> Bool {
  not @earlier_pages.has(edition_id)
    or (@editions.get(edition_id) is some(edition) and edition.closed_at is none)
}

fn State.is_open_or_ready(self, edition_id: Str) -> Bool {
  edition = @editions.get(edition_id) else return true
  if edition.closed_at is none { return true }

  is_ready(entries_in(@notices, edition_id), edition.size)
}

// If it has closed already and has no proof, that was under a release with the first widths.
fn State.widths_to_save(self, edition_id: Str) -> Widths {
  if @editions.get(edition_id)?.closed_at is none { :current } else { :first }
}

// Its proof is nobody's own, and each notice's clipping is its sender's.
fn State.is_saved_as_set(self, edition_id: Str, widths: Widths) -> Bool {
  (some(edition), some(proof)) =
    (@editions.get(edition_id), @proofs.get(edition_id)) else return false
  entries = entries_in(@notices, edition_id)
  proof.owner == ""
    and inside(proof) == Page(entries, edition.size, widths)
    and entries.all(entry => has_clipping(@notices, @clippings, entry, widths))
}

fn has_clipping(
  notices: Notices,
  clippings: store.Table<Text, Private<Clipping>>,
  entry: Entry,
  widths: Widths,
) -> Bool {
  clippings.get(entry.id) is some(saved)
    and notices.get(entry.id)?.owner == saved.owner
    and inside(saved).setting == entry.setting(widths: widths)
}

fn entries_in(notices: Notices, edition_id: Str) -> List<Entry> {
  claim are_entries_of(result, notices, edition_id)
  claim every entry in result {
    notices.row(entry.id) is some(stored) and inside(stored).edition_id == edition_id
  }

  ids = notices.all_with_key(it => it.edition, edition_id).keys()
  spec indexed = notices.rows_with(it => it.edition, edition_id)
  prove every id in ids { indexed.has(id) }
  prove every id: Text {
    indexed.has(id) == (notices.row(id) is some(stored) and inside(stored).edition_id == edition_id)
  }

  ids.map(id => {
    stored = notices.get(id) else panic("the index found it there")
    inside(stored).entry(id)
  })
}

// An editor's list meets this too, so the rule is known to judge the notices that they were shown.
pub spec fn are_entries_of(entries: [Entry], notices: Notices, edition_id: Str) -> Bool {
  ids = notices.all_with_key(it => it.edition, edition_id).keys()
  entries.size == ids.size and every i, id in ids {
    notices.row(id) is some(stored) and identical(entries[i], inside(stored).entry(id))
  }
}

// Closing has its own test, which is claimed to agree with this one.
pub fn is_ready(entries: [Entry], size: PageSize) -> Bool {
  columns.overrun(entries, size) == 0 and entries.all(entry => match entry.standing {
    :approved(place, _) => place.column < size.columns
    :left_out(_) => true
    :waiting | :revised(_) => false
  })
}
