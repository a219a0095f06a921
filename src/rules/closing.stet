// The rules on closing an edition, and on what was printed.
part of state

fn check_closing(before: State, after: State, edit tx: saved_state.Tx) {
  State { editions, notices, contacts, proofs, clippings, .. } = after

  closed_is_final = editions.all_old_rows(before.editions, edition => not edition.is_closed())
    and notices.all_changes(before.notices, (_, was, now) => {
      not before.is_in_closed_edition(was) and not before.is_in_closed_edition(now)
    })
    and contacts.all_changes(
      before.contacts,
      (id, _, _) => not before.is_in_closed_edition(before.notices.get(id)),
    )
  kept_closed_is_final = tx.keeps_rule("after closing, nothing changes", closed_is_final)
  proved require kept_closed_is_final

  closes_ready = editions.all_changes(before.editions, (id, _, _) => after.is_open_or_ready(id))
  kept_closes_ready =
    tx.keeps_rule("an edition closes only when it fits, and all is reviewed", closes_ready)
  proved require kept_closes_ready

  closing_saves =
    editions.all_changes(before.editions, (id, _, now) => now?.closed_at is none or proofs.has(id))
  kept_closing_saves = tx.keeps_rule("closing an edition saves its proof", closing_saves)
  proved require kept_closing_saves

  proofs_as_set = proofs.all_changes(
    before.proofs,
    (id, _, _) => editions.get(id)?.closed_at is not none
      and after.is_saved_as_set(id, before.widths_to_save(id)),
  )
  saved_as_set = proofs_as_set and clippings.all_changes(before.clippings, (id, _, _) => {
    after.is_in_closed_edition(notices.get(id))
  })

  kept_saved_as_set =
    tx.keeps_rule("only a closed edition is saved, just as it's set", saved_as_set)
  proved require kept_saved_as_set

  print_is_final = proofs.all_old_rows(before.proofs, _ => false)
    and clippings.all_old_rows(before.clippings, _ => false)
  kept_print_is_final = tx.keeps_rule("what was printed never changes", print_is_final)
  proved require kept_print_is_final
}

fn State.is_in_closed_edition(self, notice: Private<Notice>?) -> Bool {
  stored = notice else return false
  @editions.get(inside(stored).edition_id) is some(edition) and edition.closed_at is not none
}

fn State.is_open_or_ready(self, edition_id: Str) -> Bool {
  edition = @editions.get(edition_id) else return true
  if edition.closed_at is none { return true }

  is_ready(entries_in(@notices, edition_id), edition.size)
}

// If it has closed already and has no proof, that was under a release with the first widths.
fn State.widths_to_save(self, edition_id: Str) -> Widths {
  if @editions.get(edition_id)?.closed_at is none { :current } else { :first }
}

// Its proof is only for editors, and each notice's clipping is its sender's.
fn State.is_saved_as_set(self, edition_id: Str, widths: Widths) -> Bool {
  (some(edition), some(proof)) =
    (@editions.get(edition_id), @proofs.get(edition_id)) else return false
  entries = entries_in(@notices, edition_id)
  is_for_editors(proof)
    and inside(proof) == Page(entries, edition.size, widths)
    and entries.all(entry => has_clipping(@notices, @clippings, entry, widths))
}

fn has_clipping(
  notices: Notices,
  clippings: store.Table<Text, Private<Clipping>>,
  entry: Entry,
  widths: Widths,
) -> Bool {
  clippings.get(entry.id) is some(saved)
    and notices.get(entry.id)?.owner == saved.owner
    and inside(saved).setting == entry.setting(widths: widths)
}

fn entries_in(notices: Notices, edition_id: Str) -> List<Entry> {
  claim are_entries_of(result, notices, edition_id)
  claim every entry in result {
    notices.row(entry.id) is some(stored) and inside(stored).edition_id == edition_id
  }

  ids = notices.all_with_key(it => it.edition, edition_id).keys()
  spec indexed = notices.rows_with(it => it.edition, edition_id)
  prove every id in ids { indexed.has(id) }
  prove every id: Text {
    indexed.has(id) == (notices.row(id) is some(stored) and inside(stored).edition_id == edition_id)
  }

  ids.map(id => {
    stored = notices.get(id) else panic("the index found it there")
    inside(stored).entry(id)
  })
}

// An editor's list meets this too, so the rule is known to judge the notices that they were shown.
pub spec fn are_entries_of(entries: [Entry], notices: Notices, edition_id: Str) -> Bool {
  ids = notices.all_with_key(it => it.edition, edition_id).keys()
  entries.size == ids.size and every i, id in ids {
    notices.row(id) is some(stored) and identical(entries[i], inside(stored).entry(id))
  }
}

// Closing has its own test, which is claimed to agree with this one.
pub fn is_ready(entries: [Entry], size: PageSize) -> Bool {
  columns.overrun(entries, size) == 0 and entries.all(entry => match entry.standing {
    :approved(place, _) => place.column < size.columns
    :left_out(_) => true
    :waiting | :revised(_) => false
  })
}
