// The rules on sending, revising and withdrawing a notice.
part of state

fn check_words(before: State, after: State, edit tx: saved_state.Tx) {
  State { notices, .. } = after
  by_editor = is_by_editor(tx)

  own_words =
    notices.all_changes(before.notices, (_, was, now) => only_sender_writes(tx.user_id, was, now))
  kept_own_words = tx.keeps_rule("only its sender writes or withdraws a notice", own_words)
  proved require kept_own_words

  sent_for_print =
    by_editor or notices.all_changes(before.notices, (_, was, now) => after.is_for_print(was, now))
  kept_sent_for_print =
    tx.keeps_rule("a reader only sends a notice to an edition that's for print", sent_for_print)
  proved require kept_sent_for_print

  revisions_return =
    notices.all_changes(before.notices, (_, was, now) => revision_returns(was, now))
  kept_revisions_return =
    tx.keeps_rule("a new or revised notice has no cuts, and awaits review", revisions_return)
  proved require kept_revisions_return

  none_blank = notices.all_changes(before.notices, (_, was, now) => new_words_can_be_seen(was, now))
  tx.guard_rule("no new or revised notice could be printed as a blank", none_blank)
}

fn only_sender_writes(user_id: Str, was: Private<Notice>?, now: Private<Notice>?) -> Bool {
  match (was, now) {
    (some(earlier), some(later)) => later.owner == earlier.owner
      and inside(later).edition_id == inside(earlier).edition_id
      and (earlier.owner == user_id or inside(later).wording == inside(earlier).wording)
    (some(stored), none) | (none, some(stored)) => stored.owner == user_id
    (none, none) => true
  }
}

// This only judges a new notice, since one that's already in a sample stays its sender's.
fn State.is_for_print(self, was: Private<Notice>?, now: Private<Notice>?) -> Bool {
  (none, some(sent)) = (was, now) else return true
  @editions.get(inside(sent).edition_id) is some(edition) and not edition.is_sample
}

fn revision_returns(was: Private<Notice>?, now: Private<Notice>?) -> Bool {
  later = inside(now else return true)
  earlier = inside(was else return later.standing is :waiting)

  // If a revision's number could go down, an old screen's number might stand for other words.
  if later.wording == earlier.wording { return later.revision >= earlier.revision }
  later.standing is :waiting | :revised(_) and later.revision > earlier.revision
}

fn new_words_can_be_seen(was: Private<Notice>?, now: Private<Notice>?) -> Bool {
  later = inside(now else return true)
  (was is some(earlier) and inside(earlier).wording == later.wording)
    or blanks.find(later.wording) is none
}
