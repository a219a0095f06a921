// The rules on what an editor decides about a notice.
part of state

fn check_decisions(before: State, after: State, edit tx: saved_state.Tx) {
  State { notices, .. } = after
  by_editor = is_by_editor(tx)

  editors_decide =
    by_editor or notices.all_changes(before.notices, (_, was, now) => decides_nothing(was, now))
  kept_editors_decide =
    tx.keeps_rule("only an editor approves, places, cuts or leaves out a notice", editors_decide)
  proved require kept_editors_decide

  editors_mark =
    notices.all_changes(before.notices, (_, was, now) => only_editor_marks(by_editor, was, now))
  kept_editors_mark =
    tx.keeps_rule("only an editor marks a notice to be kept whole, or lifts that", editors_mark)
  proved require kept_editors_mark

  cuts_save = notices.all_changes(before.notices, (_, was, now) => new_cuts_save_a_line(was, now))
  kept_cuts_save = tx.keeps_rule("no cut is made unless it saves a line", cuts_save)
  proved require kept_cuts_save
}

// A sender's revision sends their notice back for review, but doesn't move it.
fn decides_nothing(was: Private<Notice>?, now: Private<Notice>?) -> Bool {
  (earlier, later) = (inside(was else return true), inside(now else return true))
  later.standing == earlier.standing
    or (later.wording != earlier.wording and later.standing.place() == earlier.standing.place())
}

// A new notice has no mark, and a revision leaves the mark alone, even if its sender is an editor.
fn only_editor_marks(by_editor: Bool, was: Private<Notice>?, now: Private<Notice>?) -> Bool {
  later = inside(now else return true)
  earlier = inside(was else return not later.is_kept_whole)
  later.is_kept_whole == earlier.is_kept_whole or (by_editor and later.wording == earlier.wording)
}

fn new_cuts_save_a_line(was: Private<Notice>?, now: Private<Notice>?) -> Bool {
  later = inside(now else return true)
  cuts = later.standing.cuts()
  cuts == 0
    or (was is some(earlier) and inside(earlier).standing.cuts() == cuts)
    or trims.is_worthwhile(later.wording, cuts)
}
