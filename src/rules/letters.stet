// The rule on what the desk is told of a letter.
part of state

fn check_letters(before: State, after: State, edit tx: saved_state.Tx) {
  State { notices, deliveries, .. } = after

  none_told_yet = notices.all_changes(
    before.notices,
    (id, was, now) => not (needs_new_letter(was, now) and deliveries.has(id)),
  )
  tx.guard_rule(
    "an earlier letter never counts for a notice that's just been left out",
    none_told_yet,
  )
}

fn needs_new_letter(was: Private<Notice>?, now: Private<Notice>?) -> Bool {
  (earlier, later) = (inside(was else return false), inside(now else return false))
  later.standing is :left_out(_) and later.standing != earlier.standing
}
