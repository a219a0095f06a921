// The rules on the page that accepting a plan saves for an undo.
part of state

fn check_undoing(before: State, after: State, edit tx: saved_state.Tx) {
  State { editions, earlier_pages, .. } = after
  by_editor = is_by_editor(tx)

  editors_undo = earlier_pages.all_changes(
    before.earlier_pages,
    (_, _, now) => by_editor and if now is some(saved) { is_for_editors(saved) } else { true },
  )
  kept_editors_undo =
    tx.keeps_rule("only editors save, hold or use up the page from before a plan", editors_undo)
  proved require kept_editors_undo

  undo_while_open = earlier_pages.all_changes(
    before.earlier_pages,
    (id, _, _) => after.is_open_or_past_undoing(id),
  ) and editions.all_changes(before.editions, (id, _, _) => after.is_open_or_past_undoing(id))
  kept_undo_while_open = tx.keeps_rule("only an open edition has a plan to undo", undo_while_open)
  proved require kept_undo_while_open
}

fn State.is_open_or_past_undoing(self, edition_id: Str) -> Bool {
  not @earlier_pages.has(edition_id)
    or (@editions.get(edition_id) is some(edition) and edition.closed_at is none)
}
