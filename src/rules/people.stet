// The rules on names and contact details.
part of state

fn check_people(before: State, after: State, edit tx: saved_state.Tx) {
  State { names, notices, contacts, .. } = after
  by_editor = is_by_editor(tx)

  only_own_name = names.all_changes(before.names, (member_id, _, _) => member_id == tx.user_id)
  tx.guard_rule("only an editor can set someone else's name", only_own_name or by_editor)

  contacts_go =
    notices.all_changes(before.notices, (id, _, now) => now is not none or not contacts.has(id))
  kept_contacts_go = tx.keeps_rule("contact details are deleted with their notice", contacts_go)
  proved require kept_contacts_go

  own_contacts = contacts.all_old_rows(before.contacts, stored => stored.owner == tx.user_id)
    and contacts.all_new_values(before.contacts, stored => stored.owner, id => id == tx.user_id)
  tx.guard_rule("only its sender changes a notice's contact details", own_contacts)
}
