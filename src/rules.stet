// What the rules in rules/ share. There, `was` is a row before a change and `now` is after it. So
// `was` is none for a notice that's being sent, and `now` for one that's being withdrawn.
part of state

// Rules have to see everyone's rows. main.stet lists all that may call this.
fn inside<T>(stored: Private<T>) -> read T {
  from stored

  stored.read(private_rows.read_as(stored.owner)) else panic("that's its owner")
}

fn is_by_editor(tx: saved_state.Tx) -> Bool { tx.role >= Role.editor.rank() }

fn is_for_editors<T>(stored: Private<T>) -> Bool { stored.owner == "" }
