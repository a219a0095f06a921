// One notice, opened beside the desk, with all that an editor can do to it.
import calls
import icons { Icon }
import widgets/dialog
import ../../share/columns { Entry }
import ../../src/desk { Desk }
import ./desk_tray { ColumnButtons }
import ./set_notice { Galley }

pub view NoticeSheet(desk: Desk, entry: Entry, on.close) {
  live decision = calls.deciding_on(entry.version())

  <dialog.Sheet
    side={:right}
    class="notice-sheet"
    aria-label={entry.wording.heading}
    on.close={on.close()}
  >
    <header class="row">
      <p class="label" role="status">{standing_text(entry)}</p>
      <button class="ghost icon end" aria-label="Close" on.click={on.close()}>
        <Icon name={icons.x}/>
      </button>
    </header>
    <div class="large-type">
      <Galley wording={entry.wording} cuts={entry.standing.cuts()} shows_offers/>
      <p class="length">{entry.lines().with_noun("line", "lines")}</p>
    </div>
    if entry.standing is :revised(_) {
      <button class="primary" on.click={await Server.desk.approve_revision(@decision.seen)}>
        "Approve the revision"
      </button>
    }
    <section>
      <h2 class="label">"Place"</h2>
      <div class="row">
        <ColumnButtons desk={desk} entry={entry}/>
        if entry.standing is not :waiting {
          <button class="ghost small end" on.click={await Server.desk.take_off(@decision.seen)}>
            "Return to waiting"
          </button>
        }
      </div>
      if entry.standing is :left_out(reason) {
        <p>"The sender was told: “{reason}”"</p>
      } else {
        <details>
          <summary>"Leave it out of this edition"</summary>
          <form on.submit={await Server.desk.leave_out(@decision.seen, form)}>
            <div>
              <label>"What to tell the sender" <textarea name="reason" required></textarea></label>
            </div>
            <button class="danger">"Leave it out"</button>
          </form>
        </details>
      }
    </section>
    <SenderDetails notice_id={entry.id}/>
  </dialog.Sheet>
}

fn standing_text(entry: Entry) -> Text {
  match entry.standing {
    :waiting => "Waiting"
    :approved(place, _) => "Approved, in column {place.column + 1}"
    :revised(place) => "Revised, in column {place.column + 1}"
    :left_out(_) => "Left out"
  }
}

pub view SenderDetails(notice_id: Text) {
  live sender = Server.desk.sender(notice_id)

  <section>
    <h2 class="label">"Sent by"</h2>
    if @sender is some(sender) {
      <address>
        <div>{sender.name}</div>
        <div>{sender.email}</div>
        <div>{sender.phone}</div>
      </address>
    }
  </section>
}
