// One notice, opened beside the desk, with all that an editor can do to it.
import calls
import icons { Icon }
import widgets/dialog
import ../../share/columns { Entry }
import ../../share/trims
import ../../share/trims { Trim }
import ../../share/typeset { Setting }
import ../../src/cuts
import ../../src/desk { Desk }
import ./desk_tray { ColumnButtons }
import ./set_notice { Galley, Length, Passages }

pub view NoticeSheet(desk: Desk, entry: Entry, on.close) {
  live decision = calls.deciding_on(entry.version())
  live printed: Setting? = copy desk.printed.get(entry.id)

  <dialog.Sheet
    side={:right}
    class="notice-sheet"
    aria-label={entry.wording.heading}
    on.close={on.close()}
  >
    <header class="row">
      <p class="label" role="status">{standing_text(entry)}</p>
      <button class="ghost icon end" aria-label="Close" on.click={on.close()}>
        <Icon name={icons.x}/>
      </button>
    </header>
    <div class="large-type">
      <Galley wording={entry.wording} cuts={entry.standing.cuts()} printed={@printed} shows_offers/>
      <Length wording={entry.wording} cuts={entry.standing.cuts()} printed={@printed}/>
    </div>
    if entry.standing is :revised(_) {
      <button class="primary" on.click={await Server.desk.approve_revision(@decision.seen)}>
        "Approve the revision"
      </button>
    }
    <section>
      <h2 class="label">"Offered by the sender"</h2>
      <Passages offers={entry.wording.offers} cuts={entry.standing.cuts()}/>
      if entry.standing is :approved(_, _)
          and not desk.is_closed
          and not entry.is_kept_whole
          and not entry.wording.offers.is_empty() {
        <Lengths entry={entry}/>
      }
      if not desk.is_closed {
        <KeepWhole entry={entry}/>
      } else if entry.is_kept_whole {
        <p>"It was marked “Keep whole”."</p>
      }
    </section>
    if entry.standing is :left_out(reason) {
      match desk.deliveries.get(entry.id) {
        some(:taken) => <p>"Its sender was told: “{reason}”"</p>
        some(:given_up) => <p class="cut">
          "The email couldn't be sent, so please phone its sender. The reason given was: “{reason}”"
        </p>
        none => <p>"The reason given was: “{reason}”"</p>
      }
    }
    if not desk.is_closed { <Placing desk={desk} entry={entry}/> }
    <SenderDetails notice_id={entry.id}/>
  </dialog.Sheet>
}

view Placing(desk: Desk, entry: Entry) {
  live decision = calls.deciding_on(entry.version())

  <section>
    <h2 class="label">"Place"</h2>
    <div class="row">
      <ColumnButtons desk={desk} entry={entry}/>
      if entry.standing is not :waiting {
        <button class="ghost small end" on.click={await Server.desk.take_off(@decision.seen)}>
          "Return to waiting"
        </button>
      }
    </div>
    if entry.standing is not :left_out(_) {
      <details>
        <summary>"Leave it out of this edition"</summary>
        <form on.submit={await Server.desk.leave_out(@decision.seen, form)}>
          <div>
            <label>"What to email the sender" <textarea name="reason" required></textarea></label>
          </div>
          <button class="danger">"Leave it out"</button>
        </form>
      </details>
    }
  </section>
}

// There's a button for each length that the notice can really have.
view Lengths(entry: Entry) {
  live decision = calls.deciding_on(entry.version())
  live choices = trims.worthwhile(entry.wording)

  if @choices.size == 1 {
    <p class="muted">"Cutting wouldn't save a line."</p>
  } else {
    <div class="trims" role="group" aria-label="Length">
      for trim in @choices key trim.cuts {
        <button
          class="plain"
          aria-label={if trim.cuts > 0 { "Cut to {trim.lines} lines" }}
          aria-pressed={trim.cuts == entry.standing.cuts()}
          on.click={await Server.cuts.choose(@decision.seen, trim.cuts)}
        >
          <b>"{trim.lines} lines"</b>
          <small>{loss(trim)}</small>
        </button>
      }
    </div>
  }
}

view KeepWhole(entry: Entry) {
  live decision = calls.deciding_on(entry.version())

  <div class="keep-whole">
    if entry.is_kept_whole {
      <p>"It's marked “Keep whole”, so nothing will cut it."</p>
      <button class="small" on.click={await Server.cuts.keep_whole(@decision.seen, false)}>
        "Lift the mark"
      </button>
    } else {
      <p class="muted">"Its sender isn't told if you keep it whole."</p>
      <button class="small" on.click={await Server.cuts.keep_whole(@decision.seen, true)}>
        "Keep whole"
      </button>
    }
  </div>
}

fn loss(trim: Trim) -> Text {
  words = trim.words_lost.with_noun("word", "words")
  match trim.cuts {
    0 => "In full"
    1 => "Without passage 1 ({words})"
    else => "Without passages 1–{trim.cuts} ({words})"
  }
}

fn standing_text(entry: Entry) -> Text {
  match entry.standing {
    :waiting => "Waiting"
    :approved(place, _) => "Approved, in column {place.column + 1}"
    :revised(place) => "Revised, in column {place.column + 1}"
    :left_out(_) => "Left out"
  }
}

view SenderDetails(notice_id: Text) {
  live sender = Server.desk.sender(notice_id)

  <section>
    <h2 class="label">"Sent by"</h2>
    if @sender is some(sender) {
      <address>
        <div>{sender.name}</div>
        <div>{sender.email}</div>
        <div>{sender.phone}</div>
      </address>
    }
  </section>
}
