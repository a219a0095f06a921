import server/scenarios { Checkpoint, checkpoint, kill, last_as_reply, set_peer, start, wait }
import ../share/wording { offering }
import ./account { joined }
import ./closing { close_edition }
import ./desk { Office }
import ./main { play }
import ./notices { meg, send_notice }
import ./cuts
import ./editions

with scenarios

// Returns the one letter that they've been sent.
pub fn letter_to(name: Str, since: Checkpoint) -> Text {
  wait(1m)
  sent = since.outgoing_calls("MAIL {name}@example.com")
  expect sent.size == 1
  last_as_reply(sent).body.replace("\r\n", "\n")
}

test "at closing, each sender is mailed their own notice as it's printed, even after a crash" {
  play(() => {
    (office, bo) = (Office(), joined("bo"))
    (megs, bos) =
      (office.placed(meg(), 0), send_notice(bo, office.friday, offering("LEE", "A son.", [])))
    office.editor.send(Server.desk.place(office.seen(bos), 1, none))
    office.editor.send(Server.cuts.choose(office.seen(megs), 2))
    since = checkpoint()
    close_edition(office)
    kill()
    start([])

    expect letter_to("ann", since).trim() == """
      This is how your notice will appear in the edition of 2027-03-05.

      DAY, Meg
      Peacefully, on Monday.
      Gran to Ann, Bo and Cy.
      No flowers, please.

      Of what you offered, this was cut:
      “, at home”
      “, and a friend to all who knew her”

      https://app.example/notices/{megs}
      """
    expect letter_to("bo", since).contains("LEE\nA son.\n\nNothing was cut.")
  })
}

test "a sender is mailed as soon as their notice is left out, and not again at closing" {
  play(() => {
    office = Office()
    id = office.placed(meg(), 0)
    since = checkpoint()
    office.editor.send(Server.desk.leave_out(office.seen(id), "No room this week."))
    expect letter_to("ann", since)
      .contains("out of the edition of 2027-03-05, and writes:\n\nNo room this week.")
    close_edition(office)
    _ = letter_to("ann", since)
  })
}

test "nobody is mailed about a sample edition" {
  play(() => {
    real = Office()
    office = Office { ..real, friday: real.editor.send(Server.editions.open_sample()) }
    since = checkpoint()
    for entry in office.entries() {
      office.editor.send(Server.desk.leave_out(office.seen(entry.id), "No."))
    }

    wait(1m)
    expect since.outgoing_calls("MAIL").is_empty()
  })
}

test "a sender isn't told that their notice was left out after it has gone to press" {
  play(() => {
    office = Office()
    id = office.placed(meg(), 0)
    set_peer("smtp", :down)
    office.editor.send(Server.desk.leave_out(office.seen(id), "No room."))
    wait(1m)
    office.editor.send(Server.desk.place(office.seen(id), 0, none))

    since = checkpoint()
    set_peer("smtp", :ok)
    close_edition(office)
    wait(1h)
    expect letter_to("ann", since).contains("This is how your notice will appear")
  })
}
