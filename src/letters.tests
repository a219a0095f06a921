import calls { Seen }
import server/scenarios { Checkpoint, checkpoint, kill, set_peer, start, wait }
import ../share/helpers/examples { meg, offering }
import ./account { joined }
import ./helpers/office { Office }
import ./helpers/requests { letter_to, send_notice }
import ./main { play }
import ./notices

with scenarios

test "at closing, each sender is mailed their own notice as it's printed, even after a crash" {
  play(() => {
    (office, bo) = (Office(), joined("bo"))
    (megs, bos) =
      (office.placed(meg(), 0), send_notice(bo, office.friday, offering("LEE", "A son.", [])))
    office.place(bos, 1)
    office.cut(megs, 2)
    since = checkpoint()
    office.close_edition()
    kill()
    start([])

    expect letter_to("ann", since).trim() == """
      This is how your notice will appear in the edition of 2027-03-05.

      DAY, Meg
      Peacefully, on Monday.
      Gran to Ann, Bo and Cy.
      No flowers, please.

      Of what you offered, this was cut:
      “, at home”
      “, and a friend to all who knew her”

      https://app.example/notices/{megs}
      """
    expect letter_to("bo", since).contains("LEE\nA son.\n\nNothing was cut.")
  })
}

test "a sender is mailed as soon as their notice is left out, and not again at closing" {
  play(() => {
    office = Office()
    id = office.placed(meg(), 0)
    since = checkpoint()
    office.leave_out(id, "No room this week.")
    expect letter_to("ann", since)
      .contains("out of the edition of 2027-03-05, and writes:\n\nNo room this week.")
    office.close_edition()
    _ = letter_to("ann", since)
  })
}

test "nobody is mailed about a sample edition" {
  play(() => {
    office = Office().load_sample()
    since = checkpoint()
    for entry in office.entries() { office.leave_out(entry.id, "No.") }

    wait(1m)
    expect since.outgoing_calls("MAIL").is_empty()
  })
}

test "a sender isn't told that their notice was left out after it has gone to press" {
  play(() => {
    office = Office()
    id = office.placed(meg(), 0)
    set_peer("smtp", :down)
    office.leave_out(id)
    wait(1m)
    office.place(id, 0)

    since = checkpoint()
    set_peer("smtp", :ok)
    office.close_edition()
    wait(1h)
    expect letter_to("ann", since).contains("This is how your notice will appear")
  })
}

type Event = left_out | placed | relay_fails | relay_recovers | minutes_pass
type Ending = printed | left_out | withdrawn

test "however late the mail is, a sender's last letter is true, and none follows a withdrawal" (
  events: [Event; 5],
  ending: Ending,
) {
  play(() => {
    office = Office()
    (id, other) = (office.placed(meg(), 0), office.placed(offering("LEE", "A son.", []), 0))
    began = checkpoint()
    set_peer("smtp", :down)
    office.leave_out(other, "About the other.")
    for i, event in events {
      match event {
        :left_out => office.leave_out(id, "Reason {i}.")
        :placed => office.place(id, 0)
        :relay_fails => set_peer("smtp", :down, optional: true)
        :relay_recovers => set_peer("smtp", :ok, optional: true)
        :minutes_pass => wait(5m)
      }

      // A letter that the relay is already taking can't be called back.
      wait(5s)
    }

    match ending {
      :printed => office.place(id, 0)
      :left_out => office.leave_out(id, "The last reason.")
      :withdrawn => office.ann.send(Server.notices.withdraw(id, Seen.of(meg())))
    }

    ended = checkpoint()
    office.close_edition()
    set_peer("smtp", :ok, optional: true)
    wait(1h)
    match ending {
      :printed => expect letters_about(id, began).last()?.contains("will appear") == true
      :left_out => expect letters_about(id, began).last()?.contains("The last reason.") == true
      :withdrawn => expect letters_about(id, ended).is_empty()
    }

    expect letters_about(other, began).size == 1
  })
}

fn letters_about(id: Str, since: Checkpoint) -> List<Text> {
  since.outgoing_calls("MAIL").map(mail => copy mail.body).filter(body => body.contains(id))
}
