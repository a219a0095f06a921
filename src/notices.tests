import server/scenarios { anonymous, kill, start, wait }
import ../share/helpers/examples { meg, offering, short }
import ../share/page_size { PageSize }
import ./account { joined, signed_in }
import ./editions
import ./helpers/requests { march, open_edition, revise_notice, send_notice, sending, submission }
import ./main { play, play_after }

with scenarios

test "a notice is sent once, even if it's sent again after the server is killed" {
  play(() => {
    (friday, ann) = (open_edition(signed_in("admin")), joined("ann"))
    same_call = ann.with_header("idempotency-key", "k1")
    id = send_notice(same_call, friday)
    kill()
    start([])
    expect send_notice(same_call, friday) == id

    issue = Issue { id: friday, date: march(5) }
    expect ann.send(Server.notices.mine())
      == [OwnNotice { id, issue, submission: submission(meg()), status: :in_review, cuts: 0 }]
  })
}

test "a reader sees only their own notices" {
  play(() => {
    (friday, ann, bo) = (open_edition(signed_in("admin")), joined("ann"), joined("bo"))
    (anns, bos) = (send_notice(ann, friday), send_notice(bo, friday))
    expect bo.send(Server.notices.mine()).map(notice => copy notice.id) == [bos]
    expect bo.send(Server.notices.one(anns)) fails e and e.kind is :not_found
    expect anonymous().send(Server.notices.one(anns)) fails e and e.kind is :signed_out
  })
}

test "an edition takes no new notices once its day has passed" {
  play(() => {
    (editor, ann) = (signed_in("admin"), joined("ann"))
    today = editor.send(Server.editions.open(march(1), PageSize { columns: 1, depth: 10 }))
    friday = open_edition(editor)
    expect ann.send(Server.notices.open_issues()).map(issue => issue.date.day) == [1, 5]
    wait(15h)
    expect ann.send(Server.notices.open_issues()).map(issue => copy issue.id) == [friday]
    expect send_notice(ann, today) fails e and e.message.contains("day has passed")
    expect send_notice(ann, "no such edition") fails e and e.kind is :not_found
  })
}

test "a reader can send 30 notices for an edition, whatever others have sent" {
  play(() => {
    (friday, ann) = (open_edition(signed_in("admin")), joined("ann"))
    for _ in 0..30 { _ = send_notice(ann, friday) }
    expect send_notice(ann, friday) fails e and e.message.contains("up to 30 notices")
    _ = send_notice(joined("bo"), friday)
  })
}

test "nobody else can revise or withdraw a notice, and not even an editor" {
  play(() => {
    (editor, ann) = (signed_in("admin"), joined("ann"))
    id = send_notice(ann, open_edition(editor))
    for other in [editor, joined("bo")] {
      change = Edit.of(submission(meg()), submission(short()))
      expect other.send(Server.notices.revise(id, change)) fails e and e.kind is :not_found
      expect other.send(Server.notices.withdraw(id, Seen.of(meg()))) fails e
        and e.kind is :not_found
    }

    expect ann.send(Server.notices.one(id)).submission == submission(meg())
  })
}

test "a screen that's out of date can't revise or withdraw a newer version" {
  play(() => {
    ann = joined("ann")
    id = send_notice(ann, open_edition(signed_in("admin")))
    revise_notice(ann, id, short())
    change = Edit.of(submission(meg()), submission(offering("DAY, Meg", "At home.", [])))
    expect ann.send(Server.notices.revise(id, change)) fails e and e.code == "changed_elsewhere"
    expect ann.send(Server.notices.withdraw(id, Seen.of(meg()))) fails e
      and e.code == "changed_elsewhere"
  })
}

test "the server refuses a passage that isn't the words that it quotes" {
  play(() => {
    (friday, ann) = (open_edition(signed_in("admin")), joined("ann"))
    call = sending(submission(short()), friday)
    expect ann.post(call.path, call.body.replace(", at sea\"", ", at home\"")).status() == 400
    expect ann.post(call.path, call.body).status() == 200
  })
}

table Unseen       | text: Str {
  zero_width_space | "\u{200b}"
  joiner           | "\u{200d}"
  direction_mark   | "\u{202e}"
  soft_hyphen      | "\u{ad}"
  selector         | "\u{fe0f}"
  hangul_filler    | "\u{3164}"
  braille_blank    | "\u{2800}"
  control          | "\u{1}"
  tag              | "\u{e0020}"
}

type Blank = heading | text | what_stays

fn Blank.filled_with(self, filling: Str) -> Wording {
  match self {
    :heading => offering(filling, "At sea.", [])
    :text => offering("ROE, Al", filling, [])
    :what_stays => offering("ROE, Al", "At sea. {filling}", ["At sea."])
  }
}

test "no notice is sent or revised so that it could be printed as a blank" (
  characters: [(Unseen, Bool); 3],
  blank: Blank,
) {
  unseen =
    characters.map(((it, is_spaced)) => "{it.text}{if is_spaced { " " } else { "" }}").join("")
  play(() => {
    (friday, ann) = (open_edition(signed_in("admin")), joined("ann"))
    id = send_notice(ann, friday, blank.filled_with("{unseen}x"))
    expect send_notice(ann, friday, blank.filled_with(unseen)) fails e and e.kind is :invalid
    expect revise_notice(ann, id, blank.filled_with(unseen)) fails e and e.kind is :invalid
  })
}

test "a blank notice that an older release saved still opens, and takes a new phone number" {
  play_after(:accepting_blanks, () => {
    ann = signed_in("ann")
    saved = ann.send(Server.notices.one("blank")).submission
    expect saved.wording.heading == "\u{200b}"
    change = Edit.of(saved, Submission { ..saved, phone: "999" })
    expect ann.send(Server.notices.revise("blank", change)).phone == "999"
    revise_notice(ann, "blank", short())
  })
}
