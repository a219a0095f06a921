// Requests that scenes make as any user, for any edition, and what they get back.
import calls { Edit, Seen }
import time
import server/scenarios { Checkpoint, TestClient, last_as_reply, wait }
import ../../share/columns { Version }
import ../../share/helpers/examples { meg }
import ../../share/page_size { PageSize }
import ../../share/wording { Wording }
import ../cuts
import ../desk
import ../editions
import ../notices { NewNotice, Submission }

// A scene starts on Monday, March 1, 2027.
pub fn march(day: Int) -> time.Date { time.Date.of(2027, 3, day) else panic("no such day") }

// Opens Friday's edition, and returns its id.
pub fn open_edition(
  editor: TestClient,
  size: PageSize = PageSize { columns: 2, depth: 20 },
) -> Text {
  editor.send(Server.editions.open(march(5), size))
}

pub fn submission(wording: Wording) -> Submission {
  Submission { wording, contact_name: "Ann Day", phone: "01632 960 123" }
}

pub fn sending(submission: Submission, edition_id: Str) -> calls.ExportCall<Text> {
  Server.notices.send(NewNotice { submission, edition_id })
}

pub fn send_notice(sender: TestClient, edition_id: Str, wording: Wording = meg()) -> Text {
  sender.send(sending(submission(wording), edition_id))
}

pub fn revise_notice(sender: TestClient, id: Str, wording: Wording) {
  saved = sender.send(Server.notices.one(id)).submission
  _ = sender.send(Server.notices.revise(id, Edit.of(saved, Submission { ..saved, wording })))
}

pub fn decisions(seen: Seen<Version>) -> List<calls.ExportCall<()>> {
  [
    Server.desk.place(seen, 1, none),
    Server.desk.approve_revision(seen),
    Server.desk.take_off(seen),
    Server.desk.leave_out(seen, "No room."),
    Server.cuts.keep_whole(seen, true),
    Server.cuts.keep_whole(seen, false),
  ]
}

// Returns the one letter that they've been sent.
pub fn letter_to(name: Str, since: Checkpoint) -> Text {
  wait(1m)
  sent = since.outgoing_calls("MAIL {name}@example.com")
  expect sent.size == 1
  last_as_reply(sent).body.replace("\r\n", "\n")
}

pub const no_plan = "There's no plan to undo. The latest may have been undone already."
pub const not_latest = "Another plan has been accepted since, and only the latest can be undone."
