// A sample edition isn't printed, so readers have to be kept out of it.
import calls { Seen }
import test_tabs { BrowserTab, css }
import server/scenarios { wait }
import ../share/page_size { PageSize }
import ../share/wording { Wording, offering }
import ./account { joined, signed_in }
import ./main { play }
import ./notices { send_notice, sending, submission }
import ./people { invited }
import ./closing { close_edition }
import ./desk { Office }
import ./editions { march }

with scenarios, test_tabs

fn funeral() -> Wording {
  offering("DAY, Meg", "Funeral on Friday at noon.", ["at noon"])
}

test "with only a sample open, a reader has nowhere to send, and the sample can be removed" {
  play(() => {
    (editor, ann) = (signed_in("admin"), joined("ann"))
    sample = editor.send(Server.editions.open_sample())
    tab = ann.open_tab("/")
    tab.click("Write a notice")
    expect tab.has_text(css("main"), "No edition is taking notices just now.")

    refusal = ann.post_call(sending(submission(funeral()), sample))
    expect refusal.status() == 404
    expect refusal.body == ann.post_call(sending(submission(funeral()), "nothing")).body
    expect ann.send(Server.notices.mine()).is_empty()
    editor.send(Server.editions.remove(sample))
  })
}

type Sample = open | past | closed

test "whatever has become of a sample, a reader is refused as if there were none" {
  play(() => {
    (editor, sample) = (signed_in("admin"), each(Sample.open, :past, :closed))
    office = Office {
      editor,
      ann: joined("ann"),
      friday: editor.send(Server.editions.open_sample()),
    }

    for entry in office.entries() {
      editor.send(Server.notices.withdraw(entry.id, Seen.of(entry.wording)))
    }

    if sample is :past { wait(120h) }
    if sample is :closed { close_edition(office) }
    for id in [office.friday, "nothing"] {
      expect send_notice(office.ann, id) fails e
        and e.kind is :not_found
        and e.message == "There's no such edition."
    }
  })
}

fn offered(tab: BrowserTab) -> List<Text> { tab.texts(css("section:last-of-type option")) }

test "a reader is offered only real editions, and an editor the samples after them" {
  play(() => {
    office = Office()
    sample = office.editor.send(Server.editions.open_sample())
    next = office.editor.send(Server.editions.open(march(12), PageSize { columns: 1, depth: 10 }))
    (friday, next_friday) = ("Friday, March 5, 2027", "Friday, March 12, 2027")
    expect offered(office.ann.open_tab("/notices/new")) == [friday, next_friday]
    id = send_notice(office.ann, next)
    expect offered(office.ann.open_tab("/notices/{id}/again")) == [friday]

    editor = invited("ed", :editor).0
    expect offered(editor.open_tab("/notices/new"))
      == [friday, next_friday, "{friday} (sample, not for print)"]
    for edition_id in [office.friday, sample] { _ = send_notice(editor, edition_id) }
    expect editor.send(Server.notices.mine()).map(notice => notice.issue.is_sample) == [true, false]
  })
}
