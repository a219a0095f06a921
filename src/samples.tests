// A sample edition isn't printed, so readers have to be kept out of it.
import calls { Seen }
import test_tabs { BrowserTab, css }
import server/scenarios { TestClient, wait }
import ../share/helpers/examples { offering }
import ../share/page_size { PageSize }
import ../share/wording { Wording }
import ./account { joined, signed_in }
import ./editions
import ./helpers/office { Office }
import ./helpers/requests { march, open_edition, send_notice, sending, submission }
import ./main { play }
import ./notices
import ./people { id_of, invited }

with scenarios, test_tabs

fn funeral() -> Wording {
  offering("DAY, Meg", "Funeral on Friday at noon.", ["at noon"])
}

test "with only a sample open, a reader has nowhere to send, and the sample can be removed" {
  play(() => {
    (editor, ann) = (signed_in("admin"), joined("ann"))
    sample = editor.send(Server.editions.open_sample())
    tab = ann.open_tab("/")
    tab.click("Write a notice")
    expect tab.has_text(css("main"), "No edition is taking notices just now.")
    expect not tab.is_visible("Send to the editor")

    refusal = ann.post_call(sending(submission(funeral()), sample))
    expect refusal.status() == 404
    expect refusal.body == ann.post_call(sending(submission(funeral()), "nothing")).body
    expect ann.send(Server.notices.mine()).is_empty()
    editor.send(Server.editions.remove(sample))
  })
}

// Opens a sample for Friday, and withdraws its invented notices.
fn with_empty_sample() -> Office {
  office = Office.with_only_sample()
  for entry in office.entries() {
    office.editor.send(Server.notices.withdraw(entry.id, Seen.of(entry.wording)))
  }

  office
}

type Sample = open | past | closed

test "whatever has become of a sample, a reader is refused as if there were none" {
  play(() => {
    (office, sample) = (with_empty_sample(), each(Sample.open, :past, :closed))
    if sample is :past { wait(120h) }
    if sample is :closed { office.close_edition() }
    for id in [office.friday, "nothing"] {
      expect send_notice(office.ann, id) fails e
        and e.kind is :not_found
        and e.message == "There's no such edition."
    }
  })
}

fn offered(tab: BrowserTab) -> List<Text> { tab.texts(css("section:last-of-type option")) }

test "a reader is offered only real editions, and an editor the samples after them" {
  play(() => {
    office = Office()
    sample = copy office.load_sample().friday
    next = office.editor.send(Server.editions.open(march(12), PageSize { columns: 1, depth: 10 }))
    (friday, next_friday) = ("Friday, March 5, 2027", "Friday, March 12, 2027")
    expect offered(office.ann.open_tab("/notices/new")) == [friday, next_friday]
    id = send_notice(office.ann, next)
    expect offered(office.ann.open_tab("/notices/{id}/again")) == [friday]

    editor = invited("ed", :editor).0
    expect offered(editor.open_tab("/notices/new"))
      == [friday, next_friday, "{friday} (sample, not for print)"]
    for edition_id in [office.friday, sample] { _ = send_notice(editor, edition_id) }
    expect editor.send(Server.notices.mine()).map(notice => notice.issue.is_sample) == [true, false]
  })
}

// Ann is an editor while she does this, which leaves her just as an older release could have.
fn as_editor(ann: TestClient, act: fn()) {
  admin = signed_in("admin")
  admin.send(Server.people.set_role(id_of(admin, "ann"), :editor))
  act()
  admin.send(Server.people.set_role(id_of(admin, "ann"), :reader))
}

test "a reader's unfinished notice for a sample is kept, and they're told to choose again" {
  play(() => {
    (editor, ann, is_friday_open) = (signed_in("admin"), joined("ann"), each(false, true))
    _ = editor.send(Server.editions.open_sample())
    tab = ann.open_tab("/")
    as_editor(ann, () => {
      tab.visit("/notices/new")
      tab.type("Occasion", "deaths")
      tab.type("Heading", "DAY, Meg")
      tab.type("The notice", funeral().text)
      for token in [3, 4] { tab.click(css("#token-{token}")) }
      wait(2s)
      tab.visit("/")
    })

    if is_friday_open { _ = open_edition(editor) }
    tab.visit("/notices/new")
    expect tab.has_text(css("main"), "No edition is taking notices") != is_friday_open
    tab.click("Continue here")
    expect tab.value("The notice") == funeral().text and tab.texts(css(".offer q")) == ["at noon"]
    expect tab.has_text(css("main"), "Please choose another edition")
    tab.click("Send to the editor")
    expect ann.send(Server.notices.mine()).is_empty()

    if not is_friday_open { _ = open_edition(editor) }
    wait(15s)
    tab.type("Edition", ann.send(Server.notices.open_issues())[0].id)
    tab.click("Send to the editor")
    expect tab.is_visible("For the edition of Friday, March 5, 2027")
    expect tab.texts(css(".passages q")) == ["at noon"]
  })
}

// Returns the id of a notice that Ann, who is a reader, has in the sample.
fn sent_to_sample(office: Office) -> Text {
  as_editor(office.ann, () => { _ = send_notice(office.ann, office.friday, funeral()) })
  copy office.ann.send(Server.notices.mine())[0].id
}

const wont_be_printed = "This is a sample edition, so this notice won't be printed."

test "a reader sends a notice that's in a sample to the real edition, and withdraws the first" {
  play(() => {
    office = with_empty_sample()
    (id, real) = (sent_to_sample(office), open_edition(office.editor))
    tab = office.ann.open_tab("/notices/{id}")
    expect tab.is_visible(wont_be_printed)
    tab.click("Send it for another edition")
    expect offered(tab) == ["Friday, March 5, 2027"]
    tab.click("Send to the editor")
    expect tab.is_visible("With the editor") and not tab.is_visible(wont_be_printed)
    expect not tab.is_visible("Send it for another edition")

    tab.visit("/notices/{id}")
    tab.click("Withdraw")
    tab.click("Withdraw it")
    expect office.ann.send(Server.notices.mine()).map(it => (copy it.issue.id, copy it.submission))
      == [(real, submission(funeral()))]
  })
}

type Fate = waiting | approved | left_out | closed

test "whatever becomes of a notice in a sample, its screen says that it won't be printed" {
  play(() => {
    (office, fate) = (with_empty_sample(), each(Fate.waiting, :approved, :left_out, :closed))
    id = sent_to_sample(office)
    if fate is :approved | :closed { office.place(id, 0) }

    if fate is :left_out { office.leave_out(id) }

    if fate is :closed { office.close_edition() }

    tab = office.ann.open_tab("/notices/{id}")
    expect tab.is_visible(wont_be_printed) and tab.is_visible("Send it for another edition")
    expect tab.has_text(css("main"), "No room.") == (fate is :left_out)
    for promise in ["The editor has your notice", "Gone to press", "Your notice appears"] {
      expect not tab.has_text(css("main"), promise)
    }
  })
}
