// A reader's screens.
import test_tabs { BrowserTab, css, open_tab }
import server/scenarios { TestClient, becomes_true, wait }
import ../share/helpers/examples { cyrillic, greek, in_both_cases, meg, offering, romanian }
import ../share/page_size { PageSize }
import ../share/times
import ../share/typeset
import ../share/wording { Wording }
import ./account { join_by_form, joined, signed_in }
import ./editions
import ./helpers/office { Office }
import ./helpers/requests { march, open_edition, revise_notice, send_notice }
import ./main { play }
import ./notices

with scenarios, test_tabs

fn write_notice(tab: BrowserTab) {
  tab.click("Write a notice")
  tab.type("Occasion", "deaths")
  tab.type("Heading", "DAY, Meg")
  tab.type("The notice", meg().text)
}

const meg_in_full: List<Text> = [
  "DAY, Meg",
  "Peacefully, at home, on Monday.",
  "Gran to Ann, Bo and Cy, and a friend",
  "to all who knew her.",
  "No flowers, please.",
]

test "a reader sees their notice set as they type, and sends it" {
  play(() => {
    _ = open_edition(signed_in("admin"))
    tab = joined("ann").open_tab("/")
    write_notice(tab)
    expect tab.texts(css("aside .line")) == meg_in_full
    expect tab.is_visible("5 lines") and tab.value("Your name") == "ann"

    tab.click("Send to the editor")
    expect tab.is_visible("With the editor")
    expect tab.is_visible("For the edition of Friday, March 5, 2027")
    tab.click("Your notices")
    expect tab.texts(css(".section-head")) == ["Deaths"]
    expect tab.texts(css(".line")) == meg_in_full
  })
}

test "a reader is told if no edition is open" {
  play(() => {
    tab = joined("ann").open_tab("/notices/new")
    expect tab.has_text(css("main"), "No edition is taking notices just now.")
  })
}

test "a notice that's too long is explained, and what was typed stays" {
  play(() => {
    _ = open_edition(signed_in("admin"))
    tab = joined("ann").open_tab("/")
    write_notice(tab)
    tab.paste("The notice", "word ".repeat(301))
    tab.click("Send to the editor")
    expect tab.is_visible("Write the notice, in up to 1,500 characters.")
    expect tab.value("Heading") == "DAY, Meg"
  })
}

test "a notice is sent once, whatever the network does" {
  play(() => {
    _ = open_edition(signed_in("admin"))
    ann = joined("ann")
    tab = ann.open_tab("/")
    write_notice(tab)
    tab.set_network(each(:lost_request(1), :lost_reply(1), :repeat(5s)))
    tab.click("Send to the editor")
    wait(45s)
    expect ann.send(Server.notices.mine()).size == 1
    expect tab.is_visible("With the editor")
  })
}

// Clicks the tokens that begin and end a passage of the notice that's being written.
fn offer_between(tab: BrowserTab, first: Str, last: Str) {
  tab.click(css(".marker [role=button]", text: first))
  tab.click(css(".marker [role=button]", text: last))
}

// Returns a reader, and their tab, in which `meg` has been written but not marked.
fn writing() -> (TestClient, BrowserTab) {
  _ = open_edition(signed_in("admin"))
  ann = joined("ann")
  tab = ann.open_tab("/")
  write_notice(tab)
  (ann, tab)
}

fn sent_offers(sender: TestClient, tab: BrowserTab) -> List<Text> {
  tab.click("Send to the editor")
  sender.send(Server.notices.mine())[0].submission.wording.offers.map(offer => copy offer.quote)
}

test "a reader marks passages, puts them in order, and reads each cut" {
  play(() => {
    (ann, tab) = writing()
    offer_between(tab, "No", "please")
    offer_between(tab, "home", "at")
    expect tab.texts(css(".offer"))
      == ["1 No flowers, please. saves 1 line", "2 , at home saves no line yet"]
    expect tab.texts(css("aside u")) == [", at home", "No flowers, please."]

    tab.press_in(css(".offers li:last-child button:not(.ghost)"), "space")
    tab.press("up")
    tab.press("space")
    tab.click("After 1 cut")
    expect tab.texts(css("aside .line"))[1] == "Peacefully, on Monday."
      and tab.is_visible("5 lines")
    tab.click("After 2 cuts")
    expect tab.is_visible("4 lines")
    expect sent_offers(ann, tab) == [", at home", "No flowers, please."]
  })
}

test "a passage can be marked by the keys or by a drag, and kept after all" {
  play(() => {
    (ann, tab) = writing()
    tab.focus(css("#token-0"))
    for key in ["right", "right", "enter", "right", "enter"] { tab.press(key) }
    tab.drag(css(".marker [role=button]", text: "No"), css(".marker [role=button]", text: "please"))
    offer_between(tab, "Monday", "Monday")
    expect tab.texts(css(".offer q")) == [", at home", "No flowers, please.", "Monday"]

    tab.click("Keep “Monday”")
    tab.click(css(".marker [role=button]", text: "flowers"))
    expect sent_offers(ann, tab) == [", at home"]
  })
}

test "a passage that runs into another is refused, with the reason" {
  play(() => {
    (_, tab) = writing()
    offer_between(tab, "at", "home")
    offer_between(tab, "Peacefully", "Monday")
    expect tab.is_visible("That runs into a passage that you've already marked.")
    expect tab.count(css(".offer")) == 1
  })
}

test "marks stay on their words through an edit and a reload, unless those words change" {
  play(() => {
    (ann, tab) = writing()
    offer_between(tab, "at", "home")
    offer_between(tab, "No", "please")
    tab.type("The notice", "Very peacefully, at home, on Monday. No lilies, please.")
    expect tab.is_visible("You've changed words that were marked, so those are no longer offered.")
    wait(2s)
    tab.reload()
    expect sent_offers(ann, tab) == [", at home"]
  })
}

test "a passage that was taken back on another device isn't offered again by typing" {
  play(() => {
    office = Office()
    id = send_notice(office.ann, office.friday)
    tab = office.ann.open_tab("/notices/{id}/revise")
    tab.click("The notice")
    revise_notice(office.ann, id, Wording { ..meg(), offers: meg().offers[..1] })
    expect becomes_true(15s, () => tab.count(css(".offer")) == 1)

    tab.type("The notice", "{meg().text} Amen.")
    tab.click("Send the revision")
    expect office.entry(id).wording.text.ends_with("Amen.")
    expect office.entry(id).wording.offers == meg().offers[..1]
  })
}

type Act = add_word | mistype | leave_text | tap_keep | tap_mark | reorder_elsewhere

fn act_on(tab: BrowserTab, office: Office, id: Str, act: Act) {
  (text, offered) = (tab.value("The notice"), tab.texts(css(".offer q")))

  // An event that's fired leaves the focus where it is, as a tap on some phones does.
  match act {
    :add_word => tab.type("The notice", "{text} Amen.")
    :mistype => for typed in [text.replace("home", "hom"), text] { tab.type("The notice", typed) }
    :leave_text => tab.click("Heading")
    :tap_keep => if offered.last() is some(quote) { tab.fire_event("Keep “{quote}”", "click") }
    :tap_mark => for _ in 0..2 { tab.fire_event(css("#token-0"), "click") }
    :reorder_elsewhere => {
      saved = copy office.entry(id).wording
      revise_notice(office.ann, id, Wording { ..saved, offers: saved.offers.reversed() })
      wait(15s)
    }
  }
}

test "typing that leaves the marked words as they were never changes what's offered" (
  acts: [Act; 6],
) {
  set_time_limit(2m)
  play(() => {
    office = Office()
    id = send_notice(office.ann, office.friday)
    tab = office.ann.open_tab("/notices/{id}/revise")
    for act in acts {
      offered = tab.texts(css(".offer q"))
      act_on(tab, office, id, act)
      if act is :add_word | :mistype { expect tab.texts(css(".offer q")) == offered }
    }
  })
}

test "a reader revises a notice, and then withdraws it" {
  play(() => {
    ann = joined("ann")
    id = send_notice(ann, open_edition(signed_in("admin")))
    tab = ann.open_tab("/notices/{id}")
    tab.click("Revise")
    tab.type("Heading", "DAY, Margaret")
    tab.click("Keep “, at home”")
    tab.click("Send the revision")
    expect tab.texts(css("h1")) == ["DAY, Margaret"]
    expect tab.texts(css(".passages q"))
      == [", and a friend to all who knew her", "No flowers, please."]

    tab.click("Withdraw")
    tab.click("Withdraw it")
    expect tab.has_text(css("main"), "You haven't sent a notice yet.")
  })
}

test "a revision that's canceled is forgotten" {
  play(() => {
    ann = joined("ann")
    tab = ann.open_tab("/notices/{send_notice(ann, open_edition(signed_in("admin")))}/revise")
    tab.type("Heading", "DAY, Margaret")
    tab.click("Cancel")
    tab.click("Revise")
    expect tab.value("Heading") == "DAY, Meg"
  })
}

test "a visitor is shown the idea, joins, and lands on the form that they came for" {
  play(() => {
    _ = open_edition(signed_in("admin"))
    tab = open_tab("/notices/new")
    expect tab.texts(css("figcaption")) == ["As you mark it: 7 lines", "If room is short: 6 lines"]
    join_by_form(tab, "ann")
    expect tab.value("Your name") == "ann" and not tab.is_visible("Editions")
  })
}

test "the preview names no section until the reader has chosen one" {
  play(() => {
    tab = Office().ann.open_tab("/notices/new")
    expect tab.texts(css(".section-head")) == ["Family Notices"]
    tab.type("Occasion", "marriages")
    expect tab.texts(css(".section-head")) == ["Marriages"]
  })
}

test "if an edition closes while a reader writes, the notice doesn't slip to the next one" {
  play(() => {
    office = Office()
    next = open_on(office, 12)
    tab = office.ann.open_tab("/")
    write_notice(tab)
    office.close_edition()
    expect becomes_true(15s, () => tab.has_text(css("main"), "that you chose has closed"))
    tab.click("Send to the editor")
    expect office.ann.send(Server.notices.mine()).is_empty()

    tab.type("Edition", next)
    tab.click("Send to the editor")
    expect tab.is_visible("For the edition of Friday, March 12, 2027")
  })
}

test "a copy in which nothing has been typed doesn't slip to the next edition either" {
  play(() => {
    office = Office()
    id = send_notice(office.ann, open_on(office, 3))
    _ = open_on(office, 12)
    tab = office.ann.open_tab("/notices/{id}/again")
    office.close_edition()
    expect becomes_true(15s, () => tab.has_text(css("main"), "that you chose has closed"))
  })
}

fn open_on(office: Office, day: Int) -> Text {
  office.editor.send(Server.editions.open(march(day), PageSize { columns: 1, depth: 10 }))
}

test "a notice that's finished after a reload goes to the edition that was chosen for it" {
  play(() => {
    office = Office()
    next = open_on(office, 12)
    tab = office.ann.open_tab("/")
    write_notice(tab)
    tab.type("Edition", next)
    wait(2s)
    tab.reload()
    tab.click("Send to the editor")
    expect tab.is_visible("For the edition of Friday, March 12, 2027")
  })
}

type Interruption = reload | other_screen | earlier_opens | friday_closes
type Interruptions = List<Interruption> where it.size <= 4

test "whatever interrupts a sender, just what they entered is sent, or they're told why not" (
  chooses_next: Bool,
  interruptions: Interruptions,
) {
  set_time_limit(2m)
  play(() => {
    office = Office()
    next = open_on(office, 12)
    tab = office.ann.open_tab("/")
    write_notice(tab)
    offer_between(tab, "at", "home")
    tab.type("Your name", "Ann Day")
    tab.type("Phone (optional)", "999")
    if chooses_next { tab.type("Edition", next) }
    for i, interruption in interruptions {
      wait(15s)
      is_first = not interruptions[..i].has(interruption)
      match interruption {
        :reload => tab.reload()
        :other_screen => for link in ["Your notices", "Write a notice"] { tab.click(link) }
        :earlier_opens => if is_first { _ = open_on(office, 3) }
        :friday_closes => if is_first { office.close_edition() }
      }

      if tab.is_visible("Continue here") { tab.click("Continue here") }
    }

    wait(15s)
    tab.click("Send to the editor")
    sent = office.ann.send(Server.notices.mine())
    if interruptions.has(:friday_closes) and not chooses_next {
      expect sent.is_empty() and tab.has_text(css("main"), "that you chose has closed")
      expect tab.value("The notice") == meg().text
      return
    }

    expect sent.map(it => it.issue.date.day) == [if chooses_next { 12 } else { 5 }]
    entered = copy sent[0].submission
    expect entered.contact_name == "Ann Day" and entered.phone == "999"
    expect entered.wording == Wording { ..meg(), offers: entered.wording.offers }
    expect entered.wording.offers.map(offer => copy offer.quote) == [", at home"]
  })
}

test "a heading or a text that can't be seen is refused, as an empty one is" {
  (field, message) = each(
    ("Heading", "Enter a heading of up to 80 characters."),
    ("The notice", "Write the notice, in up to 1,500 characters."),
  )
  is_revision = each(false, true)
  play(() => {
    office = Office()
    id = send_notice(office.ann, office.friday)
    before = office.entries()
    tab = office.ann.open_tab(if is_revision { "/notices/{id}/revise" } else { "/" })
    if not is_revision { write_notice(tab) }
    tab.type(field, "\u{200b}")
    tab.click(if is_revision { "Send the revision" } else { "Send to the editor" })
    expect office.entries() == before
    expect tab.is_visible(message) and tab.attribute(field, "aria-invalid") == "true"
  })
}

test "the browser's type is as wide as the line breaking expects" {
  play(() => {
    office = Office()
    passage = "Waltz, bad nymph, for quick Łuk 1927"
    id = send_notice(office.ann, office.friday, offering("A", "{passage}\nKept.", [passage]))
    tab = office.ann.open_tab("/notices/{id}")
    share_of_column = tab.bounding_box(css(".line u")).width / tab.bounding_box(css(".set")).width
    expected = passage.chars.list().sum(it => times.width_of(it, :regular))
    expect (share_of_column * F64(typeset.column_width) - F64(expected)).abs() < 50.0
  })
}

// The browser's font may lack Vietnamese, so share/typeset.tests compares that with plain letters.
test "so is each letter of Romanian, Greek and Cyrillic" {
  play(() => {
    office = Office()
    letters = in_both_cases("{romanian}{greek}{cyrillic}").map(letter => "{letter}")
    passages = letters.chunks(16).map(some_letters => some_letters.join(""))
    wording = offering("A", "{passages.join("\n")}\nKept.", passages.map(it => it[..]))
    tab = office.ann.open_tab("/notices/{send_notice(office.ann, office.friday, wording)}")
    (boxes, column) = (tab.bounding_boxes(css(".line u")), tab.bounding_box(css(".set")))
    expect boxes.size == passages.size
    for at, passage in passages {
      expected = passage.chars.list().sum(it => times.width_of(it, :regular))
      expect (boxes[at].width / column.width * F64(typeset.column_width) - F64(expected)).abs()
        < 20.0
    }
  })
}
