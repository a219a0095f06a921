// The limits and odd cases that README.md and NOTES.md give, at their edges.
import test_tabs { css }
import server/scenarios
import ../share/helpers/examples { offering, roe }
import ../share/page_size { PageSize }
import ./editions
import ./helpers/office { Office }
import ./helpers/requests { open_edition, send_notice, sending }
import ./helpers/screens { fits, marked_form, open_desk, open_proof, surnames_by_column, text_of }
import ./main { play }
import ./notices { Submission }
import ./people { invited }

with scenarios, test_tabs

test "a heading, a name and a phone number are limited in characters, and not in bytes" {
  (field, character, most, message) = each(
    ("Heading", "é", 80, "Enter a heading of up to 80 characters."),
    ("Your name", "é", 100, "Enter a name of up to 100 characters."),
    ("Phone (optional)", "7", 30, "Enter a phone number of up to 30 characters."),
  )
  play(() => {
    office = Office()
    tab = marked_form(office, "At sea.", [])
    tab.paste(field, character.repeat(most + 1))
    tab.click("Send to the editor")
    expect tab.is_visible(message) and office.entries().is_empty()

    tab.type(field, character.repeat(most))
    tab.click("Send to the editor")
    expect office.entries().size == 1
  })
}

test "so is the reason for leaving a notice out" {
  play(() => {
    office = Office()
    id = office.placed(roe(), 0)
    tab = open_desk(office)
    tab.click("Open ROE, Al")
    tab.click("Leave it out of this edition")
    tab.paste("What to email the sender", "é".repeat(301))
    tab.click("Leave it out")
    expect tab.is_visible("Tell the sender why, in up to 300 characters.")

    tab.type("What to email the sender", "é".repeat(300))
    tab.click("Leave it out")
    expect office.entry(id).standing == :left_out("é".repeat(300))
  })
}

test "control characters are accepted, and so is a name or a reason of only invisible ones" {
  play(() => {
    office = Office()
    wording = offering("ROE,\u{7} Al", "At\u{1} sea.", [])
    unseen = Submission { wording, contact_name: "\u{3164}", phone: "" }
    id = office.ann.send(sending(unseen, office.friday))
    office.leave_out(id, "\u{3164}")
    saved = office.ann.send(Server.notices.one(id))
    expect saved.submission == unseen and saved.status == :left_out("\u{3164}")
  })
}

test "a notice that's deeper than a column has no plan, but is still laid out" {
  play(() => {
    office = Office(PageSize { columns: 2, depth: 10 })
    for wording in [roe(), offering("SIM, Bo", "Line.\n".repeat(9), [])] {
      _ = send_notice(office.ann, office.friday, wording)
    }

    tab = open_desk(office)
    tab.click("Fit the page")
    expect tab.screen().contains("They would fit in 12 lines.")
    expect tab.texts(css(".named li")) == ["SIM, Bo"]

    tab.back()
    tab.click("Approve and lay out all")
    expect surnames_by_column(tab) == ["ROE", "SIM"]
      and fits(tab) == ["6 lines to spare", "2 lines over"]
  })
}

test "a notice can have no word, but its cuts can't leave it with none" {
  play(() => {
    office = Office()
    _ = send_notice(office.ann, office.friday, offering("ROE, Al", "* * *", []))
    tab = marked_form(office, "Died on Monday.\n* * *", ["Died on Monday"])
    tab.click("Send to the editor")
    expect tab.is_visible("Some of the notice has to stay.") and office.entries().size == 1
  })
}

test "a closed edition holds its day for good, even if it's empty" {
  play(() => {
    office = Office()
    office.close_edition()
    expect open_desk(office).is_visible("This edition had no notices.")
    expect text_of(open_proof(office)) == "[Column 1]\n\n[Column 2]\n"
    expect office.editor.send(Server.editions.remove(office.friday)) fails e
      and e.message == "That edition has closed, so nothing in it can change."
    expect open_edition(office.editor) fails e
      and e.message == "There's already an edition for that day."
  })
}

test "only the editor who loaded a sample can remove it" {
  play(() => {
    (first, second) = (invited("ed", :editor).0, invited("flo", :editor).0)
    removing = Server.editions.remove(first.send(Server.editions.open_sample()))
    expect second.send(removing) fails e
      and e.message == "Other people have sent notices for this edition, so it can't be removed."
    first.send(removing)
    expect first.send(Server.editions.list()).is_empty()
  })
}
