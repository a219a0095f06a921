// The proof and closing, through the page.
import calls { Seen }
import test_tabs { BoundingBox, BrowserTab, css }
import server/scenarios { becomes_true }
import ../share/helpers/examples { meg, offering, short }
import ../share/page_size { PageSize }
import ../share/wording { Wording }
import ./editions
import ./helpers/office { Office, crowded }
import ./helpers/requests { march, revise_notice }
import ./helpers/screens { fits, open_desk, open_proof, text_of }
import ./main { play }
import ./notices

with scenarios, test_tabs

test "an editor fits the page, reads the proof and closes it, and the sender sees what's printed" {
  play(() => {
    (office, _, als) = crowded(11)
    _ = office.placed(short(), 1)
    tab = open_desk(office)
    tab.click("Read the proof and close")
    expect tab.is_visible("Column 1 is 1 line over.") and tab.is_disabled("Close the edition")

    tab.click("Desk")
    tab.click("Accept the cuts in column 1")
    tab.click("Read the proof and close")
    expect tab.is_visible("Draft proof")
    tab.click("Close the edition")
    tab.click("Close it")
    expect tab.is_visible("Final proof")
    expect tab.texts(css(".page-column:first-child .line"))[4..]
      == ["No flowers, please.", "ROE, Al", "Suddenly.", "At sea."]
    expect tab.texts(css(".page-column:last-child")) == ["Deaths ROE, Al Suddenly, at sea."]

    tab.click("Desk")
    expect tab.texts(css("tbody tr"))
      == ["DAY, Meg Deaths Column 1 0", "ROE, Al Deaths Column 1 1", "ROE, Al Deaths Column 2 0"]
    tab.click("DAY, Meg")
    expect tab.is_visible("Ann Day") and tab.count(css("dialog button")) == 1

    senders = office.ann.open_tab("/notices/{als}")
    expect senders.is_visible("Gone to press, with 1 cut") and not senders.is_visible("Revise")
    expect senders.texts(css(".line")) == ["ROE, Al", "Suddenly.", "At sea."]
  })
}

test "the proof's screen is sent no contact details, and its text is as printed" {
  play(() => {
    office = Office()
    id = office.placed(meg(), 1)
    office.cut(id, 3)
    tab = open_proof(office)
    for detail in ["Ann Day", "ann@example.com", "01632"] {
      expect not tab.received_text().contains(detail)
    }

    tab.click("Download the text")
    file = copy tab.downloads()[0]
    expect file.name == "notices-2027-03-05-draft.txt"
    expect file.text()
      == "[Draft: not for print]\n\n[Column 1]\n\n[Column 2]\n\nDEATHS\n\nDAY, Meg\nPeacefully, on Monday.\nGran to Ann, Bo and Cy.\n"
  })
}

// Returns the id of a notice that has been revised on the page, in one column of 10 lines.
fn revised_to_monday() -> (Office, Text) {
  office = Office(PageSize { columns: 1, depth: 10 })
  id = office.placed(offering("DAY, Meg", "Funeral on Friday at noon.", []), 0)
  revise_notice(office.ann, id, offering("DAY, Meg", "Funeral on Monday.", []))
  (office, id)
}

test "a draft's text says that it's one, and which words haven't been approved" {
  play(() => {
    (office, id) = revised_to_monday()
    tab = open_proof(office)
    expect text_of(tab)
      == "[Draft: not for print]\n\n[Column 1]\n\nDEATHS\n\n[Revised: not yet approved]\nDAY, Meg\nFuneral on Monday.\n"

    final = "[Column 1]\n\nDEATHS\n\nDAY, Meg\nFuneral on Monday.\n"
    office.approve_revision(id)
    tab.reload()
    expect text_of(tab) == "[Draft: not for print]\n\n{final}"

    office.close_edition()
    tab.reload()
    expect text_of(tab) == final
  })
}

// These are measured from the sheet's top, since the toolbar above it grows with its message.
fn line_boxes(tab: BrowserTab) -> List<BoundingBox> {
  top = tab.bounding_box(css(".sheet")).y
  tab.bounding_boxes(css(".line")).map(box => BoundingBox { ..box, y: box.y - top })
}

test "the sheet marks a revision until it's approved, on screen or paper, and moves no line" {
  play(() => {
    (office, id) = revised_to_monday()
    expect fits(open_desk(office)) == ["6 lines to spare"]
    _ = office.placed(short(), 0)
    tab = open_proof(office)
    tab.set_printing(each(false, true))
    expect tab.is_visible("Revised: not yet approved")
    expect tab.texts(css(".unapproved .line")) == ["DAY, Meg", "Funeral on Monday."]
    (flag, marked) = (tab.bounding_box(css(".flag")), line_boxes(tab))
    expect not tab.bounding_boxes(css(".line")).any(line => line.overlaps(flag))

    office.approve_revision(id)
    expect becomes_true(15s, () => not tab.is_visible("Revised: not yet approved"))
    expect line_boxes(tab) == marked
  })
}

type Step = revise | place_left | place_right | approve | take_off | leave_out | close
type Which = Size where it < 3

// Each version of each notice has a heading of its own.
fn version_of(which: Which, step: Int) -> Wording { offering("N{which} V{step}", "Text.", []) }

test "whatever has happened, only a final text is unmarked, and so are only approved words" (
  steps: [(Step, Which); 10],
) {
  set_time_limit(2m)
  play(() => {
    office = Office()
    ids = List.filled_by(3, which => office.placed(version_of(which, 0), 0))
    tab = open_proof(office)
    for at, (step, which) in steps {
      id = copy ids[which]

      // A step that's refused is as good as any other.
      _ = match step {
        :revise => revise_notice(office.ann, id, version_of(which, at + 1))
        :place_left => office.place(id, 0)
        :place_right => office.place(id, 1)
        :approve => office.approve_revision(id)
        :take_off => office.take_off(id)
        :leave_out => office.leave_out(id)
        :close => office.close_edition()
      } catch refusal {
        expect refusal.kind is :invalid
      }

      tab.reload()
      (text, desk) = (text_of(tab), office.desk())
      expect text.starts_with("[Draft: not for print]\n\n[Column 1]\n") != desk.is_closed
      expect tab.count(css(".flag")) == desk.entries.count(it => it.standing is :revised(_))
      for entry in desk.entries {
        is_approved = entry.standing is :approved(_, _)
        expect text.contains("\n\n{entry.wording.heading}\n") == is_approved
        expect text.contains("\n\n[Revised: not yet approved]\n{entry.wording.heading}\n")
          == (entry.standing is :revised(_))
      }
    }
  })
}

test "a sample's text isn't saved under the name of the real edition of that day" {
  play(() => {
    tab = open_proof(Office().load_sample())
    tab.click("Download the text")
    expect tab.downloads()[0].name == "notices-2027-03-05-sample-draft.txt"
  })
}

test "whatever gives an edition's day says whether it's a sample, on a screen or off it" {
  play(() => {
    (is_sample, is_closed) = (each(false, true), each(false, true))
    office = if is_sample { Office.with_only_sample() } else { Office() }
    (editor, id) = (copy office.editor, copy office.friday)
    for entry in office.entries() {
      editor.send(Server.notices.withdraw(entry.id, Seen.of(entry.wording)))
    }

    notice = office.placed_from(editor, meg(), 0)
    if is_closed { office.close_edition() }
    tab = editor.open_tab("/editions/{id}/proof")
    tab.click("Download the text")
    var names: List<Text> = [copy tab.downloads()[0].name]
    for path in [
      "",
      "notices/new",
      "notices/{notice}",
      "editions",
      "editions/{id}",
      "editions/{id}/proof",
    ] {
      tab.visit("/{path}")
      names.append(tab.screen().lines().map(line => Text(line)) + [tab.title()])
    }

    dated = names.filter(name => name.contains("2027"))
    expect dated.size >= 8
    expect dated.filter(name => name.contains("sample") != is_sample).is_empty()
  })
}

test "a revision that arrives while the editor is being asked stops the closing" {
  play(() => {
    (office, megs, _) = crowded(12)
    tab = open_proof(office)
    tab.click("Close the edition")
    revise_notice(office.ann, megs, short())
    tab.click("Close it")
    expect becomes_true(15s, () => tab.is_visible("1 notice is still to be reviewed."))
    expect tab.is_visible("Draft proof")
  })
}

test "a sender who is revising when the edition closes is told, and keeps their typing" {
  play(() => {
    (office, megs, _) = crowded(12)
    tab = office.ann.open_tab("/notices/{megs}/revise")
    tab.type("Heading", "DAY, Margaret")
    office.close_edition()
    expect becomes_true(15s, () => tab.has_text(css("main"), "This edition has closed"))
    expect tab.is_disabled("Send the revision") and tab.value("Heading") == "DAY, Margaret"
  })
}

test "a notice that was left out can be sent for another edition, with its marks" {
  play(() => {
    office = Office()
    id = office.placed(meg(), 0)
    office.leave_out(id, "No room this week.")
    _ = office.editor.send(Server.editions.open(march(12), PageSize { columns: 1, depth: 10 }))
    tab = office.ann.open_tab("/notices/{id}")
    tab.click("Send it for another edition")
    tab.click("Send to the editor")
    expect tab.is_visible("For the edition of Friday, March 12, 2027")
    expect office.ann.send(Server.notices.mine())[0].submission.wording == meg()
  })
}
