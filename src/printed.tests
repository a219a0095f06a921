// A closed edition always reads as it did when it closed.
import test_tabs { css }
import server/scenarios { kill, start, stored_rows }
import ../share/helpers/examples { short }
import ../share/page_size { PageSize }
import ./account { signed_in }
import ./helpers/office { Office }
import ./helpers/screens { lines_in, marked_form, open_proof, readings, send_and_place, text_of }
import ./main { play, play_after }
import ./notices
import ./other_release { thanks }

with scenarios, test_tabs

test "a closed edition reads as its sender's preview did, on every screen and after a restart" {
  play(() => {
    office = Office(PageSize { columns: 1, depth: 10 })
    form = marked_form(office, thanks().text, ["to Prof. Day of the county hospital"])
    expect readings(form) == ["Thanks. and all."]
    id = send_and_place(office, form)
    office.cut(id, 1)
    office.close_edition()
    kill()
    start([])

    proof = open_proof(office)
    expect lines_in(proof, ".page-column") == ["Thanks. and all."]
    expect text_of(proof) == "[Column 1]\n\nDEATHS\n\nDAY, Meg\nThanks. and all.\n"
    for path in ["/", "/notices/{id}"] {
      expect lines_in(office.ann.open_tab(path), "main") == ["Thanks. and all."]
    }
  })
}

test "a proof keeps the lines, dividers and order that it closed with, whatever today's rules are" {
  play_after(:with_other_rules, () => {
    tab = signed_in("admin").open_tab("/editions/friday/proof")
    expect lines_in(tab, ".page-column") == ["Suddenly,", "at sea.", "Thanks", "and all."]
    expect tab.texts(css(".section-head")) == ["Deaths", "Deaths"]
    expect text_of(tab)
      == "[Column 1]\n\nDEATHS\n\nROE, Al\nSuddenly, at sea.\n\nDEATHS\n\nDAY, Meg\nThanks and all.\n"
  })
}

test "a sender's screens and the desk keep the lines that a notice closed with too" {
  play_after(:with_other_rules, () => {
    printed: List<Text> = ["Thanks", "and all."]
    tab = signed_in("ann").open_tab("/")
    expect lines_in(tab, "main") == printed
    tab.click("DAY, Meg")
    expect lines_in(tab, "main") == printed and tab.is_visible("3 lines")
    tab.visit("/notices/anns/revise")
    tab.click("After 1 cut")
    expect lines_in(tab, "main") == printed and tab.is_visible("3 lines")

    desk = signed_in("admin").open_tab("/editions/friday")
    desk.click("DAY, Meg")
    expect lines_in(desk, "dialog") == printed and desk.is_visible("3 lines")
  })
}

test "an edition that closed before proofs were saved reads as it did, and is saved just once" {
  play_after(:saving_no_proof, () => {
    saved = stored_rows("proofs") + stored_rows("clippings")
    expect saved.map(row => row.key.replace("\"", "")) == ["friday", "anns", "bos"]
    kill()
    start([])
    expect stored_rows("proofs") + stored_rows("clippings") == saved

    tab = signed_in("admin").open_tab("/editions/friday/proof")
    expect lines_in(tab, ".page-column") == ["Thanks. and all.", "Suddenly, at sea."]
    expect text_of(tab)
      == "[Column 1]\n\nDEATHS\n\nDAY, Meg\nThanks. and all.\n\nROE, Al\nSuddenly, at sea.\n"
    expect lines_in(signed_in("ann").open_tab("/"), "main") == ["Thanks. and all."]
  })
}

test "such an edition keeps the widths that it closed with, and an open one gets today's" {
  play_after(:with_first_widths, () => {
    (editor, ann) = (signed_in("admin"), signed_in("ann"))
    broken: List<Text> = ["Κωνσταντινίδ", "ης"]
    expect lines_in(editor.open_tab("/editions/friday/proof"), ".page-column")[..2] == broken
    expect lines_in(ann.open_tab("/notices/anns"), "aside") == broken

    // Its cut no longer saves a line, so the desk offers to undo that.
    desk = editor.open_tab("/editions/next")
    expect lines_in(desk, "#column-1") == ["Κωνσταντινίδης"]
    desk.click("Put words back in column 1")
    Office { editor, ann, friday: "next" }.close_edition()
    expect lines_in(editor.open_tab("/editions/next/proof"), ".page-column")
      == ["Κωνσταντινίδης, ετών ενενήντα"]
  })
}

test "whenever an edition closed, a reader is sent neither another's words nor their own place" {
  play_after(:saving_no_proof, () => {
    (editor, ann, bo) = (signed_in("admin"), signed_in("ann"), signed_in("bo"))
    office = Office { editor, ann, friday: "next" }
    _ = (office.placed(thanks(), 0), office.placed_from(bo, short(), 0))
    office.close_edition()

    for (reader, own, other) in [(ann, "Thanks", "Suddenly"), (bo, "Suddenly", "Thanks")] {
      notices = reader.send(Server.notices.mine())
      expect notices.size == 2 and notices.all(notice => notice.printed is not none)
      for notice in notices {
        tab = reader.open_tab("/")
        tab.visit("/notices/{notice.id}")
        sent = reader.post_call(Server.notices.one(notice.id)).body
        expect sent.contains(own) and not tab.received_text().contains(other)
        for hint in ["column", "order", "divider", "section_head", "rule"] {
          expect not sent.contains(hint)
        }
      }
    }
  })
}
