// A closed edition always reads as it did when it closed.
import test_tabs { css }
import server/scenarios { kill, start }
import ../share/page_size { PageSize }
import ./account { signed_in }
import ./closing { close_edition, text_of }
import ./cuts
import ./desk { Office }
import ./main { play, play_after }
import ./other_release { thanks }
import ./stray_punctuation { lines_in, marked_form, open_proof, readings, send_and_place }

with scenarios, test_tabs

test "a closed edition reads as its sender's preview did, on every screen and after a restart" {
  play(() => {
    office = Office(PageSize { columns: 1, depth: 10 })
    form = marked_form(office, thanks().text, ["to Prof. Day of the county hospital"])
    expect readings(form) == ["Thanks. and all."]
    id = send_and_place(office, form)
    office.editor.send(Server.cuts.choose(office.seen(id), 1))
    close_edition(office)
    kill()
    start([])

    proof = open_proof(office)
    expect lines_in(proof, ".page-column") == ["Thanks. and all."]
    expect text_of(proof) == "[Column 1]\n\nDEATHS\n\nDAY, Meg\nThanks. and all.\n"
    for path in ["/", "/notices/{id}"] {
      expect lines_in(office.ann.open_tab(path), "main") == ["Thanks. and all."]
    }
  })
}

test "a proof keeps the lines, dividers and order that it closed with, whatever today's rules are" {
  play_after(:with_other_rules, () => {
    tab = signed_in("admin").open_tab("/editions/friday/proof")
    expect lines_in(tab, ".page-column") == ["Suddenly,", "at sea.", "Thanks", "and all."]
    expect tab.texts(css(".section-head")) == ["Deaths", "Deaths"]
    expect text_of(tab)
      == "[Column 1]\n\nDEATHS\n\nROE, Al\nSuddenly, at sea.\n\nDEATHS\n\nDAY, Meg\nThanks and all.\n"
  })
}

test "a sender's screens and the desk keep the lines that a notice closed with too" {
  play_after(:with_other_rules, () => {
    printed: List<Text> = ["Thanks", "and all."]
    tab = signed_in("ann").open_tab("/")
    expect lines_in(tab, "main") == printed
    tab.click("DAY, Meg")
    expect lines_in(tab, "main") == printed and tab.is_visible("3 lines")
    tab.visit("/notices/anns/revise")
    tab.click("After 1 cut")
    expect lines_in(tab, "main") == printed and tab.is_visible("3 lines")

    desk = signed_in("admin").open_tab("/editions/friday")
    desk.click("DAY, Meg")
    expect lines_in(desk, "dialog") == printed and desk.is_visible("3 lines")
  })
}
