// What becomes of a notice's punctuation, from the sender's clicks to the printed page.
import test_tabs { BrowserTab, css }
import server/scenarios { checkpoint }
import ../share/helpers/examples { offering }
import ../share/page_size { PageSize }
import ../share/wording { Passage, Wording }
import ./editions
import ./helpers/office { Office }
import ./helpers/requests { letter_to, march }
import ./helpers/screens {
  click_ends, fits, lines_in, marked_form, open_desk, open_proof, readings, send_and_place,
}
import ./main { play }
import ./notices

with scenarios, test_tabs

fn move_last_up(tab: BrowserTab) {
  tab.press_in(css(".offers li:last-child button:not(.ghost)"), "space")
  tab.press("up")
  tab.press("space")
}

const hospice = "Funeral on Friday at noon. Donations to the hospice, if desired. All welcome."
const without_desired = "Funeral on Friday at noon. Donations to the hospice. All welcome."
const without_donations = "Funeral on Friday at noon. if desired. All welcome."
const without_both = "Funeral on Friday at noon. All welcome."

test "a sentence that's offered in steps keeps its period until its last word goes" {
  play(() => {
    tab = marked_form(Office(), hospice, ["if desired", "Donations to the hospice"])
    expect readings(tab) == [without_desired, without_both]
    move_last_up(tab)
    expect readings(tab) == [without_donations, without_both]
  })
}

test "marking passages in an order gives the same as moving them into it" {
  play(() => {
    tab = marked_form(Office(), hospice, ["Donations to the hospice", "if desired"])
    expect readings(tab) == [without_donations, without_both]
    move_last_up(tab)
    expect readings(tab) == [without_desired, without_both]
  })
}

test "keeping a passage after all leaves no comma astray" {
  play(() => {
    tab = marked_form(Office(), hospice, ["if desired", "Donations to the hospice"])
    tab.click("Keep “, if desired”")
    expect readings(tab) == [without_donations]
  })
}

test "a notice never begins with a comma" {
  play(() => {
    text = "Peacefully, at home, on Monday, aged 91."
    expect readings(marked_form(Office(), text, ["at home", "Peacefully"]))
      == ["Peacefully, on Monday, aged 91.", "on Monday, aged 91."]
  })
}

test "no period is left after a quotation" {
  play(() => {
    text = "Wife of Arthur. “Sleep well, Nan.” Always remembered. Funeral on Friday."
    expect readings(marked_form(Office(), text, ["Always remembered"]))
      == ["Wife of Arthur. “Sleep well, Nan.” Funeral on Friday."]
  })
}

const flowers = "Died on Monday.\nFamily flowers only, please.\nAll welcome."

test "a paragraph that loses all its words saves its line" {
  play(() => {
    tab = marked_form(Office(), flowers, ["please", "Family flowers only"])
    tab.click("After 1 cut")
    expect lines_in(tab, "aside") == ["Died on Monday.", "Family flowers only.", "All welcome."]
    tab.click("After 2 cuts")
    expect lines_in(tab, "aside") == ["Died on Monday.", "All welcome."]
    expect tab.texts(css(".offer small")) == ["saves no line yet", "saves 1 line"]
  })
}

test "the proof, its text, the sender's screen and their email all leave that paragraph out" {
  play(() => {
    office = Office(PageSize { columns: 1, depth: 10 })
    id = send_and_place(office, marked_form(office, flowers, ["please", "Family flowers only"]))
    _ = office.placed_from(office.editor, offering("ROE, Al", "One.\nTwo.\nThree.", []), 0)
    desk = open_desk(office)
    expect fits(desk) == ["1 line over"]
    expect desk.is_visible("Cutting 4 words from 1 notice saves 1 line.")
    desk.click("Accept the cuts in column 1")
    since = checkpoint()
    office.close_edition()

    proof = open_proof(office)
    expect lines_in(proof, ".page-column")
      == ["Died on Monday.", "All welcome.", "One.", "Two.", "Three."]
    proof.click("Download the text")
    printed = "DAY, Meg\nDied on Monday.\nAll welcome.\n\n"
    expect proof.downloads()[0].text().contains(printed)
    expect letter_to("ann", since).contains(printed)
    expect lines_in(office.ann.open_tab("/notices/{id}"), "aside")
      == ["Died on Monday.", "All welcome."]
  })
}

const wife = "Loving wife of Al,\nand a friend to all.\nFuneral on Friday."

test "a sentence of two lines has its period in the preview, on the final proof and in the email" {
  play(() => {
    office = Office(PageSize { columns: 1, depth: 10 })
    form = marked_form(office, wife, ["and a friend to all"])
    form.click("After 1 cut")
    printed: List<Text> = ["Loving wife of Al.", "Funeral on Friday."]
    expect lines_in(form, "aside") == printed

    _ = send_and_place(office, form)
    bell = offering("BELL, Bo", "Died on Monday.\nFuneral on Friday.\nAt rest.", [])
    _ = office.placed_from(office.editor, bell, 0)
    desk = open_desk(office)
    expect fits(desk) == ["1 line over"]
    desk.click("Accept the cuts in column 1")
    since = checkpoint()
    office.close_edition()
    expect lines_in(open_proof(office), ".page-column")[..2] == printed
    expect letter_to("ann", since).contains("DAY, Meg\n{printed.join("\n")}\n\n")
  })
}

const plough =
  "Funeral at noon. Afterwards at the Plough, Tolley, where all are welcome. No flowers."

test "a sentence can go in three steps" {
  play(() => {
    quotes: [Str] = ["where all are welcome", "Tolley", "Afterwards at the Plough"]
    expect readings(marked_form(Office(), plough, quotes)) == [
      "Funeral at noon. Afterwards at the Plough, Tolley. No flowers.",
      "Funeral at noon. Afterwards at the Plough. No flowers.",
      "Funeral at noon. No flowers.",
    ]
  })
}

// Returns a notice as the first release saved it, whose passages have only their ends and a quote.
fn first_release(text: Str, quotes: [Str]) -> Wording {
  current = offering("DAY, Meg", text, quotes)
  offers = current.offers.map(it => Passage { first: it.first, last: it.last, quote: it.quote })
  Wording { ..current, offers }
}

fn old_plough() -> Wording {
  first_release(plough, [", where all are welcome", ", Tolley", "Afterwards at the Plough"])
}

test "a notice that the first release saved is printed as its sender read it then" {
  play(() => {
    office = Office()
    _ = placed_old_plough(office)
    office.close_edition()
    expect lines_in(open_proof(office), ".page-column") == ["Funeral at noon.. No flowers."]
  })
}

test "the desk strikes out just the punctuation that a proposal would take" {
  play(() => {
    office = Office(PageSize { columns: 1, depth: 10 })
    text = "One.\nTwo.\nThree.\nFour.\nFive.\nDied at home.\nNo flowers\nGifts, if desired."
    id = send_and_place(office, marked_form(office, text, ["if desired", "at home.\nNo", "Gifts"]))
    desk = open_desk(office)

    // The empty one is the end of a paragraph.
    expect desk.texts(css("#column-1 del")) == ["at home", "", "No", "Gifts, if desired."]

    desk.click("Accept the cuts in column 1")
    senders = office.ann.open_tab("/notices/{id}")
    expect lines_in(senders, "aside")[5..] == ["Died.", "flowers"]
    expect senders.count(css("aside u")) == 0
  })
}

// Returns the id of `old_plough`, which is on the page with three cuts.
fn placed_old_plough(office: Office) -> Text {
  id = office.placed(old_plough(), 0)
  office.cut(id, 3)
  id
}

test "a new phone number, or a change that's undone, leaves an old notice as it read" {
  play(() => {
    office = Office()
    id = placed_old_plough(office)
    tab = office.ann.open_tab("/notices/{id}/revise")
    tab.type("Heading", "DAY, Margaret")
    click_ends(tab, plough, "No flowers")
    tab.click("Keep “No flowers.”")
    tab.type("Heading", "DAY, Meg")
    tab.type("Phone (optional)", "999")
    expect readings(tab)[2] == "Funeral at noon.. No flowers."

    tab.click("Send the revision")
    expect tab.is_visible("On the page, with 3 cuts")
    expect lines_in(tab, "aside") == ["Funeral at noon.. No flowers."]
    expect office.ann.send(Server.notices.one(id)).submission.phone == "999"
  })
}

test "an old notice is tidied once it's revised, and is printed as the form showed it" {
  play(() => {
    office = Office()
    id = placed_old_plough(office)
    tab = office.ann.open_tab("/notices/{id}/revise")
    (is_reordered, second) = each((false, "Afterwards at the Plough"), (true, "Tolley"))
    if is_reordered { move_last_up(tab) } else { tab.type("Heading", "DAY, Margaret") }
    previewed = readings(tab)
    expect previewed[1..]
      == ["Funeral at noon. {second}. No flowers.", "Funeral at noon. No flowers."]

    tab.click("Send the revision")
    expect tab.is_visible("With the editor")
    expect previewed == [1, 2, 3].map(cuts => office.entry(id).wording.text_after(cuts))
  })
}

test "a copy of an old notice is tidied, and its closed edition stays as it was" {
  play(() => {
    office = Office()
    id = placed_old_plough(office)
    office.close_edition()
    _ = office.editor.send(Server.editions.open(march(12), PageSize { columns: 1, depth: 10 }))
    tab = office.ann.open_tab("/notices/{id}/again")
    expect readings(tab)[2] == "Funeral at noon. No flowers."
    tab.click("Send to the editor")
    expect office.ann.send(Server.notices.mine()).map(it => it.submission.wording.text_after(3))
      == ["Funeral at noon. No flowers.", "Funeral at noon.. No flowers."]
  })
}

test "a sentence of two lines that was sent under older rules reads as it did until it's revised" {
  play(() => {
    office = Office()
    exact = offering("DAY, Meg", wife, ["and a friend to all."])
    offers = exact.offers.map(offer => Passage { ..offer, marked: :by_words_2 })
    id = office.placed(Wording { ..exact, offers }, 0)
    office.cut(id, 1)
    tab = office.ann.open_tab("/notices/{id}/revise")
    expect readings(tab) == ["Loving wife of Al, Funeral on Friday."]
    expect lines_in(open_proof(office), ".page-column")
      == ["Loving wife of Al,", "Funeral on Friday."]

    tab.type("The notice", wife.replace("Friday", "Monday"))
    expect readings(tab) == ["Loving wife of Al. Funeral on Monday."]
    tab.click("Send the revision")
    expect office.entry(id).wording.text_after(1) == "Loving wife of Al.\nFuneral on Monday."
  })
}
