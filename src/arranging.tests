// The editor's desk, through the page.
import calls { Seen }
import test_tabs { BrowserTab, css }
import server/scenarios { becomes_true, wait }
import ../share/helpers/examples { abel, meg, offering, short }
import ../share/page_size { PageSize }
import ../share/wording { Wording }
import ./desk
import ./helpers/office { Office }
import ./helpers/requests { revise_notice, send_notice }
import ./helpers/screens { fits, open_desk }
import ./main { play }

with scenarios, test_tabs

fn headings(tab: BrowserTab, column: Int) -> List<Text> {
  tab.texts(css("#column-{column} .heading"))
}

fn birth() -> Wording {
  Wording { ..offering("LEE, Kit", "A son.", []), section: :births }
}

test "an editor places notices, and sees how many lines each column runs over" {
  play(() => {
    office = Office(PageSize { columns: 2, depth: 10 })
    for wording in [meg(), birth(), short()] { _ = send_notice(office.ann, office.friday, wording) }
    tab = open_desk(office)
    expect fits(tab) == ["10 lines to spare", "10 lines to spare"]
    expect tab.is_visible("0 notices on the page · 3 to review · 0 lines over")

    // The deaths take 2 + 5 and 1 + 2 lines, and the birth takes 2 + 2.
    for name in ["DAY, Meg", "LEE, Kit", "ROE, Al"] { tab.click("Put {name} in column 1") }
    expect headings(tab, 1) == ["DAY, Meg", "ROE, Al", "LEE, Kit"]
    expect tab.texts(css("#column-1 .count")) == ["5", "2", "2"]
    expect tab.texts(css("#column-1 .section-head")) == ["Deaths", "Births"]
    expect fits(tab) == ["4 lines over", "10 lines to spare"]
    expect tab.is_visible("3 notices on the page · 0 to review · 4 lines over")

    tab.click("Open LEE, Kit")
    tab.click("Put LEE, Kit in column 2")
    tab.click("Close")
    expect fits(tab) == ["Fits exactly", "6 lines to spare"]
  })
}

test "an editor lays out an empty page at one press, but not over a notice that they haven't seen" {
  play(() => {
    office = Office(PageSize { columns: 2, depth: 10 })
    for wording in [meg(), birth()] { _ = send_notice(office.ann, office.friday, wording) }
    stale = Seen.of(office.entries().map(entry => entry.version()))
    _ = send_notice(office.ann, office.friday, short())
    expect office.editor.send(Server.desk.lay_out(office.friday, stale)) fails e
      and e.code == "changed_elsewhere"

    tab = open_desk(office)
    tab.click("Approve and lay out all")
    expect headings(tab, 1) == ["LEE, Kit"] and headings(tab, 2) == ["DAY, Meg", "ROE, Al"]
    expect office.editor.send(Server.desk.lay_out(office.friday, Seen.of([]))) fails e
      and e.message == "There are already notices on the page."
  })
}

test "a notice can be moved by the keys, and a column is drawn as high as it's counted" {
  play(() => {
    office = Office(PageSize { columns: 2, depth: 10 })
    ids = [office.placed(meg(), 0), office.placed(short(), 0), office.placed(birth(), 0)]
    tab = open_desk(office)
    tab.resize(1440, 900)
    line = tab.bounding_boxes(css("#column-1 .line"))[0].height
    drawn = tab.bounding_boxes(css("#column-1 li")).map(box => box.height).sum()
    expect (drawn - 14.0 * line).abs() < 1.0
    expect tab.attribute(css("#column-1 .measure"), "style") == "--depth: 10; --over: 4;"

    tab.press_in("Move ROE, Al", "space")
    for key in ["up", "space"] { tab.press(key) }
    expect office.column(0) == [copy ids[1], copy ids[0], copy ids[2]]
  })
}

test "dragging a notice onto the page approves it, unless it was revised on the way" {
  play(() => {
    office = Office(PageSize { columns: 1, depth: 20 })
    id = send_notice(office.ann, office.friday)
    tab = open_desk(office)
    tab.press_in("Move DAY, Meg", "space")
    revise_notice(office.ann, id, short())
    expect becomes_true(15s, () => tab.is_visible("Suddenly, at sea."))
    for key in ["right", "space"] { tab.press(key) }
    expect tab.has_text(css("body"), "has just revised") and office.column(0).is_empty()

    tab.drag(css(".tray .heading"), css("#column-1 ul"))
    expect office.column(0) == [copy id]
    tab.drag(css("#column-1 .heading"), css(".tray ul"))
    expect office.entry(id).standing is :waiting
  })
}

test "moving a notice doesn't put it back on the page, if another editor has just left it out" {
  play(() => {
    office = Office()
    id = office.placed(meg(), 0)
    tab = open_desk(office)
    tab.press_in("Move DAY, Meg", "space")
    tab.press("right")
    tab.set_network(:late_request(3s))
    tab.press("space")
    office.leave_out(id, "The family says that it's a hoax.")
    wait(15s)
    expect office.entry(id).standing is :left_out(_)
    expect tab.has_text(css("body"), "That notice has just been left out.")
  })
}

test "a notice can be moved again before the server has heard of its first move" {
  play(() => {
    office = Office()
    id = send_notice(office.ann, office.friday)
    tab = open_desk(office)
    tab.set_network(:late_request(3s))
    for _ in 0..2 {
      tab.press_in("Move DAY, Meg", "space")
      for key in ["right", "space"] { tab.press(key) }
    }

    wait(15s)
    expect office.column(1) == [id]
  })
}

test "an editor's own decisions on a notice don't stop their next" {
  play(() => {
    office = Office()
    id = send_notice(office.ann, office.friday)
    tab = open_desk(office)
    tab.click("Open DAY, Meg")
    to_column = css("dialog .column-buttons button", text: "2")
    for button in [to_column, "Return to waiting", to_column, "Cut to 4 lines"] {
      tab.click(button)
    }

    expect office.entry(id).standing is :approved(_, 2)

    tab.click("Leave it out of this edition")
    tab.type("What to email the sender", "No room.")
    tab.click("Leave it out")
    expect office.entry(id).standing is :left_out(_)
    tab.click(to_column)
    expect office.column(1) == [id]
  })
}

test "a revision appears on the desk, and waits there to be approved" {
  play(() => {
    office = Office()
    id = office.placed(meg(), 0)
    tab = open_desk(office)
    revise_notice(office.ann, id, short())
    expect becomes_true(15s, () => tab.is_visible("“ROE, Al” has been revised."))
    expect tab.is_visible("1 notice on the page · 1 to review · 0 lines over")

    tab.click("Review it")
    expect tab.texts(css("address div")) == ["Ann Day", "ann@example.com", "01632 960 123"]
    tab.click("Approve the revision")
    expect tab.is_visible("Approved, in column 1")
  })
}

test "an editor leaves a notice out, and its sender reads why" {
  play(() => {
    office = Office()
    id = office.placed(meg(), 0)
    tab = open_desk(office)
    tab.click("Open DAY, Meg")
    tab.click("Leave it out of this edition")
    tab.type("What to email the sender", "We have this one already.")
    tab.click("Leave it out")
    tab.click("Close")
    expect tab.texts(css(".left-out li")) == ["DAY, Meg"] and headings(tab, 1).is_empty()
    expect office.ann.open_tab("/notices/{id}").has_text(css("main"), "“We have this one already.”")
  })
}

test "a reader who opens the desk's address is refused" {
  play(() => {
    office = Office()
    _ = office.placed(meg(), 0)
    tab = office.ann.open_tab("/editions/{office.friday}")
    expect not tab.received_text().contains("DAY, Meg") and tab.count(css(".board")) == 0
    expect tab.is_visible("You don't have permission to do that.")
  })
}

test "nothing is cut from a column that fits, though one of its notices is in Romanian" {
  play(() => {
    office = Office(PageSize { columns: 1, depth: 10 })
    pop = offering("POP, Ion", "Ștefan Țurcanu, soț și tată, și bunic.\nAt rest.", [])
    for wording in [abel(), pop] { _ = office.placed(wording, 0) }
    tab = open_desk(office)
    expect fits(tab) == ["Fits exactly"] and not tab.is_visible("Accept the cuts in column 1")
  })
}
