import test_tabs { css }
import server/scenarios { anonymous, wait }
import ../share/helpers/examples { meg }
import ./account { joined, signed_in }
import ./desk
import ./helpers/office { Office }
import ./helpers/requests { march, open_edition, send_notice }
import ./helpers/screens { fits, open_desk }
import ./main { play }
import ./notices

with scenarios

test "an editor opens editions, which are listed with the latest first" with test_tabs {
  play(() => {
    editor = signed_in("admin")
    friday = open_edition(editor)
    for _ in 0..2 { _ = send_notice(editor, friday) }
    first = editor.send(Server.desk.desk(friday)).entries[0].version()
    editor.send(Server.desk.place(calls.Seen.of(first), 0, none))

    tab = editor.open_tab("/editions")
    expect tab.value("Columns") == "2" and tab.value("Lines in a column") == "20"
    tab.type("Publication day", "2027-03-12")
    tab.type("Columns", "3")
    tab.type("Lines in a column", "45")
    tab.click("Open the edition")
    expect tab.is_visible("3 columns of 45 lines")
    tab.visit("/editions")
    expect tab.texts(css("tbody tr"))
      == ["Friday, March 12, 2027 Open 0", "Friday, March 5, 2027 1 to review 2"]
  })
}

test "an edition can't be opened for a day that has passed, or that has one" {
  play(() => {
    (editor, size) = (signed_in("admin"), PageSize { columns: 1, depth: 10 })
    _ = editor.send(Server.editions.open(march(1), size))
    expect editor.send(Server.editions.open(march(1), size)) fails e
      and e.message == "There's already an edition for that day."
    yesterday = march(1).plus_days(-1) else never
    expect editor.send(Server.editions.open(yesterday, size)) fails e
      and e.message == "That day has passed."
  })
}

test "only an editor can open or list editions" {
  play(() => {
    ann = joined("ann")
    expect open_edition(ann) fails e and e.kind is :forbidden
    expect ann.send(Server.editions.list()) fails e and e.kind is :forbidden
    expect anonymous().send(Server.editions.list()) fails e and e.kind is :signed_out
  })
}

test "an editor loads a sample edition, and can't mistake it for the real one" with test_tabs {
  play(() => {
    (editor, ann) = (signed_in("admin"), joined("ann"))
    tab = editor.open_tab("/editions")
    tab.click("Load a sample edition")
    expect tab.is_visible("0 notices on the page · 16 to review · 0 lines over")
    expect ann.send(Server.editions.open_sample()) fails e and e.kind is :forbidden

    _ = open_edition(editor)
    expect editor.open_tab("/notices/new").texts(css("section:last-of-type option"))
      == ["Friday, March 5, 2027", "Friday, March 5, 2027 (sample, not for print)"]
  })
}

test "an editor changes the page's size, but can't drop a column that has notices" with test_tabs {
  play(() => {
    office = Office()
    _ = office.placed(meg(), 1)
    tab = open_desk(office)
    tab.click("2 columns of 20 lines")
    tab.type("Columns", "1")
    tab.click("Save")
    expect tab.is_visible("Move the notices out of column 2 first.")

    tab.type("Columns", "3")
    tab.type("Lines in a column", "10")
    tab.click("Save")
    expect fits(tab) == ["10 lines to spare", "3 lines to spare", "10 lines to spare"]
  })
}

test "an editor removes a sample edition, with its notices" with test_tabs {
  play(() => {
    office = Office.with_only_sample()
    tab = open_desk(office)
    tab.click("4 columns of 34 lines")
    tab.click("Remove the edition")
    tab.click("Remove it")
    expect tab.is_visible("No edition has been opened yet.")
    expect office.editor.send(Server.notices.mine()).is_empty()
  })
}

test "an edition that has someone else's notice isn't removed, and a reader can't change one" {
  play(() => {
    office = Office()
    _ = (send_notice(office.editor, office.friday), send_notice(office.ann, office.friday))
    expect office.editor.send(Server.editions.remove(office.friday)) fails e
      and e.message.contains("Other people have sent notices")
    expect office.entries().size == 2

    change = Edit.of(PageSize { columns: 2, depth: 20 }, PageSize { columns: 2, depth: 99 })
    expect office.ann.send(Server.editions.resize(office.friday, change)) fails e
      and e.kind is :forbidden
    expect office.ann.send(Server.editions.remove(office.friday)) fails e and e.kind is :forbidden
  })
}

test "an edition whose day has passed isn't removed either, and its sender keeps their notice"
    with test_tabs {
  play(() => {
    office = Office()
    _ = send_notice(office.ann, office.friday)
    wait(120h)
    expect office.editor.send(Server.editions.remove(office.friday)) fails e
      and e.message.contains("Other people have sent notices")
    expect office.ann.open_tab("/").texts(css(".heading")) == ["DAY, Meg"]
  })
}
