import test_tabs { css }
import server/scenarios { TestClient, anonymous }
import ./account { joined, signed_in }
import ./main { play }

with scenarios

// A scene starts on Monday, March 1, 2027.
pub fn march(day: Int) -> time.Date { time.Date.of(2027, 3, day) else panic("no such day") }

// Opens Friday's edition, and returns its id.
pub fn open_edition(
  editor: TestClient,
  size: PageSize = PageSize { columns: 2, depth: 20 },
) -> Text {
  editor.send(Server.editions.open(march(5), size))
}

test "an editor opens editions, which are listed with the latest first" with test_tabs {
  play(() => {
    editor = signed_in("admin")
    _ = open_edition(editor)
    tab = editor.open_tab("/editions")
    tab.type("Publication day", "2027-03-12")
    tab.type("Columns", "3")
    tab.type("Lines in a column", "45")
    tab.click("Open the edition")
    tab.visit("/editions")
    expect tab.texts(css("tbody tr")) == [
      "Friday, March 12, 2027 3 columns of 45 lines",
      "Friday, March 5, 2027 2 columns of 20 lines",
    ]
  })
}

test "an edition can't be opened for a day that has passed, or that has one" {
  play(() => {
    (editor, size) = (signed_in("admin"), PageSize { columns: 1, depth: 10 })
    _ = editor.send(Server.editions.open(march(1), size))
    expect editor.send(Server.editions.open(march(1), size)) fails e
      and e.message == "There's already an edition for that day."
    yesterday = march(1).plus_days(-1) else never
    expect editor.send(Server.editions.open(yesterday, size)) fails e
      and e.message == "That day has passed."
  })
}

test "only an editor can open or list editions" {
  play(() => {
    ann = joined("ann")
    expect open_edition(ann) fails e and e.kind is :forbidden
    expect ann.send(Server.editions.list()) fails e and e.kind is :forbidden
    expect anonymous().send(Server.editions.list()) fails e and e.kind is :signed_out
  })
}

test "an editor loads a sample edition, which readers can't mistake for the real one"
    with test_tabs {
  play(() => {
    (editor, ann) = (signed_in("admin"), joined("ann"))
    tab = editor.open_tab("/editions")
    tab.click("Load a sample edition")
    expect tab.is_visible("0 notices on the page · 16 to review · 0 lines over")
    expect ann.send(Server.editions.open_sample()) fails e and e.kind is :forbidden

    _ = open_edition(editor)
    expect ann.open_tab("/notices/new").texts(css("[name=edition_id] option"))
      == ["Friday, March 5, 2027", "Friday, March 5, 2027 (sample, not for print)"]
  })
}
