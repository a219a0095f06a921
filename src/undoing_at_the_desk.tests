// Undoing a plan, through the page.
import test_tabs { BrowserTab, css }
import server/scenarios { becomes_true, kill, start, wait }
import ../share/helpers/examples { roe }
import ../share/page_size { PageSize }
import ./helpers/office { Office, my_page }
import ./helpers/requests { no_plan, not_latest }
import ./helpers/screens { fits, open_desk, surnames_by_column }
import ./main { play }
import ./people { invited }

with scenarios, test_tabs

fn undo(tab: BrowserTab) {
  tab.click("Undo the plan")
  tab.click("Undo it")
}

test "the desk offers an undo once a plan is accepted, asks first, and gives back the same proof" {
  play(() => {
    (office, _, _, _) = my_page()
    (mine, tab) = (office.read_proof(), open_desk(office))
    expect not tab.is_visible("Undo the plan")
    tab.click("Fit the page")
    tab.click("Accept this plan")
    planned = office.read_proof()

    tab.click("Undo the plan")
    tab.click("Cancel")
    expect surnames_by_column(tab) == ["ABEL", "BELL COX"] and office.read_proof() == planned

    undo(tab)
    expect surnames_by_column(tab) == ["ABEL BELL", "COX"] and office.read_proof() == mine
    expect not tab.is_visible("He will be much missed.") and tab.is_visible("No flowers.")
    expect not tab.is_visible("Undo the plan")
  })
}

// Returns an office whose edition is the sample, laid out by section.
fn laid_out_sample() -> Office {
  office = Office().load_sample()
  office.lay_out_all()
  office
}

const in_place = "This plan is already in place, so accepting it changes nothing."

test "a plan that's in place says so, and accepting it again keeps the editor's page to undo to" {
  play(() => {
    office = laid_out_sample()
    (mine, tab) = (office.read_proof(), open_desk(office))
    tab.click("Fit the page")
    expect not tab.screen().contains(in_place)
    tab.click("Accept this plan")
    tab.back()
    expect tab.screen().contains(in_place)
    tab.click("Accept this plan")

    undo(tab)
    expect office.read_proof() == mine and not tab.is_visible("Undo the plan")
  })
}

test "if a notice was moved between two acceptances, undoing gives the page with that move" {
  play(() => {
    office = laid_out_sample()
    office.editor.send(office.accepting())
    office.place(office.column(0)[0], 1)
    (moved, tab) = (office.read_proof(), open_desk(office))
    tab.click("Fit the page")
    expect not tab.screen().contains(in_place)
    tab.click("Accept this plan")
    undo(tab)
    expect office.read_proof() == moved
  })
}

test "a notice that's left out stays out, and its column's proposal is to put words back" {
  play(() => {
    (office, abels, _, coxs) = my_page()
    office.editor.send(office.accepting())
    office.leave_out(abels)
    tab = open_desk(office)
    undo(tab)
    expect tab.texts(css(".left-out li")) == ["ABEL, Ann"]
    expect surnames_by_column(tab) == ["BELL", "COX"]
      and fits(tab) == ["5 lines to spare", "4 lines to spare"]
    expect tab.is_visible("There's room to put 5 words back in 1 notice.")
      and tab.is_visible("Put words back in column 1")
    expect office.entry(coxs).standing is :approved(_, 0)
  })
}

test "a dropped column is named, and the undo works once the page has it again" {
  play(() => {
    office = Office(PageSize { columns: 3, depth: 10 })
    _ = office.placed(roe(), 2)
    office.editor.send(office.accepting())
    office.resize(2)
    tab = open_desk(office)
    undo(tab)
    expect tab.is_visible(
      "Undoing needs column 3, which the page no longer has. Widen the page first."
    )
    expect surnames_by_column(tab) == ["ROE", ""]

    office.resize(3)
    expect becomes_true(15s, () => surnames_by_column(tab) == ["ROE", "", ""])
    undo(tab)
    expect surnames_by_column(tab) == ["", "", "ROE"]
  })
}

test "another editor can undo days later, after a restart, and the first is then refused" {
  play(() => {
    (office, _, _, _) = my_page()
    (mine, second) = (office.read_proof(), Office { ..office, editor: invited("ed", :editor).0 })
    office.editor.send(office.accepting())
    kill()
    start([])
    wait(72h)
    (firsts, seconds) = (open_desk(office), open_desk(second))
    firsts.set_network(:late_request(5s))
    undo(firsts)
    undo(seconds)
    firsts.set_network(:ok)
    wait(6s)
    expect firsts.is_visible(no_plan)
    expect surnames_by_column(seconds) == ["ABEL BELL", "COX"] and office.read_proof() == mine
  })
}

test "an undo for an earlier plan is refused, whether or not the newer had reached the screen" {
  has_arrived = each(false, true)
  play(() => {
    (office, _, bells, coxs) = my_page()
    office.editor.send(office.accepting())
    tab = open_desk(office)
    tab.click("Undo the plan")
    if not has_arrived {
      tab.set_network(:late_request(5s))
      tab.click("Undo it")
    }

    office.place(coxs, 1, before: bells)
    office.editor.send(office.accepting(:as_arranged))
    tab.set_network(:ok)
    wait(15s)
    if has_arrived { tab.click("Undo it") }
    expect tab.is_visible(not_latest) and surnames_by_column(tab) == ["ABEL COX", "BELL"]

    undo(tab)
    expect surnames_by_column(tab) == ["ABEL", "COX BELL"] and not tab.is_visible("Undo the plan")
  })
}

test "an undo whose reply is lost isn't reported as refused" {
  play(() => {
    (office, _, _, _) = my_page()
    office.editor.send(office.accepting())
    tab = open_desk(office)
    tab.set_network(:lost_reply(1))
    undo(tab)
    wait(10s)
    expect surnames_by_column(tab) == ["ABEL BELL", "COX"] and not tab.is_visible(no_plan)
  })
}

test "a closed edition offers no undo, and an editor who was being asked is told" {
  play(() => {
    (office, _, _, _) = my_page()
    office.editor.send(office.accepting())
    tab = open_desk(office)
    tab.click("Undo the plan")
    office.close_edition()
    expect becomes_true(15s, () => tab.is_visible("Closed, with 3 notices on the page"))
    expect tab.screen().contains("This page changed before you could answer")
    expect tab.texts(css("button")).all(label => not label.contains("Undo"))
  })
}
