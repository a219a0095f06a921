// Fitting the whole page, through the page.
import test_tabs { BoundingBox, BrowserTab, css }
import server/scenarios { becomes_true, wait }
import ../share/helpers/examples { abel, bell, cox, day, lee, offering, roe }
import ../share/page_size { PageSize }
import ../share/wording { Wording }
import ./account { signed_in }
import ./helpers/office { Office, three_deaths }
import ./helpers/requests { revise_notice, send_notice }
import ./helpers/screens { fits, open_desk, surnames, surnames_by_column }
import ./main { play }

with scenarios, test_tabs

fn open_plan(office: Office) -> BrowserTab {
  tab = open_desk(office)
  tab.click("Fit the page")
  tab
}

fn struck(tab: BrowserTab) -> List<Text> { tab.texts(css(".board del")) }
fn orders(tab: BrowserTab) -> List<Text> { tab.texts(css("[role=tab]")) }
fn named(tab: BrowserTab) -> List<Text> { tab.texts(css(".named li")) }
fn show_as_arranged(tab: BrowserTab) { tab.click(css("[role=tab]:last-child")) }

test "a plan saves words by another break, and changes nothing until it's accepted" {
  play(() => {
    (office, _, _, _) = three_deaths()
    tab = open_plan(office)
    expect orders(tab) == ["A to Z 2 words lost", "As arranged 2 words lost"]
    expect surnames_by_column(tab) == ["ABEL", "BELL COX"]
      and fits(tab) == ["4 lines to spare", "Fits exactly"]
    expect struck(tab) == ["No flowers."] and tab.texts(css(".lost")) == ["−2"]
    expect tab.texts(css(".count")) == ["4", "4", "3"]
    expect surnames(tab, ".notice-body:has(.to-approve)") == "ABEL BELL COX"
    expect tab.is_visible(
      "Every column fits, and 2 words are lost in all. Accepting approves 3 notices."
    )
    expect office.entries().all(entry => entry.standing is :waiting)

    tab.click("Accept this plan")
    expect tab.is_visible("3 notices on the page · 0 to review · 0 lines over")
    expect surnames_by_column(tab) == ["ABEL", "BELL COX"]
      and fits(tab) == ["4 lines to spare", "Fits exactly"]
    office.close_edition()
    tab.reload()
    expect not tab.is_visible("Fit the page")
  })
}

test "a plan goes around a notice that's kept whole, and waits for its revision to be approved" {
  play(() => {
    (office, _, _, coxs) = three_deaths()
    office.editor.send(office.accepting())
    tab = open_desk(office)
    tab.click("Open COX, Cy")
    tab.click("Keep whole")
    tab.click("Close")
    expect fits(tab)[1] == "1 line over" and struck(tab) == ["He will be much missed."]
    expect office.cut(coxs, 1) fails e and e.message.contains("Keep whole")

    tab.click("Fit the page")
    expect surnames_by_column(tab) == ["ABEL BELL", "COX"]
      and struck(tab) == ["He will be much missed."]
    expect orders(tab)[0] == "A to Z 5 words lost" and tab.count(css(".to-approve")) == 0

    revise_notice(office.ann, coxs, Wording {
      ..cox(),
      text: cox().text.replace("Friday", "Monday"),
    })

    expect becomes_true(15s, () => named(tab) == ["COX, Cy"])
    expect orders(tab) == ["A to Z no plan", "As arranged no plan"]
      and not tab.is_visible("Accept this plan")
    tab.click("COX, Cy")
    tab.click("Approve the revision")
    tab.click("Close")
    expect surnames_by_column(tab) == ["ABEL BELL", "COX"]
      and surnames(tab, ".notice-body:has(.whole)") == "COX"
    expect tab.is_visible("Funeral on Monday.")
  })
}

test "an old plan is refused and the new one is shown, whether or not that had reached the screen" {
  has_arrived = each(false, true)
  play(() => {
    (office, abels, _, coxs) = three_deaths()
    office.editor.send(office.accepting())
    tab = open_plan(office)
    if not has_arrived {
      tab.set_network(:late_request(5s))
      tab.click("Accept this plan")
    }

    lees = send_notice(office.ann, office.friday, lee())
    tab.set_network(:ok)
    wait(15s)
    if has_arrived { tab.click("Accept this plan") }
    expect office.entry(lees).standing is :waiting and tab.screen().contains("changed")
    expect surnames_by_column(tab) == ["LEE ABEL", "BELL COX"]
      and fits(tab) == ["Fits exactly", "Fits exactly"]
    expect surnames(tab, ".notice-body:has(.to-approve)") == "LEE"

    // COX has been cut already, and the plan shows those words so that it can strike them.
    expect struck(tab) == ["No flowers."]

    for id in [lees, abels] { office.leave_out(id) }

    tab.reload()
    expect surnames_by_column(tab) == ["BELL", "COX"] and struck(tab).is_empty()
    tab.click("Accept this plan")
    expect office.entry(coxs).standing is :approved(_, 0)
      and office.entry(lees).standing is :left_out(_)
  })
}

test "the editor chooses between A to Z and the order that they've arranged" {
  play(() => {
    office = Office(PageSize { columns: 2, depth: 30 })
    headings = [
      "ORR, Di", "O'NEILL, Pat", "ÉDEN, Li", "DAYE, Al", "de Vere, Jo", "DAY, Meg", "OAKES, Sam",
    ]
    ids = headings.map(it => send_notice(office.ann, office.friday, offering(it, "At sea.", [])))
    office.place(ids[6], 0)
    office.place(ids[2], 1)
    tab = open_plan(office)
    expect surnames_by_column(tab) == ["DAY DAYE de Vere ÉDEN OAKES O'NEILL ORR", ""]

    show_as_arranged(tab)
    expect surnames_by_column(tab) == ["OAKES ÉDEN ORR O'NEILL DAYE de Vere DAY", ""]
    tab.click("Accept this plan")
    expect office.column(0) == [6, 2, 0, 1, 3, 4, 5].map(at => copy ids[at])
  })
}

test "of two plans that lose as many words, the one that shares the loss is shown" {
  play(() => {
    office = Office(PageSize { columns: 1, depth: 14 })
    for wording in [bell(), cox(), day()] { _ = office.placed(wording, 0) }
    tab = open_plan(office)
    expect surnames(tab, ".notice-body:has(del)") == "COX DAY"
      and struck(tab) == ["No flowers.", "No flowers."]
  })
}

test "when nothing fits, the editor is told what depth or which notice less would do" {
  play(() => {
    office = Office(PageSize { columns: 1, depth: 10 })
    ids = [abel(), bell(), roe()].map(wording => send_notice(office.ann, office.friday, wording))
    for id in ids[..2] { office.keep_whole(id) }
    tab = open_plan(office)
    expect orders(tab) == ["A to Z won't fit", "As arranged won't fit"]
    expect tab.screen().contains("They would fit in 14 lines.")
      and not tab.is_visible("Accept this plan")
    expect named(tab) == ["ABEL, Ann", "BELL, Bo"]

    for id in ids[..2] { office.keep_whole(id, is_kept_whole: false) }
    expect becomes_true(15s, () => tab.screen().contains("They would fit in 12 lines."))
    expect named(tab) == ["ABEL, Ann", "BELL, Bo", "ROE, Al"]

    _ = send_notice(office.ann, office.friday, offering("LONG, Jo", "Line.\n".repeat(190), []))
    expect becomes_true(15s, () => tab.screen().contains("Even 200 lines aren't enough."))
    expect tab.is_visible("Leaving out just one notice wouldn't be enough.")
  })
}

test "an edition with no notices has nothing to accept" {
  play(() => {
    tab = open_plan(Office())
    expect tab.is_visible("No notices are on the page or waiting.")
      and not tab.is_visible("Accept this plan")
  })
}

test "a plan's notes stand clear of every heading and divider" {
  (width, height) = each((1440, 900), (1000, 700), (390, 800))
  play(() => {
    sample = Office.with_only_sample()
    marchetti = sample.entries().first_where(it => it.wording.heading.starts_with("MARCHETTI"))
    sample.keep_whole(marchetti?.id else never)
    tab = open_plan(sample)
    tab.resize(width, height)
    (notes, others) = (
      tab.bounding_boxes(css(".note")),
      tab.bounding_boxes(css(".line, .section-head, .short-rule")),
    )

    // A note's box is a whole line high, so the space around its small letters is inside that.
    expect notes.size == 17
    for note in notes {
      expect note.height > 15.0
      inner = BoundingBox { ..note, y: note.y + 0.5, height: note.height - 1.0 }
      expect not others.any(other => other.overlaps(inner))
    }
  })
}

test "a sample loses 38 words in either order, but from different families" {
  play(() => {
    tab = signed_in("admin").open_tab("/editions")
    tab.click("Load a sample edition")
    tab.click("Fit the page")
    expect orders(tab) == ["A to Z 38 words lost", "As arranged 38 words lost"]
    expect [1, 2, 3, 4].map(it => tab.count(css("#column-{it} .desk-notice"))) == [5, 4, 3, 4]
    expect surnames(tab, ".notice-body:has(del)") == "FERRIS LINDQVIST OKAFOR PROWSE – NAIR"
    expect tab.texts(css(".lost")) == ["−4", "−11", "−14", "−9"]

    show_as_arranged(tab)
    expect [1, 2, 3, 4].map(it => tab.count(css("#column-{it} .desk-notice"))) == [4, 4, 4, 4]
    expect tab.texts(css(".notice-body:has(.lost)")).any(it => it.contains("−23 HALLAM"))
    expect tab.texts(css(".lost")).map(it => it["−".size..].to_int() else never).sum() == 38
    planned = (surnames_by_column(tab), fits(tab))
    tab.click("Accept this plan")
    expect tab.is_visible("Read the proof and close")
      and (surnames_by_column(tab), fits(tab)) == planned
  })
}

test "dashes aren't counted as words, so the notice that really loses fewer is the one that's cut" {
  play(() => {
    office = Office(PageSize { columns: 1, depth: 10 })
    (roles, missed) = ("Wife – Mum – Nan – friend.", "He will be much missed.")
    for (heading, offered) in [("DAY, Meg", roles), ("BELL, Bo", missed)] {
      _ = office.placed(offering(heading, "Died on Monday.\n{offered}\nAt rest.", [offered]), 0)
    }

    tab = open_desk(office)
    expect fits(tab) == ["1 line over"] and struck(tab) == [roles]
    expect tab.is_visible("Cutting 4 words from 1 notice saves 1 line.")
    tab.click("Open DAY, Meg")
    expect tab.is_visible("Without passage 1 (4 words)")
    tab.click("Close")

    tab.click("Fit the page")
    expect orders(tab) == ["A to Z 4 words lost", "As arranged 4 words lost"]
    expect struck(tab) == [roles]
    show_as_arranged(tab)
    expect struck(tab) == [roles]
  })
}
