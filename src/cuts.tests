import calls { Edit }
import tasks
import test_tabs { css }
import server/scenarios { becomes_true }
import ../share/helpers/examples { al, meg, offering, short }
import ../share/wording { Wording }
import ./helpers/office { crowded }
import ./helpers/requests { revise_notice, send_notice }
import ./helpers/screens { fits, open_desk }
import ./main { play }
import ./notices { Submission }
import ./desk

with scenarios

test "the desk strikes out the smallest cut that saves a line, and the editor accepts it"
    with test_tabs {
  play(() => {
    (office, megs, als) = crowded(11)
    tab = open_desk(office)
    expect tab.texts(css("#column-1 del")) == ["Missed by all."]
    expect tab.is_visible("Cutting 3 words from 1 notice saves 1 line.")

    tab.click("Accept the cuts in column 1")
    expect fits(tab)[0] == "Fits exactly" and not tab.has_text(css("#column-1"), "Missed by all.")
    expect office.ann.open_tab("/notices/{megs}").is_visible("On the page, in full")
    senders = office.ann.open_tab("/notices/{als}")
    expect senders.is_visible("On the page, with 1 cut") and senders.is_visible("3 lines")
    expect senders.texts(css(".passages li")) == ["Missed by all. Cut"]
    senders.click("Your notices")
    expect senders.texts(css(".clippings .label"))
      == ["On the page, with 1 cut", "On the page, in full"]
    expect senders.texts(css(".clippings li:first-child .line"))
      == ["ROE, Al", "Suddenly.", "At sea."]
  })
}

test "the desk says when cuts aren't enough, and offers words back once there's room"
    with test_tabs {
  play(() => {
    (office, _, _) = crowded(10)
    third = office.placed(short(), 0)
    tab = open_desk(office)
    expect fits(tab)[0] == "5 lines over"
    expect tab.is_visible(
      "Cutting 16 words from 2 notices saves 3 lines. That still leaves 2 over."
    )
    tab.click("Accept the cuts in column 1")
    expect tab.is_visible("No more can be cut. Move a notice, or leave one out.")

    // With a line to spare, Meg's three words and Al's three are worth the same.
    office.place(third, 1)
    expect becomes_true(15s, () => tab.is_visible("There's room to put 3 words back in 1 notice."))
    tab.click("Put words back in column 1")
    expect fits(tab)[0] == "Fits exactly"
  })
}

test "an editor chooses among the lengths that a notice can really have" with test_tabs {
  play(() => {
    (office, _, _) = crowded(11)
    tab = open_desk(office)
    tab.click("Open DAY, Meg")
    expect tab.texts(css(".trims button")) == [
      "5 lines In full",
      "4 lines Without passages 1–2 (10 words)",
      "3 lines Without passages 1–3 (13 words)",
    ]

    tab.click("Cut to 4 lines")
    expect tab.texts(css("dialog .line"))
      == ["DAY, Meg", "Peacefully, on Monday.", "Gran to Ann, Bo and Cy.", "No flowers, please."]
    tab.click("Close")
    expect fits(tab)[0] == "Fits exactly" and tab.count(css("#column-1 del")) == 0
  })
}

test "a revision undoes a notice's cuts, but a new phone number doesn't" {
  play(() => {
    (office, megs, _) = crowded(11)
    office.cut(megs, 2)
    saved = office.ann.send(Server.notices.one(megs)).submission
    _ = office.ann.send(Server.notices.revise(megs, Edit.of(saved, Submission {
      ..saved,
      phone: "999",
    })))

    expect office.entry(megs).standing is :approved(_, 2)
    expect office.editor.send(Server.desk.sender(megs)).phone == "999"

    // Only the order of the passages changes.
    revise_notice(office.ann, megs, Wording { ..meg(), offers: meg().offers.reversed() })
    notice = office.ann.send(Server.notices.one(megs))
    expect notice.cuts == 0 and notice.status is :in_review
  })
}

test "the server refuses a cut that wasn't offered, saves nothing, or is of an unapproved notice" {
  play(() => {
    (office, megs, _) = crowded(11)
    expect office.cut(megs, 4) fails e and e.message == "Its sender hasn't offered that many cuts."
    expect office.cut(megs, 1) fails e and e.message == "That cut wouldn't save a line."
    expect office.ann.send(Server.cuts.choose(office.seen(megs), 2)) fails e
      and e.kind is :forbidden
    expect office.ann.send(Server.cuts.accept(office.friday, 0, office.proposal_for(11))) fails e
      and e.kind is :forbidden

    revise_notice(office.ann, megs, al())
    expect office.cut(megs, 1) fails e and e.message.contains("has to be approved")
    expect office.cut(send_notice(office.ann, office.friday), 2) fails e
      and e.message.contains("has to be approved")
  })
}

test "cuts that a withdrawal has made needless can't be accepted from an old screen" {
  play(() => {
    (office, megs, als) = crowded(11)
    stale = office.proposal_for(11)
    office.ann.send(Server.notices.withdraw(megs, Seen.of(meg())))
    expect office.editor.send(Server.cuts.accept(office.friday, 0, stale)) fails e
      and e.message.contains("That column has changed")
    expect office.entry(als).standing.cuts() == 0
  })
}

test "a revision that another editor has approved isn't cut from a screen that's older" {
  play(() => {
    (office, _, als) = crowded(11)
    (stale_proposal, stale_notice) = (office.proposal_for(11), office.seen(als))

    // The same cut would save the same line, and lose as many words.
    revision = offering("ROE, Al", "Suddenly.\nAt sea.\nFather of Jo.", ["Father of Jo."])
    revise_notice(office.ann, als, revision)
    office.approve_revision(als)
    expect office.editor.send(Server.cuts.accept(office.friday, 0, stale_proposal)) fails e
      and e.message.contains("That column has changed")
    expect office.editor.send(Server.cuts.choose(stale_notice, 1)) fails e
      and e.message.contains("has just revised")

    office.editor.send(Server.cuts.accept(office.friday, 0, office.proposal_for(11)))
    expect office.entry(als).standing.cuts() == 1
  })
}

test "a revision that races with a cut is never cut" {
  play(() => {
    simulate(only: [], () => {
      (office, _, als) = crowded(11)
      accepting = Server.cuts.accept(office.friday, 0, office.proposal_for(11))
      _ = tasks.map_index(2, i => {
        if i == 0 {
          _ = office.editor.post_call(accepting)
        } else {
          revise_notice(office.ann, als, meg())
        }
      })

      expect office.entry(als).standing is :revised(_)
    })
  })
}
