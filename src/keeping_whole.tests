// The mark that keeps a notice from being cut.
import tasks
import test_tabs { css }
import server/scenarios { checkpoint, kill, start }
import ../share/helpers/examples { short }
import ../share/page_size { PageSize }
import ./cuts
import ./desk
import ./editions
import ./helpers/office { Office, crowded }
import ./helpers/requests { letter_to, march, revise_notice }
import ./helpers/screens { fits, open_desk, open_proof, text_of }
import ./main { play }

with scenarios, test_tabs

test "marking a notice restores its words, and nothing cuts it until the mark is lifted" {
  play(() => {
    (office, megs, als) = crowded(11)
    stale = office.proposal_for(11)
    office.editor.send(Server.cuts.accept(office.friday, 0, stale))
    office.keep_whole(als, is_kept_whole: false)
    expect office.entry(als).standing is :approved(_, 1)

    office.keep_whole(als)
    expect office.entry(als).standing is :approved(_, 0) and office.column(0) == [megs, als]
    expect office.cut(als, 1) fails e
      and e.message == "That notice is marked “Keep whole”, so it can't be cut."
    expect office.editor.send(Server.cuts.accept(office.friday, 0, stale)) fails e
      and e.message.contains("That column has changed")
    expect office.proposal_for(11).value.map(change => copy change.version.id) == [megs]

    office.keep_whole(als, is_kept_whole: false)
    expect office.entry(als).standing is :approved(_, 0)
    expect office.proposal_for(11).value == stale.value
  })
}

type Step = move | revise | take_off | leave_out | restart

test "a mark lasts through all that's done to a notice, and marking decides nothing else" {
  play(() => {
    (office, megs, _) = crowded(11)
    office.keep_whole(megs)
    for step in Step.all {
      match step {
        :move => office.place(megs, 1)
        :revise => revise_notice(office.ann, megs, short())
        :take_off => office.take_off(megs)
        :leave_out => office.leave_out(megs)
        :restart => {
          kill()
          start([])
        }
      }

      marked = office.entry(megs)
      expect marked.is_kept_whole
      office.keep_whole(megs, is_kept_whole: false)
      expect not office.entry(megs).is_kept_whole
      office.keep_whole(megs)
      expect office.entry(megs) == marked
    }
  })
}

test "a mark that races with a cut leaves the notice whole" {
  play(() => {
    simulate(only: [], () => {
      (office, _, als) = crowded(11)
      racing = [
        Server.cuts.accept(office.friday, 0, office.proposal_for(11)),
        Server.cuts.choose(office.seen(als), 1),
        Server.cuts.keep_whole(office.seen(als), true),
      ]

      _ = tasks.map_index(racing.size, i => office.editor.post_call(racing[i]))
      expect office.entry(als).is_kept_whole and office.entry(als).standing is :approved(_, 0)
    })
  })
}

test "an editor marks a notice from the desk, which shows the mark wherever the notice is" {
  play(() => {
    (office, _, als) = crowded(11)
    tab = open_desk(office)
    tab.click("Accept the cuts in column 1")
    tab.click("Open ROE, Al")
    tab.click("Keep whole")
    expect tab.count(css(".trims")) == 0 and tab.is_visible("Lift the mark")
    tab.click("Close")
    expect fits(tab)[0] == "1 line over"
    expect tab.texts(css(".notice-body:has(.whole) .heading")) == ["ROE, Al"]
    expect tab.is_visible("Cutting 10 words from 1 notice saves 1 line.")

    office.take_off(als)
    tab.reload()
    expect tab.texts(css(".waiting .whole")) == ["Keep whole"]
    office.leave_out(als)
    tab.reload()
    expect tab.texts(css(".left-out .whole")) == ["Keep whole"]

    tab.click("ROE, Al")
    tab.click("Lift the mark")
    expect tab.count(css(".whole")) == 0 and not office.entry(als).is_kept_whole
  })
}

// The draft proof, its text, and the sender's two screens.
fn beyond_the_desk(office: Office, id: Str) -> List<Text> {
  proof = open_proof(office)
  senders = ["/", "/notices/{id}"].map(address => office.ann.open_tab(address).screen())
  [proof.screen(), text_of(proof)] + senders
}

test "the proof, the text and all that the sender is sent say nothing of a mark" {
  set_time_limit(3m)
  play(() => {
    (office, since) = (Office(), checkpoint())
    id = office.placed(short(), 0)
    unmarked = beyond_the_desk(office, id)
    office.keep_whole(id)
    expect beyond_the_desk(office, id) == unmarked

    office.close_edition()
    for shown in beyond_the_desk(office, id) + [letter_to("ann", since)] {
      expect shown.contains("ROE, Al") and not shown.lower_ascii().contains("whole")
    }

    desk = open_desk(office)
    desk.click("ROE, Al")
    expect desk.is_visible("It was marked “Keep whole”.") and not desk.is_visible("Lift the mark")
  })
}

test "a copy for another edition has no mark" {
  play(() => {
    office = Office()
    id = office.placed(short(), 0)
    office.keep_whole(id)
    office.close_edition()
    next = office.editor.send(Server.editions.open(march(12), PageSize { columns: 1, depth: 10 }))
    office.ann.open_tab("/notices/{id}/again").click("Send to the editor")
    expect office.editor.send(Server.desk.desk(next)).entries.map(it => it.is_kept_whole) == [false]
  })
}
