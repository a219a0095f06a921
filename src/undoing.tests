// Undoing a plan, by direct calls.
import calls { Edit }
import tasks
import server/scenarios { anonymous, checkpoint, wait }
import ../share/helpers/examples { abel, bell, roe }
import ../share/wording { Wording }
import ./closing
import ./helpers/office { Office, my_page, three_deaths }
import ./helpers/requests { no_plan, not_latest, revise_notice, submission }
import ./main { play }
import ./notices
import ./people { invited }

with scenarios

// Gives the surnames in the first two columns, with * after one that's cut and ? after a revision.
fn page_in_brief(office: Office) -> List<Text> {
  [0, 1].map(
    index => office.column(index)
      .map(id => {
        entry = office.entry(id)
        flag = match entry.standing {
          :approved(_, 0) => ""
          :approved(_, _) => "*"
          else => "?"
        }

        "{entry.wording.heading.cut(',').0}{flag}"
      })
      .join(" ")
  )
}

const has_closed = "That edition has closed, so nothing in it can change."

test "undoing a plan for an empty page leaves every notice waiting" {
  play(() => {
    (office, _, _, _) = three_deaths()
    before = office.entries()
    expect office.editor.send(office.undoing()) fails e and e.message == no_plan
    office.editor.send(office.accepting())
    office.editor.send(office.undoing())
    expect page_in_brief(office) == ["", ""] and office.entries() == before
    expect office.ann.send(Server.notices.mine())
      .all(it => it.status is :in_review and it.cuts == 0)
    expect office.close_edition() fails e and e.message == "3 notices are still to be reviewed."
  })
}

test "work by hand since the plan is undone too, and nobody is mailed" {
  play(() => {
    (office, abels, _, coxs) = my_page()
    (before, since) = (office.entries(), checkpoint())
    office.editor.send(office.accepting())
    expect page_in_brief(office) == ["ABEL", "BELL COX*"]
    office.cut(coxs, 0)
    roes = office.placed(roe(), 0)
    if each(false, true) { office.take_off(abels) }

    office.editor.send(office.undoing())
    expect office.entries()[..3] == before and office.entry(roes).standing is :waiting
    wait(1m)
    expect since.outgoing_calls("MAIL ann@example.com").is_empty()
  })
}

test "only the latest plan can be undone, and only once" {
  play(() => {
    (office, _, bells, coxs) = my_page()
    office.editor.send(office.accepting())
    first = office.undoing()
    office.place(coxs, 1, before: bells)
    office.editor.send(office.accepting(:as_arranged))
    expect office.editor.send(first) fails e and e.message == not_latest
    expect page_in_brief(office) == ["ABEL COX*", "BELL"]

    second = office.undoing()
    office.editor.send(second)
    expect office.plan_to_undo() is none
    for call in [first, second] {
      expect office.editor.send(call) fails e and e.message == no_plan
    }

    expect page_in_brief(office) == ["ABEL", "COX* BELL"]
  })
}

test "each dropped column is named, unless its notices wouldn't return" {
  play(() => {
    office = Office(PageSize { columns: 5, depth: 20 })
    ids = [4, 2, 2, 3].map(column => office.placed(roe(), column))
    office.editor.send(office.accepting())
    office.resize(2)
    office.leave_out(ids[3])
    before = office.entries()
    expect office.editor.send(office.undoing()) fails e
      and e.message.starts_with("Undoing needs column 3 and column 5, which")
    expect office.entries() == before

    office.ann.send(Server.notices.withdraw(ids[0], Seen.of(roe())))
    office.resize(3)
    office.editor.send(office.undoing())
    expect office.column(2) == ids[1..3]
  })
}

test "the page keeps its present size, so a column may run over" {
  play(() => {
    office = Office(PageSize { columns: 2, depth: 11 })
    for wording in [abel(), bell()] { _ = office.placed(wording, 1) }
    office.editor.send(office.accepting())
    office.resize(2, depth: 10)
    office.editor.send(office.undoing())
    expect office.read_proof().obstacles == ["Column 2 is 1 line over."]
  })
}

type Since = revised | revised_and_approved | revised_when_left_out | kept_whole | withdrawn

test "undoing cuts no revision or marked notice, approves no revision and revives no notice" {
  since =
    each(Since.revised, :revised_and_approved, :revised_when_left_out, :kept_whole, :withdrawn)
  play(() => {
    (office, _, bells, _) = my_page()
    office.editor.send(office.accepting())
    (call, editor) = (office.undoing(), copy office.editor)
    reworded = Wording { ..bell(), text: bell().text.replace("Friday", "Monday") }
    expected = match since {
      :revised => {
        revise_notice(office.ann, bells, Wording { ..bell(), offers: [] })
        "ABEL BELL?"
      }
      :revised_and_approved => {
        revise_notice(office.ann, bells, reworded)
        office.approve_revision(bells)
        "ABEL BELL"
      }
      :revised_when_left_out => {
        office.leave_out(bells)
        revise_notice(office.ann, bells, reworded)
        "ABEL BELL?"
      }
      :kept_whole => {
        office.keep_whole(bells)
        "ABEL BELL"
      }
      :withdrawn => {
        office.ann.send(Server.notices.withdraw(bells, Seen.of(bell())))
        "ABEL"
      }
    }

    editor.send(call)
    expect page_in_brief(office) == [expected, "COX"]
    expect office.entries().any(entry => entry.is_kept_whole) == (since is :kept_whole)
  })
}

test "an undo changes no other edition, and one edition's is no good for another" {
  play(() => {
    (office, _, _, _) = my_page()
    sample = office.load_sample()
    for it in [office, sample] { office.editor.send(it.accepting()) }
    before = sample.desk()
    others = Seen.of(office.plan_to_undo() else never)
    expect office.editor.send(Server.undoing.undo(sample.friday, others)) fails e
      and e.message == not_latest

    office.editor.send(office.undoing())
    expect sample.desk() == before
  })
}

test "only an editor can undo, and nobody can after closing" {
  play(() => {
    (office, _, _, _) = my_page()
    office.editor.send(office.accepting())
    call = office.undoing()
    expect office.ann.send(call) fails e and e.kind is :forbidden
    expect anonymous().send(call) fails e and e.kind is :signed_out
    expect page_in_brief(office) == ["ABEL", "BELL COX*"]

    office.close_edition()
    final = office.read_proof()
    expect office.editor.send(call) fails e and e.message == has_closed
    expect office.read_proof() == final and page_in_brief(office) == ["ABEL", "BELL COX*"]
  })
}

test "of two undos and a closing that race, just one happens, and all of it" {
  play(() => {
    simulate(only: [], () => {
      (office, _, _, _) = my_page()
      office.editor.send(office.accepting())
      editors = [copy office.editor, invited("ed", :editor).0]
      closing = Server.closing.close(office.friday, Seen.of(office.read_proof()))
      racing = [office.undoing(), office.undoing(), closing]
      statuses = tasks.map_index(3, i => editors[i % 2].post_call(racing[i]).status())
      expect statuses.count(it => it < 300) == 1 and statuses.all(it => it < 500)

      is_closed = statuses[2] < 300
      expect page_in_brief(office)
        == if is_closed { ["ABEL", "BELL COX*"] } else { ["ABEL BELL*", "COX"] }
      expect office.read_proof().is_closed == is_closed and office.plan_to_undo() is none
    })
  })
}

test "an undo that races with a revision never cuts or approves it" {
  play(() => {
    simulate(only: [], () => {
      (office, _, bells, _) = my_page()
      office.editor.send(office.accepting())
      call = office.undoing()
      revision = Edit.of(submission(bell()), submission(Wording { ..bell(), heading: "BELL, Bob" }))
      replies = tasks.map_index(2, i => match i {
        0 => office.editor.post_call(call)
        else => office.ann.post_call(Server.notices.revise(bells, revision))
      })

      expect replies.all(reply => reply.status() < 300)
        and page_in_brief(office) == ["ABEL BELL?", "COX"]
    })
  })
}
