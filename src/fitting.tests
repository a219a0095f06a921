// Plans and accepting them, by direct calls.
import calls { Edit }
import tasks
import server/scenarios { anonymous, kill, start }
import ../share/helpers/examples { abel, cox, lee, roe }
import ../share/wording { Wording }
import ./cuts
import ./editions
import ./helpers/office { Office, three_deaths }
import ./helpers/requests { revise_notice, send_notice, submission }
import ./main { play }
import ./notices { Submission }
import ./people { invited }

with scenarios

fn a_to_z(office: Office) -> Outcome {
  office.editor.send(Server.fitting.plans(office.friday)).a_to_z
}

fn cuts_of(office: Office) -> List<Int> {
  office.entries().map(entry => Int(entry.standing.cuts()))
}

test "accepting approves, places and cuts together, and the editor can go on by hand" {
  play(() => {
    (office, abels, bells, coxs) = three_deaths()
    call = office.accepting()
    expect office.entries().all(entry => entry.standing is :waiting)
    office.editor.send(call)
    kill()
    start([])
    expect office.column(0) == [abels] and office.column(1) == [bells, coxs]
    expect cuts_of(office) == [0, 0, 1]

    office.place(bells, 0, before: abels)
    office.cut(abels, 1)
    expect office.column(0) == [bells, abels] and cuts_of(office) == [1, 0, 1]
    office.close_edition()
  })
}

test "each plan that changes the page is the one to undo, until its edition is closed or removed" {
  play(() => {
    (office, abels, _, _) = three_deaths()
    expect office.plan_to_undo() is none
    office.editor.send(office.accepting())
    first = office.plan_to_undo() else never
    for ordering in Ordering.all { office.editor.send(office.accepting(ordering)) }
    expect office.plan_to_undo() == first

    office.cut(abels, 1)
    office.editor.send(office.accepting())
    expect office.plan_to_undo() is some(second) and second != first
    office.close_edition()
    expect office.plan_to_undo() is none

    sample = office.load_sample()
    office.editor.send(sample.accepting())
    office.editor.send(Server.editions.remove(sample.friday))
    expect office.editor.send(Server.editions.list()).size == 1
  })
}

test "a plan is in place if the page was made so by hand, and not if anything differs" {
  differing = each("nothing", "column", "order", "cuts", "approval")
  play(() => {
    (office, abels, bells, coxs) = three_deaths()
    office.place(coxs, 1)
    office.place(bells, 1, before: if differing != "order" { coxs } else { none })
    if differing != "cuts" { office.cut(coxs, 1) }
    if differing != "approval" {
      office.place(abels, if differing == "column" { 1 } else { 0 }, before: bells)
    }

    office.editor.send(office.accepting())
    expect (office.plan_to_undo() is none) == (differing == "nothing")
  })
}

type Change =
  | sent
  | withdrawn
  | reworded
  | reworded_and_back
  | offered_less
  | marked
  | placed
  | left_out
  | deepened

test "a plan is refused after any change to it or to a notice's words, and nothing changes" {
  change = each(
    Change.sent, :withdrawn, :reworded, :reworded_and_back, :offered_less, :marked, :placed,
    :left_out, :deepened,
  )
  play(() => {
    (office, abels, _, _) = three_deaths()
    (stale, editor) = (office.accepting(), copy office.editor)

    // ABEL isn't cut, so none of these revisions moves a line of the plan.
    reworded = Wording { ..abel(), text: abel().text.replace("Friday", "Monday") }
    match change {
      :sent => _ = send_notice(office.ann, office.friday, lee())
      :withdrawn => office.ann.send(Server.notices.withdraw(abels, Seen.of(abel())))
      :reworded => revise_notice(office.ann, abels, reworded)
      :reworded_and_back => for it in [reworded, abel()] { revise_notice(office.ann, abels, it) }
      :offered_less => revise_notice(office.ann, abels, Wording { ..abel(), offers: [] })
      :marked => office.keep_whole(abels)
      :placed => office.place(abels, 0)
      :left_out => office.leave_out(abels)
      :deepened => office.resize(2, depth: 11)
    }

    before = office.entries()
    expect editor.send(stale) fails e
      and e.message == "The plan has changed. Please look at it again."
    expect office.entries() == before
    editor.send(office.accepting())
    office.close_edition()
  })
}

test "a new phone number isn't a change, and nor is work by hand that leaves the plan as it was" {
  play(() => {
    (office, abels, bells, coxs) = three_deaths()
    office.place(abels, 0)
    call = office.accepting()
    new_phone = Edit.of(submission(cox()), Submission { ..submission(cox()), phone: "999" })
    _ = office.ann.send(Server.notices.revise(coxs, new_phone))
    office.place(abels, 1)
    office.cut(abels, 1)

    office.editor.send(call)
    expect office.column(1) == [bells, coxs] and cuts_of(office) == [0, 0, 1]
  })
}

test "a plan that a caller has altered is refused, and so is accepting when there's none" {
  play(() => {
    (office, _, _, _) = three_deaths()
    :fits(shown) = a_to_z(office) else never
    var altered = shown
    altered.notices[1].spot.trim.cuts = 1
    expect office.editor.send(
      Server.fitting.accept(office.friday, :a_to_z, Seen.of(:fits(altered)))
    ) fails e and e.code == "changed_elsewhere"

    for _ in 0..2 { _ = send_notice(office.ann, office.friday, cox()) }
    expect office.editor.send(office.accepting()) fails e
      and e.message == "There's no plan to accept."
    expect office.entries().all(entry => entry.standing is :waiting)
  })
}

test "only an editor sees or accepts a plan, and nobody does after closing" {
  play(() => {
    (office, _, _, coxs) = three_deaths()
    (asking, call) = (Server.fitting.plans(office.friday), office.accepting())
    expect office.ann.send(asking) fails e and e.kind is :forbidden
    expect office.ann.send(call) fails e and e.kind is :forbidden
    expect anonymous().send(asking) fails e and e.kind is :signed_out
    expect office.ann.send(Server.cuts.keep_whole(office.seen(coxs), true)) fails e
      and e.kind is :forbidden

    office.keep_whole(coxs)
    office.editor.send(office.accepting())
    again = office.accepting()
    office.close_edition()
    final = office.read_proof()
    closed = "That edition has closed, so nothing in it can change."
    expect office.editor.send(asking) fails e and e.message == closed
    expect office.editor.send(again) fails e and e.message == closed
    expect office.keep_whole(office.column(0)[1]) fails e and e.message == closed
    expect office.keep_whole(coxs, is_kept_whole: false) fails e and e.message == closed
    expect office.read_proof() == final
  })
}

test "a plan that races with a revision, a mark and another editor is accepted whole or not at all" {
  play(() => {
    simulate(only: [], () => {
      (office, abels, bells, coxs) = three_deaths()
      (call, other) = (office.accepting(), invited("ed", :editor).0)
      revision = Edit.of(submission(abel()), submission(roe()))
      marking = Server.cuts.keep_whole(office.seen(coxs), true)
      replies = tasks.map_index(4, i => match i {
        0 => office.editor.post_call(call)
        1 => other.post_call(call)
        2 => office.ann.post_call(Server.notices.revise(abels, revision))
        else => other.post_call(marking)
      })

      accepted = replies[..2].count(reply => reply.status() < 300)
      if accepted == 0 {
        expect office.entries().all(entry => entry.standing is :waiting)
      } else {
        // The mark was for a notice that was waiting, so it came too late.
        expect accepted == 1 and replies[3].status() >= 400
        expect office.entry(abels).standing is :revised(_)
        expect office.column(1) == [bells, coxs] and cuts_of(office) == [0, 0, 1]
      }
    })
  })
}
