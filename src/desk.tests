import tasks
import server/scenarios { anonymous }
import ../share/helpers/examples { meg, short }
import ./helpers/office { Office }
import ./helpers/requests { decisions, revise_notice, send_notice }
import ./main { play }
import ./notices
import ./people { invited }

with scenarios

test "an editor moves notices within a column, across, and off the page" {
  play(() => {
    office = Office()
    (a, b, c) = (office.placed(meg(), 0), office.placed(meg(), 0), office.placed(meg(), 0))
    office.place(c, 0, before: b)
    expect office.column(0) == [a, c, b]

    // The notice that it was to go above isn't in that column, as after another editor's move.
    office.place(a, 1, before: b)
    office.take_off(c)
    expect office.column(0) == [b] and office.column(1) == [a]
    expect office.ann.send(Server.notices.mine()).map(it => it.status)
      == [:in_review, :approved, :approved]
    expect office.place(a, 2) fails e and e.message == "The page has no such column."
  })
}

test "a revised notice keeps its place, and moving it doesn't approve it" {
  play(() => {
    office = Office()
    (a, b) = (office.placed(meg(), 0), office.placed(meg(), 0))
    revise_notice(office.ann, a, short())
    expect office.column(0) == [a, b]
    office.place(b, 0, before: a)
    office.place(a, 1)
    expect office.ann.send(Server.notices.one(a)).status is :in_review

    office.approve_revision(a)
    expect office.ann.send(Server.notices.one(a)).status is :approved
  })
}

test "approving a revision late neither undoes another editor's cuts nor puts a notice back" {
  play(() => {
    office = Office()
    id = office.placed(meg(), 0)
    approving = Server.desk.approve_revision(office.seen(id))
    office.cut(id, 2)
    office.editor.send(approving)
    expect office.entry(id).standing.cuts() == 2

    office.take_off(id)
    expect office.editor.send(approving) fails e
      and e.message == "That notice has just been returned to waiting."
    expect office.approve_revision(id) fails e
      and e.message == "That notice is no longer on the page."
  })
}

test "laying out a page doesn't bring back a notice that was left out" {
  play(() => {
    office = Office()
    (out, id) = (send_notice(office.ann, office.friday), send_notice(office.ann, office.friday))
    office.leave_out(out)
    office.editor.send(Server.desk.lay_out(office.friday, Seen.of([office.entry(id).version()])))
    expect office.column(0) == [id] and office.entry(out).standing is :left_out(_)
  })
}

test "an editor can't decide on a version that they haven't seen" {
  play(() => {
    office = Office()
    id = office.placed(meg(), 0)
    stale = office.seen(id)
    revise_notice(office.ann, id, short())
    revise_notice(office.ann, id, meg())
    for call in decisions(stale) {
      expect office.editor.send(call) fails e and e.message.contains("has just revised")
    }

    office.ann.send(Server.notices.withdraw(id, Seen.of(meg())))
    for call in decisions(stale) {
      expect office.editor.send(call) fails e and e.message.contains("has withdrawn")
    }
  })
}

test "a page isn't laid out with a notice that has been revised since the editor saw it" {
  play(() => {
    office = Office()
    id = send_notice(office.ann, office.friday)
    stale = Seen.of(office.entries().map(entry => entry.version()))
    revise_notice(office.ann, id, short())
    expect office.editor.send(Server.desk.lay_out(office.friday, stale)) fails e
      and e.code == "changed_elsewhere"
    expect office.entry(id).standing is :waiting
  })
}

test "a sender is told why their notice was left out, and revising it sends it back" {
  play(() => {
    office = Office()
    id = office.placed(meg(), 0)
    office.leave_out(id)
    expect office.ann.send(Server.notices.one(id)).status == :left_out("No room.")
    revise_notice(office.ann, id, short())
    expect office.entry(id).standing is :waiting
  })
}

test "a reader can't see the desk, or decide on even their own notice" {
  play(() => {
    office = Office()
    id = office.placed(meg(), 0)
    expect office.ann.send(Server.desk.desk(office.friday)) fails e and e.kind is :forbidden
    expect office.ann.send(Server.desk.sender(id)) fails e and e.kind is :forbidden
    for call in decisions(office.seen(id)) {
      expect office.ann.send(call) fails e and e.kind is :forbidden
      expect anonymous().send(call) fails e and e.kind is :signed_out
    }
  })
}

test "two editors who place notices at once each get theirs in, once" {
  play(() => {
    simulate(only: [], () => {
      office = Office()
      editors = [copy office.editor, invited("ed", :editor).0]
      top = office.placed(meg(), 0)
      moves = List.filled_by(
        4,
        _ => Server.desk.place(office.seen(send_notice(office.ann, office.friday)), 0, top),
      )
      replies = tasks.map_index(moves.size, i => editors[i % 2].post_call(moves[i]))
      expect replies.all(reply => reply.status() < 300)
      expect office.column(0).last() == top
      expect office.column(0).size == 5
    })
  })
}
