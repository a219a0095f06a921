// The mark that keeps a notice from being cut.
import calls { Seen }
import tasks
import server/scenarios { kill, start }
import ./cuts { crowded, proposal_for }
import ./desk { Office }
import ./main { play }
import ./notices { revise_notice, short }

with scenarios

pub fn mark(office: Office, id: Str, is_kept_whole: Bool = true) {
  office.editor.send(Server.cuts.keep_whole(office.seen(id), is_kept_whole))
}

test "marking a notice restores its words, and nothing cuts it until the mark is lifted" {
  play(() => {
    (office, megs, als) = crowded(11)
    stale = proposal_for(office, 11)
    office.editor.send(Server.cuts.accept(office.friday, 0, stale))
    mark(office, als, is_kept_whole: false)
    expect office.entry(als).standing is :approved(_, 1)

    mark(office, als)
    expect office.entry(als).standing is :approved(_, 0) and office.column(0) == [megs, als]
    expect office.editor.send(Server.cuts.choose(office.seen(als), 1)) fails e
      and e.message == "That notice is marked “Keep whole”, so it can't be cut."
    expect office.editor.send(Server.cuts.accept(office.friday, 0, stale)) fails e
      and e.message.contains("That column has changed")
    expect proposal_for(office, 11).value.map(change => copy change.version.id) == [megs]

    mark(office, als, is_kept_whole: false)
    expect office.entry(als).standing is :approved(_, 0)
    expect proposal_for(office, 11).value == stale.value
  })
}

type Step = move | revise | take_off | leave_out | restart

test "a mark lasts through all that's done to a notice, and marking decides nothing else" {
  play(() => {
    (office, megs, _) = crowded(11)
    mark(office, megs)
    for step in Step.all {
      seen = office.seen(megs)
      match step {
        :move => office.editor.send(Server.desk.place(seen, 1, none))
        :revise => revise_notice(office.ann, megs, short())
        :take_off => office.editor.send(Server.desk.take_off(seen))
        :leave_out => office.editor.send(Server.desk.leave_out(seen, "No room."))
        :restart => {
          kill()
          start([])
        }
      }

      marked = office.entry(megs)
      expect marked.is_kept_whole
      mark(office, megs, is_kept_whole: false)
      expect not office.entry(megs).is_kept_whole
      mark(office, megs)
      expect office.entry(megs) == marked
    }
  })
}

test "a mark that races with a cut leaves the notice whole" {
  play(() => {
    simulate(only: [], () => {
      (office, _, als) = crowded(11)
      racing = [
        Server.cuts.accept(office.friday, 0, proposal_for(office, 11)),
        Server.cuts.choose(office.seen(als), 1),
        Server.cuts.keep_whole(office.seen(als), true),
      ]

      _ = tasks.map_index(racing.size, i => office.editor.post_call(racing[i]))
      expect office.entry(als).is_kept_whole and office.entry(als).standing is :approved(_, 0)
    })
  })
}
