import calls { Edit }
import tasks
import server/scenarios { kill, start }
import ../share/helpers/examples { meg, short }
import ../share/standing { Order, Place, Standing }
import ../share/wording { Section, offering_quotes }
import ./cuts
import ./desk
import ./editions
import ./helpers/office { crowded }
import ./helpers/requests { decisions, march, revise_notice, send_notice, submission }
import ./main { play }
import ./notices { Submission }

with scenarios

test "an edition doesn't close while a column runs over or a notice awaits review" {
  play(() => {
    (office, megs, _) = crowded(11)
    late = send_notice(office.ann, office.friday)
    expect office.close_edition() fails e
      and e.message == "1 notice is still to be reviewed. Column 1 is 1 line over."

    office.leave_out(late, "Too late.")
    revise_notice(office.ann, megs, short())
    expect office.close_edition() fails e and e.message == "1 notice is still to be reviewed."

    office.approve_revision(megs)
    office.close_edition()
    expect office.ann.send(Server.notices.one(megs)).issue.is_closed
  })
}

test "an edition doesn't close on a proof that's out of date, or for a reader" {
  play(() => {
    (office, _, als) = crowded(12)
    stale = Seen.of(office.read_proof())
    expect office.ann.send(Server.closing.page_proof(office.friday)) fails e
      and e.kind is :forbidden
    expect office.ann.send(Server.closing.close(office.friday, stale)) fails e
      and e.kind is :forbidden

    office.cut(als, 1)
    expect office.editor.send(Server.closing.close(office.friday, stale)) fails e
      and e.message == "The page has changed. Please read the proof again."
  })
}

test "after closing, and a restart, every change is refused and the proof is the same" {
  play(() => {
    (office, megs, _) = crowded(12)
    office.close_edition()
    final = office.read_proof()
    kill()
    start([])

    closed = "That edition has closed, so nothing in it can change."
    others = [
      Server.cuts.choose(office.seen(megs), 2),
      Server.cuts.accept(office.friday, 0, Seen.of([])),
      Server.desk.lay_out(office.friday, Seen.of([])),
      Server.closing.close(office.friday, Seen.of(final)),
      Server.editions.remove(office.friday),
    ]
    for call in decisions(office.seen(megs)) + others {
      expect office.editor.send(call) fails e and e.message == closed
    }

    deeper = Edit.of(final.size, PageSize { columns: 2, depth: 99 })
    expect office.editor.send(Server.editions.resize(office.friday, deeper)) fails e
      and e.message == closed

    new_phone = Edit.of(submission(meg()), Submission { ..submission(meg()), phone: "999" })
    expect office.ann.send(Server.notices.revise(megs, new_phone)) fails e and e.message == closed
    expect revise_notice(office.ann, megs, short()) fails e and e.message == closed
    expect office.ann.send(Server.notices.withdraw(megs, Seen.of(meg()))) fails e
      and e.message == closed
    expect send_notice(office.ann, office.friday) fails e and e.message == closed
    expect office.ann.send(Server.notices.open_issues()).is_empty()
    expect office.read_proof() == final
  })
}

test "of a revision and a closing that race, exactly one happens" {
  play(() => {
    simulate(only: [], () => {
      (office, megs, _) = crowded(12)
      closing_it = Server.closing.close(office.friday, Seen.of(office.read_proof()))
      revising = Server.notices.revise(megs, Edit.of(submission(meg()), submission(short())))
      replies = tasks.map_index(2, i => {
        if i == 0 { office.editor.post_call(closing_it) } else { office.ann.post_call(revising) }
      })

      expect replies.count(reply => reply.status() < 300) == 1
      expect office.read_proof().is_closed == (office.entry(megs).wording == meg())
    })
  })
}

// Returns a notice of one line, under its id as a heading.
fn one_liner(id: Text, section: Section, standing: Standing) -> Entry {
  Entry { id, revision: 1, wording: offering_quotes(section, id, "Text.", []), standing }
}

fn standing_at(column: Size, order: Order) -> Standing { :approved(Place { column, order }, 0) }

// share/as_printed.tests does the same for each notice's lines, and says what to do if this fails.
test "a closed edition's notices are in the same order, under the same names and rules, as ever" {
  entries = [
    one_liner("a", :thanks, standing_at(1, [2])),
    one_liner("b", :deaths, standing_at(0, [2, 0])),
    one_liner("c", :deaths, standing_at(0, [10])),
    one_liner("d", :births, :left_out("No room.")),
    one_liner("e", :deaths, standing_at(0, [2])),
    one_liner("f", :births, standing_at(0, [2, -1])),
    one_liner("g", :deaths, standing_at(1, [-1])),
    one_liner("h", :thanks, standing_at(1, [2])),
  ]

  // The first column is exactly full.
  size = PageSize { columns: 3, depth: 15 }
  proof = proof_of(Edition { date: march(5), size, closed_at: Moment.epoch() }, entries)
  expect proof.obstacles.is_empty()
  expect proof.columns.map(column => column.map(as_drawn).join(" "))
    == ["Deaths/2 e Births/2 f Deaths/2 b rule/1 c", "Deaths/2 g Thanks/2 a rule/1 h", ""]
  expect Section.all.map(section => Text(section.title)).join(", ")
    == "Births, Engagements, Marriages, Anniversaries, Deaths, In Memoriam, Thanks"
}

fn as_drawn(notice: PrintedNotice) -> Text {
  above = if notice.divider is :rule { "rule" } else { notice.section.title }
  "{above}/{notice.divider.lines} {notice.setting.heading.join("")}"
}

test "a draft shows a revised notice, but none that's waiting, left out or off the page" {
  entries = [
    one_liner("a", :deaths, :waiting),
    one_liner("b", :deaths, :revised(Place { column: 0, order: [] })),
    one_liner("c", :deaths, :left_out("No room.")),
    one_liner("d", :deaths, standing_at(1, [])),
  ]
  proof = proof_of(Edition { date: march(5), size: PageSize { columns: 1, depth: 10 } }, entries)
  expect proof.columns.map(column => column.map(as_drawn).join(" ")) == ["Deaths/2 b"]
  expect proof.obstacles == [
    "2 notices are still to be reviewed.",
    "A notice is in a column that the page doesn't have.",
  ]
}
