// Generated requests that take an edition through its week, and always get it closed. The search in
// access.tests sends odder ones, but only closes an edition by chance.
import calls { Edit, Seen }
import server/scenarios { kill, start, wait }
import ../share/columns
import ../share/columns { Entry }
import ../share/helpers/examples { abel, bell, cox, day, lee, meg, roe }
import ../share/ordering { Ordering }
import ../share/page_size { PageSize }
import ../share/plan
import ../share/proposal
import ../share/standing { Standing }
import ../share/wording { Wording }
import ./closing { Proof }
import ./cuts
import ./desk { Desk }
import ./editions
import ./fitting
import ./helpers/office { Office, my_page }
import ./helpers/requests { sending, submission }
import ./main { play }
import ./notices
import ./undoing

with scenarios

type Request =
  | send
  | revise
  | withdraw
  | place
  | lay_out
  | approve
  | take_off
  | leave_out
  | cut
  | accept_cuts
  | mark
  | resize
  | accept_plan
  | undo
  | close
  | close_as_reader

// `which` picks a notice, and `number` a wording, a column, a size or a number of cuts.
data Step { request: Request, which: u8, number: u8 }

// All that an editor can read of an edition.
data Screens { desk: Desk, proof: Proof }

fn screens(office: Office) -> Screens {
  Screens { desk: office.desk(), proof: office.read_proof() }
}

fn wording_for(number: Int) -> Wording {
  all = [abel(), bell(), cox(), day(), lee(), roe(), meg()]
  copy all[number % all.size]
}

// Makes the request as someone would who was looking at `shown`, and returns the reply's status.
fn make(office: Office, step: Step, shown: Screens) -> Int {
  (editor, ann, id, number) =
    (copy office.editor, copy office.ann, copy office.friday, Int(step.number))
  (entries, size) = (copy shown.desk.entries, shown.desk.size)
  entry = entries.get(step.which % max(1, entries.size))
    else Entry { id: "none", revision: 1, wording: roe(), standing: :waiting }
  (seen, column) = (Seen.of(entry.version()), number % size.columns)
  reply = match step.request {
    :send => ann.post_call(sending(submission(wording_for(number)), id))
    :revise => {
      change = Edit.of(submission(entry.wording), submission(wording_for(number)))
      ann.post_call(Server.notices.revise(entry.id, change))
    }
    :withdraw => ann.post_call(Server.notices.withdraw(entry.id, Seen.of(entry.wording)))
    :place => editor.post_call(Server.desk.place(seen, number % 3, entries.get(number % 4)?.id))
    :lay_out => {
      waiting = entries.filter(it => it.standing is :waiting).map(it => it.version())
      editor.post_call(Server.desk.lay_out(id, Seen.of(waiting)))
    }
    :approve => editor.post_call(Server.desk.approve_revision(seen))
    :take_off => editor.post_call(Server.desk.take_off(seen))
    :leave_out => editor.post_call(Server.desk.leave_out(seen, "No room."))
    :cut => editor.post_call(Server.cuts.choose(seen, number % 3))
    :accept_cuts => {
      changes = proposal.for_column(columns.column(entries, column), size.depth)
      editor.post_call(Server.cuts.accept(id, column, Seen.of(changes)))
    }
    :mark => editor.post_call(Server.cuts.keep_whole(seen, not entry.is_kept_whole))
    :resize => {
      change = Edit.of(size, PageSize { columns: 1 + number % 3, depth: 10 + step.which % 8 })
      editor.post_call(Server.editions.resize(id, change))
    }
    :accept_plan => {
      ordering: Ordering = if number % 2 == 0 { :a_to_z } else { :as_arranged }
      outcome = plan.outcome(plan.in_order(plan.candidates(entries), ordering), size)
      editor.post_call(Server.fitting.accept(id, ordering, Seen.of(outcome)))
    }
    :undo => editor.post_call(Server.undoing.undo(id, Seen.of(shown.desk.plan_to_undo else "")))
    :close => editor.post_call(Server.closing.close(id, Seen.of(shown.proof)))
    :close_as_reader => ann.post_call(Server.closing.close(id, Seen.of(shown.proof)))
  }

  reply.status()
}

// This is NOTES.md's account of an undo, worked out from the desk as it was before the plan.
fn undone(before_plan: [Entry], now: [Entry]) -> List<Entry> {
  now.map(entry => {
    if entry.standing is :left_out(_) { return copy entry }
    was = before_plan.first_where(it => it.id == entry.id)
      else Entry { ..entry, standing: :waiting }
    place = was.standing.place() else return Entry { ..entry, standing: :waiting }
    is_revised = was.revision != entry.revision
    standing: Standing = if is_revised and entry.standing is not :approved(_, _) {
      :revised(place)
    } else if is_revised or entry.is_kept_whole {
      :approved(place, 0)
    } else {
      copy was.standing
    }

    Entry { ..entry, standing }
  })
}

// Gives each column's notices from the top, with their cuts and whether they await review.
fn arrangement(desk: Desk) -> List<List<(Text, Size, Bool)>> {
  List.filled_by(desk.size.columns, index => {
    columns.column(desk.entries, index)
      .map(it => (copy it.id, it.standing.cuts(), it.standing.needs_review()))
  })
}

fn is_ready(desk: Desk) -> Bool {
  desk.entries.all(entry => entry.standing is :approved(_, _) | :left_out(_))
    and columns.overrun(desk.entries, desk.size) == 0
}

// `before_plan` is the notices as they were before the latest plan that changed the page, while
// that can be undone.
data Week { office: Office, now: Screens, earlier: Screens, before_plan: List<Entry>? = none }

// A stale request is made from what the screens showed before the last change.
fn Week.take_step(edit self, step: Step, is_stale: Bool = false) {
  before = copy @now
  shown = if is_stale { copy @earlier } else { copy before }
  status = make(@office, step, shown)

  // Its letter would otherwise change the desk during a later step.
  if step.request is :leave_out { wait(5s) }
  @now = screens(@office)
  is_saved = status < 300

  // A request that broke one of the server's rules, or made it panic, would get a 500.
  expect status < 500
  if before.desk.is_closed or step.request is :close_as_reader { expect not is_saved }
  if is_saved { @earlier = before } else { expect @now == before }
  if before.desk.is_closed { return }

  match step.request {
    :accept_plan => {
      is_changed = arrangement(@now.desk) != arrangement(before.desk)
      expect (@now.desk.plan_to_undo != before.desk.plan_to_undo) == is_changed
      if is_changed { @before_plan = before.desk.entries }
    }
    :undo => {
      expected = undone(@before_plan else [], before.desk.entries)
      fits = expected.all(it => (it.standing.place()?.column else 0) < before.desk.size.columns)
      is_latest = shown.desk.plan_to_undo == before.desk.plan_to_undo
      expect is_saved == (@before_plan is not none and is_latest and fits)
      if is_saved {
        expect @now.desk == Desk { ..before.desk, entries: expected, plan_to_undo: none }
        @before_plan = none
      }
    }
    :close => {
      expect is_saved == (is_ready(before.desk) and shown.proof == before.proof)
      if is_saved {
        expect @now.proof == Proof { ..before.proof, is_closed: true }
        @before_plan = none
      }
    }
    else => {}
  }

  expect (@now.desk.plan_to_undo is none) == (@before_plan is none)
}

fn Week.press(edit self, request: Request, which: Int = 0) {
  @take_step(Step { request, which: u8(which), number: 0 })
}

// The editor reads what's been revised, and leaves out notices until the rest can be fitted.
fn Week.finish(edit self) {
  for which in 0..@now.desk.entries.size { @press(:approve, which) }
  for which in 0..=@now.desk.entries.size {
    @press(:accept_plan)
    @press(:close)
    if @now.desk.is_closed { return }
    @press(:leave_out, which)
  }
}

test "no drawn week breaks a rule, each ends closed, and nothing changes after that" (
  steps: [(Step, Bool); 24],
) {
  set_time_limit(3m)
  play(() => {
    office = my_page().0
    var week = Week { office, now: screens(office), earlier: screens(office) }
    week.press(:accept_plan)
    for at, (step, is_stale) in steps {
      // A plan that has been worked on by hand would otherwise seldom be undone.
      if at % 8 == 7 {
        for request in [Request.undo, :accept_plan] { week.press(request) }
      }

      // Nor would one often be accepted twice running.
      if step.request is :accept_plan and step.which % 2 == 0 { week.take_step(step) }

      // The first steps mustn't close it, or most weeks would end before they began.
      if step.request is :close and at < 12 and is_ready(week.now.desk) { continue }
      week.take_step(step, is_stale: is_stale and at % 2 == 0)
    }

    week.finish()
    expect week.now.desk.is_closed

    kill()
    start([])
    for request in Request.all {
      week.take_step(Step { ..steps[Int(request)].0, request }, is_stale: true)
    }
  })
}
