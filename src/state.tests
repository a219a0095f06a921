// These tests break each rule in `State.rules` on purpose. The mutations never do, so nothing else
// would notice if a rule were weakened or removed.
import ../share/helpers/examples { meg, offering, short }
import ../share/standing { Place }
import ../share/typeset { Setting }
import ./helpers/requests { march }

// Returns whether the rules let `user_id` make this edit. "ed" is an editor.
fn is_allowed(user_id: Str, before: State, make_edit: fn(edit State)) -> Bool {
  role: Role = if user_id == "ed" { :editor } else { :reader }
  var after = copy before, tx = saved_state.fake_tx(user_id, Moment.epoch(), role.rank())
  make_edit(edit after)
  saved_state.run_rules(before, after, edit tx)
  tx.broken_rule is none
}

fn friday() -> Edition {
  Edition { date: march(5), size: PageSize { columns: 2, depth: 10 } }
}

test "only an editor can set someone else's name" {
  expect is_allowed("ann", State {}, db => db.names.put("ann", "Ann"))
  expect not is_allowed("bo", State {}, db => db.names.put("ann", "Ann"))
  expect is_allowed("ed", State {}, db => db.names.put("ann", "Ann"))
}

test "only an editor opens or changes an edition" {
  expect is_allowed("ed", State {}, db => db.editions.put("friday", friday()))
  expect not is_allowed("ann", State {}, db => db.editions.put("friday", friday()))
}

fn notice_of(
  sender: Str,
  wording: Wording = meg(),
  standing: Standing = :waiting,
  revision: Int = 1,
  is_kept_whole: Bool = false,
) -> Private<Notice> {
  Private(sender, Notice { edition_id: "friday", wording, standing, revision, is_kept_whole })
}

fn contact_of(sender: Str, phone: Phone = "") -> Private<Contact> {
  Private(sender, Contact { name: "Ann", phone, email: "ann@example.com" })
}

// Returns a State in which Ann has sent notice "1" for Friday.
fn with_notice(standing: Standing = :waiting) -> State {
  var db = State {}
  db.editions.put("friday", friday())
  db.notices.put("1", notice_of("ann", standing: standing))
  db.contacts.put("1", contact_of("ann"))
  db
}

fn withdraw_notice(edit db: State) {
  db.notices.remove("1")
  db.contacts.remove("1")
}

test "contact details are deleted with their notice" {
  expect is_allowed("ann", with_notice(), withdraw_notice)
  expect not is_allowed("ann", with_notice(), db => db.notices.remove("1"))
}

test "no notice is left without its edition" {
  expect not is_allowed("ed", with_notice(), db => db.editions.remove("friday"))
  expect not is_allowed("ed", State {}, db => db.notices.put("1", notice_of("ed")))

  // An editor's own notices can go with the edition, and nobody else's can.
  sender = each("ann", "ed")
  var before = with_notice()
  before.notices.put("1", notice_of(sender))
  before.contacts.put("1", contact_of(sender))
  expect is_allowed("ed", before, after => {
    withdraw_notice(edit after)
    after.editions.remove("friday")
  }) == (sender == "ed")
}

test "only its sender writes or withdraws a notice, and not even an editor" {
  (who, other_words) = (each("ann", "bo", "ed"), offering("DAY, Meg", "Other words.", []))
  is_ann = who == "ann"
  expect is_allowed(who, with_notice(), db => db.notices.put("2", notice_of("ann"))) == is_ann
  expect is_allowed(
    who,
    with_notice(),
    db => db.notices.put("1", notice_of("ann", other_words, revision: 2)),
  ) == is_ann

  // With no contact details, no other rule has a say.
  var bare = with_notice()
  bare.contacts.remove("1")
  expect is_allowed(who, bare, withdraw_notice) == is_ann
  expect not is_allowed(who, with_notice(), db => db.notices.put("1", notice_of("bo")))
}

test "a reader only sends a notice to an edition that's for print" {
  var db = with_notice()
  db.editions.put("friday", Edition { ..friday(), is_sample: true })
  who = each("ann", "ed")
  expect is_allowed(who, db, after => after.notices.put("2", notice_of(who))) == (who == "ed")

  revised = notice_of("ann", short(), revision: 2)
  expect is_allowed("ann", db, after => after.notices.put("1", revised))
  expect is_allowed("ann", db, withdraw_notice)
}

test "only its sender changes a notice's contact details" {
  who = each("ann", "bo", "ed")
  expect is_allowed(who, with_notice(), db => db.contacts.put("1", contact_of("ann", "999")))
    == (who == "ann")
  expect not is_allowed(who, with_notice(), db => db.contacts.put("1", contact_of("bo")))
}

const top = Place { column: 0, order: [0] }

// Returns whether `who` may replace Ann's notice, which is on the page with two cuts.
fn may_save(who: Str, notice: Private<Notice>) -> Bool {
  is_allowed(who, with_notice(:approved(top, 2)), db => db.notices.put("1", notice))
}

test "a new or revised notice has no cuts, and awaits review" {
  expect may_save("ann", notice_of("ann", short(), :revised(top), revision: 2))
  expect not may_save("ann", notice_of("ann", short(), :revised(top), revision: 1))
  expect not may_save("ann", notice_of("ann", short(), :approved(top, 0), revision: 2))
  expect not may_save("ed", notice_of("ann", standing: :approved(top, 2), revision: 0))

  approved = notice_of(each("ann", "ed"), standing: :approved(top, 0))
  expect not is_allowed(approved.owner, with_notice(), db => db.notices.put("2", approved))
}

test "no new or revised notice could be printed as a blank, but one that's saved can be placed" {
  blank = offering("\u{200b}", "At sea.", [])
  expect not may_save("ann", notice_of("ann", blank, :revised(top), revision: 2))
  var db = with_notice()
  expect not is_allowed("ann", db, after => after.notices.put("2", notice_of("ann", blank)))
  db.notices.put("1", notice_of("ann", blank))
  expect is_allowed(
    "ed",
    db,
    after => after.notices.put("1", notice_of("ann", blank, :approved(top, 0))),
  )
}

test "only an editor approves, places, cuts or leaves out a notice" {
  lower = Place { column: 0, order: [1] }
  standings: List<Standing> = [:approved(top, 0), :approved(lower, 2), :waiting, :left_out("Full.")]
  for standing in standings {
    expect may_save("ed", notice_of("ann", standing: standing))
    expect not may_save(each("ann", "bo"), notice_of("ann", standing: standing))
  }

  expect not may_save("ann", notice_of("ann", short(), :revised(lower), revision: 2))
}

test "only an editor marks a notice to be kept whole, or lifts that" {
  (who, is_marked) = (each("ann", "ed"), each(false, true))
  var db = with_notice()
  db.notices.put("1", notice_of(who, is_kept_whole: is_marked))
  changed = notice_of(who, is_kept_whole: not is_marked)
  expect is_allowed(who, db, after => after.notices.put("1", changed)) == (who == "ed")

  // Not even an editor's own notice gains or loses a mark by being revised or sent.
  revised = notice_of(who, short(), revision: 2, is_kept_whole: true)
  expect is_allowed(who, db, after => after.notices.put("1", revised)) == is_marked
  unmarked = notice_of(who, short(), revision: 2)
  expect is_allowed(who, db, after => after.notices.put("1", unmarked)) == not is_marked
  expect not is_allowed(who, db, after => after.notices.put("2", revised))
}

test "no cut is made unless it saves a line" {
  expect may_save("ed", notice_of("ann", standing: :approved(top, 3)))
  expect not may_save("ed", notice_of("ann", standing: :approved(top, 1)))
}

test "an earlier letter never counts for a notice that's just been left out" {
  var db = with_notice(each(:waiting, :left_out("Late.")))
  left_out = notice_of("ann", standing: :left_out("Full."))
  expect is_allowed("ed", db, after => after.notices.put("1", left_out))
  db.deliveries.put("1", each(:taken, :given_up))
  expect not is_allowed("ed", db, after => after.notices.put("1", left_out))
}

fn mark_closed(edit db: State) {
  db.editions.put("friday", Edition { ..friday(), closed_at: Moment.epoch() })
}

fn close_friday(edit db: State) {
  mark_closed(edit db)
  db.save_proof("friday", :current)
}

fn keep_earlier_page(edit db: State, owner: Str = "") {
  db.earlier_pages.put("friday", Private(owner, EarlierPage("plan", [])))
}

test "only editors save, hold or use up the page from before a plan" {
  who = each("ann", "ed")
  var db = with_notice()
  expect is_allowed(who, db, after => keep_earlier_page(edit after)) == (who == "ed")
  expect not is_allowed(who, db, after => keep_earlier_page(edit after, owner: "ann"))
  keep_earlier_page(edit db)
  expect is_allowed(who, db, after => after.earlier_pages.remove("friday")) == (who == "ed")
}

test "only an open edition has a plan to undo" {
  var db = State {}
  expect not is_allowed("ed", db, after => keep_earlier_page(edit after))
  db.editions.put("friday", friday())
  keep_earlier_page(edit db)
  expect not is_allowed("ed", db, close_friday)
  expect not is_allowed("ed", db, after => after.editions.remove("friday"))

  db.earlier_pages.remove("friday")
  close_friday(edit db)
  expect not is_allowed("ed", db, after => keep_earlier_page(edit after))
}

const blank_page = Page { columns: [[], []] }
const other_lines = Clipping { setting: Setting { heading: ["DAY, Meg"], body: ["Other words."] } }

test "closing an edition saves its proof, just as it's set, and nothing is saved sooner" {
  db = with_notice(:approved(top, 2))
  expect is_allowed("ed", db, close_friday)
  expect not is_allowed("ed", db, mark_closed)
  expect not is_allowed("ed", db, after => after.clippings.put("1", Private("ann", other_lines)))
  expect not is_allowed("ed", db, after => {
    after.save_proof("friday", :current)
    after.clippings.remove("1")
  })

  slip = each(0..5)
  expect not is_allowed("ed", db, after => {
    close_friday(edit after)
    (proof, clipping) = (after.proofs.get("friday") else never, after.clippings.get("1") else never)
    match slip {
      0 => after.proofs.put("friday", for_editors(blank_page))
      1 => after.proofs.put("friday", Private("ann", inside(proof)))
      2 => after.clippings.put("1", Private("ann", other_lines))
      3 => after.clippings.put("1", Private("bo", inside(clipping)))
      else => after.clippings.remove("1")
    }
  })
}

test "an edition is saved in the widths that it closed with" {
  var db = with_notice()
  db.notices.put("1", notice_of("ann", offering("A", "Κωνσταντινίδης", []), :approved(top, 0)))
  widths = each(Widths.first, :current)
  expect is_allowed("ed", db, after => {
    mark_closed(edit after)
    after.save_proof("friday", widths)
  }) == (widths is :current)

  mark_closed(edit db)
  expect is_allowed("", db, after => after.save_proof("friday", widths)) == (widths is :first)
}

test "what was printed never changes, even to what today's rules would give" {
  var closed = with_notice(:approved(top, 2))
  mark_closed(edit closed)
  var afresh = copy closed
  afresh.save_proof("friday", :current)
  closed.proofs.put("friday", for_editors(blank_page))
  closed.clippings.put("1", afresh.clippings.get("1") else never)
  expect not is_allowed(
    "ed",
    closed,
    db => db.proofs.put("friday", afresh.proofs.get("friday") else never),
  )
  expect not is_allowed("ed", closed, db => db.proofs.remove("friday"))
  expect not is_allowed("ann", closed, db => db.clippings.put("1", Private("ann", other_lines)))
  expect not is_allowed("ann", closed, db => db.clippings.remove("1"))
}

test "after closing, nothing changes" {
  var closed = with_notice(:approved(top, 2))
  close_friday(edit closed)
  expect not is_allowed("ed", closed, db => db.editions.put("friday", friday()))
  expect not is_allowed("ed", closed, db => db.editions.remove("friday"))
  expect not is_allowed(
    "ed",
    closed,
    db => db.notices.put("1", notice_of("ann", standing: :approved(top, 0))),
  )
  expect not is_allowed(
    "ann",
    closed,
    db => db.notices.put("1", notice_of("ann", short(), :revised(top), 2)),
  )
  expect not is_allowed("ann", closed, db => db.notices.put("2", notice_of("ann")))
  expect not is_allowed("ann", closed, withdraw_notice)
  expect not is_allowed("ann", closed, db => db.contacts.put("1", contact_of("ann", "999")))
  closed.contacts.remove("1")
  expect not is_allowed("ann", closed, withdraw_notice)
}

test "an edition closes only when it fits, and all is reviewed" {
  expect is_allowed("ed", with_notice(each(:approved(top, 0), :left_out("Full."))), close_friday)
  off_the_page = Place { column: 2, order: [] }
  expect not is_allowed(
    "ed",
    with_notice(each(:waiting, :revised(top), :approved(off_the_page, 0))),
    close_friday,
  )

  // That makes 2 + 5 + 1 + 3 lines, in a column of 10.
  var crowded = with_notice(:approved(top, 0))
  crowded.notices.put("2", notice_of("bo", standing: :approved(top, 3)))
  expect not is_allowed("ed", crowded, close_friday)
}
