import calls { Edit, Seen }
import server/access_test { Customer }
import server/request_search
import server/scenarios { TestClient, anonymous }
import server/two_worlds
import ../share/columns { Version }
import ../share/helpers/examples { meg, offering, short }
import ../share/page_size { PageSize }
import ./account { joined, signed_in }
import ./cuts
import ./desk
import ./editions
import ./helpers/office { Office }
import ./helpers/requests { march, open_edition, revise_notice, send_notice, sending, submission }
import ./main { play }
import ./notices { Submission }
import ./people { id_of, invited }

// This fails if a user can see or change what's another's, or use what's only for editors. It finds
// each export by itself. What's meant for everyone is listed here.
test "each route keeps users apart" with scenarios {
  set_time_limit(5m)
  access_test.run(play, set_up_users, [
    :shared("/_calls/account/join"),
    :shared("/_calls/reset/*"),
    :shared_reply("/_calls/notices/open_issues"),
    :shared_input("/_calls/notices/send", "edition_id"),
  ])
}

// The test above lets a `:shared` route send anything. This one plays a scene twice, changing only
// a secret, and fails if any route then sends an outsider something different.
test "only editors can tell what a reader's email address is" with scenarios {
  set_time_limit(5m)
  two_worlds.run(play, worlds => {
    (admin, (bo, _)) = (signed_in("admin"), invited("bo"))
    _ = worlds.secretly_either(
      owner: admin,
      outsiders: [bo, anonymous()],
      () => admin.post_call(Server.people.invite("Ann", "ann@example.com", :reader)),
      () => admin.post_call(Server.people.invite("Ann", "amy@example.com", :reader)),
    )
  })
}

test "another reader can't tell what a notice says, or how to reach its sender" with scenarios {
  set_time_limit(5m)
  two_worlds.run(play, worlds => {
    (friday, ann, bo) = (open_edition(signed_in("admin")), joined("ann"), joined("bo"))
    _ = send_notice(bo, friday)
    one = submission(offering("DAY, Meg", "Peacefully, at home.", [", at home"]))
    other = Submission {
      wording: offering("ROE, Al", "Suddenly.", []),
      contact_name: "Cy",
      phone: "",
    }

    _ = worlds.secretly_either(
      owner: ann,
      outsiders: [bo, anonymous()],
      () => ann.post_call(sending(one, friday)),
      () => ann.post_call(sending(other, friday)),
    )
  })
}

test "another reader can't tell that a notice exists" with scenarios {
  set_time_limit(5m)
  two_worlds.run(play, worlds => {
    (office, bo) = (Office(PageSize { columns: 1, depth: 10 }), joined("bo"))
    earlier = send_notice(bo, office.friday)
    _ = worlds.secretly(
      owner: office.ann,
      outsiders: [bo, anonymous()],
      () => office.ann.post_call(sending(submission(meg()), office.friday)),
    )

    // Bo's notices come before and after Ann's, and the page is laid out around hers.
    _ = send_notice(bo, office.friday, short())
    office.lay_out_all()
    office.cut(earlier, 2)
  })
}

type Event = moved_above | moved_across | taken_off | left_out | cut | marked | revised | withdrawn

test "another reader can't tell where a notice is, how it's cut or what becomes of it"
    with scenarios {
  set_time_limit(5m)
  event = each(
    Event.moved_above, :moved_across, :taken_off, :left_out, :cut, :marked, :revised, :withdrawn,
  )
  two_worlds.run(play, worlds => {
    // Bo's notice is above Ann's, and their column is a line over. Each event changes one of those.
    (office, bo) = (Office(PageSize { columns: 2, depth: 12 }), joined("bo"))
    bos = office.placed_from(bo, meg(), 0)
    anns = office.placed(meg(), 0)
    (editor, seen) = (copy office.editor, office.seen(anns))

    // This changes nothing, but shows the search how to name a notice that's on the page.
    office.approve_revision(bos)
    revision = Edit.of(submission(meg()), submission(short()))
    _ = worlds.secretly(owner: editor, outsiders: [bo, anonymous()], () => match event {
      :moved_above => editor.post_call(Server.desk.place(seen, 0, bos))
      :moved_across => editor.post_call(Server.desk.place(seen, 1, none))
      :taken_off => editor.post_call(Server.desk.take_off(seen))
      :left_out => editor.post_call(Server.desk.leave_out(seen, "No room."))
      :cut => editor.post_call(Server.cuts.choose(seen, 2))
      :marked => editor.post_call(Server.cuts.keep_whole(seen, true))
      :revised => office.ann.post_call(Server.notices.revise(anns, revision))
      :withdrawn => office.ann.post_call(Server.notices.withdraw(anns, Seen.of(meg())))
    })
  })
}

test "nor can they tell what it said or where it was, once its edition has closed" with scenarios {
  set_time_limit(5m)
  is_moved = each(false, true)
  two_worlds.run(play, worlds => {
    (office, bo) = (Office(), joined("bo"))
    bos = office.placed_from(bo, meg(), 0)
    anns = office.placed(meg(), 0)
    (editor, seen) = (copy office.editor, office.seen(anns))
    _ = worlds.secretly(owner: editor, outsiders: [bo, anonymous()], () => {
      editor.post_call(
        if is_moved { Server.desk.place(seen, 0, bos) } else { Server.cuts.choose(seen, 2) }
      )
    })

    office.approve_revision(bos)
    office.close_edition()
  })
}

test "not even its sender can tell that a notice is kept whole" with scenarios {
  set_time_limit(5m)
  two_worlds.run(play, worlds => {
    office = Office()
    (editor, id) = (copy office.editor, office.placed(meg(), 0))
    _ = worlds.secretly(
      owner: editor,
      outsiders: [copy office.ann, anonymous()],
      () => editor.post_call(Server.cuts.keep_whole(office.seen(id), true)),
    )
  })
}

// This sends generated requests, and fails if one gets as far as breaking a rule, or panics.
test "no request breaks a rule" (seed: request_search.Seed) with scenarios {
  set_time_limit(5m)
  request_search.run(play, seed, set_up_users)
}

// List what a lower role may use after `except`, so that a route that's added later is refused too.
const only_for_admins = """
  /_calls/people/* except /_calls/people/list /_calls/people/invite /_calls/people/withdraw
  /_calls/people/set_disabled
  """

// This is called for each of two users, on one server. If the test can't make an export work, it
// prints a line to add here, and a release waits for that.
fn set_up_users(name: Str) -> Customer {
  (user, signed_out, admin) = (joined(name), joined("old-{name}"), signed_in("admin"))
  expect signed_out.post("/_calls/sign_out", "").status() == 204
  ((clerk, _), (leaver, leaver_id)) =
    (invited("clerk-{name}", :editor), invited("left-{name}", :editor))
  admin.send(Server.people.invite("New", "new-{name}@example.com", :editor))
  admin.send(Server.people.set_role(id_of(admin, "new-{name}"), :reader))
  fill_edition(name, user, admin)
  leave_empty_page(name, user, admin)
  new_edition(admin, user).close_edition()
  Customer {
    people: [user],
    staff: [copy admin, copy clerk],  // They may see every user's data.
    staff_only: [
      "/_calls/people/*", "/_calls/editions/*", "/_calls/desk/*", "/_calls/cuts/*",
      "/_calls/fitting/*", "/_calls/undoing/*", "/_calls/closing/*",
    ],
    refused: [(signed_out, "/_calls/account/my_name"), (clerk, only_for_admins)],
    leavers: [(leaver, admin.new_call(Server.people.set_disabled(leaver_id, true)))],
  }
}

fn new_edition(editor: TestClient, user: TestClient) -> Office {
  day = march(5 + editor.send(Server.editions.list()).size)
  friday = editor.send(Server.editions.open(day, PageSize { columns: 1, depth: 10 }))
  Office { editor, ann: user, friday }
}

// Only an empty page can be laid out, so this empties it again for a search to do that too.
fn leave_empty_page(name: Str, user: TestClient, editor: TestClient) {
  office = new_edition(editor, user)
  id = send_notice(user, office.friday, offering("To {name}", "With love to {name}.", []))
  office.lay_out_all()
  office.take_off(id)
}

// Fills and cuts a page, and leaves it ready to close.
fn fill_edition(name: Str, user: TestClient, editor: TestClient) {
  office = new_edition(editor, user)
  wording = offering("From {name}", "Thanks to {name}, and to all.", [", and to all"])
  id = send_notice(user, office.friday, wording)
  revise_notice(user, id, offering("From {name}", "Thanks, and love, to {name}.", [", and love,"]))
  editor.send(Server.desk.place(Seen.of(Version { id, revision: 2, stage: :waiting }), 0, none))

  // With this one the column is a line over, and it can lose two.
  long = offering("For {name}", "One.\nTwo.\nThree.\nFour.\nFive.", ["Two.", "Four."])
  longs = office.placed(long, 0)
  for is_marked in [true, false] { office.keep_whole(longs, is_kept_whole: is_marked) }

  editor.send(Server.cuts.accept(office.friday, 0, office.proposal_for(10)))
  expect office.entry(longs).standing.cuts() == 1
  editor.send(office.accepting())
  editor.send(office.undoing())
  editor.send(office.accepting(:as_arranged))
}
