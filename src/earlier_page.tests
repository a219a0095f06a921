import ../share/helpers/examples { meg, short }
import ../share/wording { Wording }

const old_place = Place { column: 1, order: [4, 0] }
const new_place = Place { column: 0, order: [2] }

fn entry(standing: Standing, revision: Int = 1, wording: Wording = meg()) -> Entry {
  Entry { id: "1", revision, wording, standing }
}

// Gives what becomes of a notice that had two cuts before the plan.
fn undone(now: Entry) -> Standing {
  EarlierPage("plan", [entry(:approved(old_place, 2))]).standing(now)
}

test "a notice returns with the cuts that it had, unless it's now left out" {
  standing = each(Standing.waiting, :approved(new_place, 0), :approved(new_place, 3))
  expect undone(entry(standing)) == :approved(old_place, 2)
  expect undone(entry(:left_out("Full."), revision: each(1, 2))) == :left_out("Full.")
}

test "a notice that wasn't on the page goes back to waiting, unless it's now left out" {
  earlier = EarlierPage("plan", [entry(each(Standing.waiting, :left_out("Late.")))])
  standing = each(Standing.waiting, :approved(new_place, 2), :revised(new_place))
  expect earlier.standing(entry(standing)) is :waiting
  expect earlier.standing(entry(:left_out("Full."))) == :left_out("Full.")
}

test "a revised notice returns without cuts, and undoing doesn't approve it" {
  wording = each(meg(), short())
  unapproved = each(Standing.waiting, :revised(new_place))
  expect undone(entry(unapproved, revision: 3, wording: wording)) == :revised(old_place)
  expect undone(entry(:approved(new_place, 3), revision: 3)) == :approved(old_place, 0)
}

test "a notice returns without cuts if it's kept whole, or if they don't save a line" {
  now = entry(:approved(new_place, 0))
  expect undone(Entry { ..now, is_kept_whole: true }) == :approved(old_place, 0)
  expect EarlierPage("plan", [entry(:approved(old_place, 1))]).standing(now)
    == :approved(old_place, 0)
}
