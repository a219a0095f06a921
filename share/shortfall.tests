import ./helpers/lengths { drawn_page, item }
import ./helpers/page_model { every_fitting_way }

const one_of_ten = PageSize { columns: 1, depth: 10 }

test "200 lines are the most that a column can have" {
  expect least_depth([item([(250, 0), (198, 400)])], one_of_ten) == 200
  expect least_depth([item([(199, 0)])], PageSize { columns: 5, depth: 10 }) is none
  expect enough_to_leave_out([item([(2, 0)]), item([(199, 0)])], one_of_ten) == [1]
}

test "leaving out a section's only notice saves the lines of its name too" {
  birth = Item { ..item([(2, 0)]), section: :births }
  expect enough_to_leave_out([birth, item([(2, 0)]), item([(5, 0)])], one_of_ten) == [0, 2]
}

test "the depth and the notices that are named are those that trying every way finds" (seed: u32) {
  (drawn, size) = drawn_page(u64(seed))
  items = drawn + [item([(7, 0), (6, 1)])]
  depth = least_depth(items, size) else never
  expect not every_fitting_way(items, PageSize { ..size, depth }).is_empty()
  if depth > size.depth {
    expect every_fitting_way(items, PageSize { ..size, depth: depth - 1 }).is_empty()
  }

  named = enough_to_leave_out(items, size)
  for at in 0..items.size {
    expect named.has(at) == not every_fitting_way(items[..at] + items[at + 1..], size).is_empty()
  }
}
