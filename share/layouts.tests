import ./helpers/lengths { drawn_page, item }
import ./helpers/page_model { every_fitting_way }

// Gives each notice's column and cuts.
fn laid_out(items: [Item], size: PageSize) -> List<(Size, Size)>? {
  (try kindest(items, size)).map(spot => (spot.column, spot.trim.cuts))
}

const two_of_ten = PageSize { columns: 2, depth: 10 }

test "a column is left short if that loses fewer words" {
  (dear, cheap) = (item([(4, 0), (3, 5)]), item([(4, 0), (3, 2)]))
  expect laid_out([dear, dear, cheap], two_of_ten) == some([(0, 0), (1, 0), (1, 1)])
  expect laid_out([dear, dear, dear], two_of_ten)?.map(it => it.0) == some([0, 0, 1])
}

test "once one notice has to lose a lot, sparing a lighter one doesn't outweigh the first column" {
  // Either the first two share a column, for 3 words, or the next three do, for 1 and 2.
  size = PageSize { columns: 3, depth: 10 }
  first = item([(6, 0), (5, 3)])
  rest = [item([(2, 0)]), item([(3, 0), (2, 1)]), item([(3, 0), (2, 2)])]
  expect laid_out([first] + rest + [item([(8, 0)])], size)?.map(it => it.0) == some([0, 1, 1, 1, 2])
  expect laid_out([first] + rest + [item([(9, 0), (8, 7)])], size)?.map(it => it.0)
    == some([0, 0, 1, 1, 2])
}

test "one more notice in a column outweighs any number in the next" {
  // Cutting the third in place of the first would give 1, 4 and 1 notices.
  short = item([(2, 0)])
  items = [item([(18, 0), (15, 3)]), short, item([(17, 0), (2, 3)]), short, short, item([(12, 0)])]
  expect laid_out(items, PageSize { columns: 3, depth: 20 })?.map(it => it.0)
    == some([0, 0, 1, 2, 2, 2])

  // That goes for later columns too.
  expect laid_out([item([(18, 0)])] + items, PageSize { columns: 4, depth: 20 })?.map(it => it.0)
    == some([0, 1, 1, 2, 3, 3, 3])
}

test "no notices make an empty page, and one that's deeper than a column makes none" {
  expect laid_out([], two_of_ten) == some([])
  expect laid_out([item([(8, 0)])], two_of_ten) == some([(0, 0)])
  expect laid_out([item([(9, 0)])], two_of_ten) is none
}

test "the largest page takes the 330 shortest notices, and no more" {
  set_time_limit(2m)
  (size, shortest) = (PageSize { columns: 5, depth: 200 }, item([(2, 0)]))
  expect laid_out(List.filled(330, shortest), size)
    == List.filled_by(330, at => (Size(at / 66), Size(0)))
  expect laid_out(List.filled(331, shortest), size) is none
}

fn rank(way: [(Size, Trim)], size: PageSize) -> (Int, Int, List<Int>) {
  losses = way.map(it => Int(it.1.words_lost))
  counts = List.filled_by(size.columns, column => -Int(way.count(it => it.0 == column)))
  (losses.sum(), losses.max() else 0, counts)
}

test "no way of fitting loses fewer words, spares a notice more, or fills earlier columns more" (
  seed: u32,
) {
  for page in 0..10 {
    (items, size) = drawn_page(u64(seed) * 10 + u64(page))
    ways = every_fitting_way(items, size)
    spots = kindest(items, size) else {
      expect ways.is_empty()
      continue
    }

    found = spots.map(spot => (spot.column, spot.trim))
    expect ways.has(found) and ways.map(way => rank(way, size)).min() == rank(found, size)
  }
}
