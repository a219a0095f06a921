// Notices that are only their lengths, for the tests of fitting a column or a page.
import random
import ../layouts { Item }
import ../page_size { ColumnCount, Depth, PageSize }
import ../trims { Trim }

// Returns a notice's choices, from each one's lines and lost words.
pub fn choices_of(lengths: [(Size, Size)]) -> List<Trim> {
  List.filled_by(lengths.size, cuts => Trim {
    cuts,
    lines: lengths[cuts].0,
    words_lost: lengths[cuts].1,
  })
}

// Returns a death notice that may have those lengths.
pub fn item(lengths: [(Size, Size)]) -> Item {
  Item { section: :deaths, choices: choices_of(lengths) }
}

// Small numbers make ties common, and most of these pages need cuts.
pub fn drawn_page(seed: u64) -> (List<Item>, PageSize) {
  var rng = random.new(seed), items = List<Item>()
  size = PageSize { columns: ColumnCount(1 + rng.below(4)), depth: Depth(10 + rng.below(4)) }
  for _ in 0..min(6, size.columns + rng.below(size.columns + 2)) {
    var lengths: List<(Size, Size)> = [(Size(4 + rng.below(4)), 0)]
    for at in 0..rng.below(3) {
      lines = lengths[at].0 - 1 - rng.below(2)
      if lines < 2 { break }
      lengths.push((Size(lines), Size(lengths[at].1 + 1 + rng.below(3))))
    }

    items.push(Item { ..item(lengths), section: if rng.below(5) == 0 { :births } else { :deaths } })
  }

  (items, size)
}
