// What would be enough, when notices can't fit their page even with every permitted cut.
import ./columns
import ./columns { Divider }
import ./layouts { Item }
import ./page_size { Depth, PageSize }
import ./wording { Section }

// Returns none if even the deepest page isn't enough.
pub fn least_depth(items: [Item], size: PageSize) -> Depth? {
  notices = items.map(shortest)
  var depth = size.depth
  while not can_fit(notices, PageSize { ..size, depth }) { depth = try Depth.of(depth + 1) }
  depth
}

// Gives the position of each item without which the rest would fit.
pub fn enough_to_leave_out(items: [Item], size: PageSize) -> List<Size> {
  notices = items.map(shortest)
  List
    .filled_by(notices.size, at => Size(at))
    .filter(at => can_fit(notices[..at] + notices[at + 1..], size))
}

data Shortest { section: Section, lines: Size }

fn shortest(item: Item) -> Shortest {
  lines = item.choices.map(trim => trim.lines).min() else panic("it can always stay whole")
  Shortest { section: item.section, lines }
}

// Filling each column in turn is enough to tell, since an earlier break never leaves more room.
fn can_fit(notices: [Shortest], size: PageSize) -> Bool {
  var column = 0, used = 0
  for at, notice in notices {
    used += columns.divider(notices.get(at - 1)?.section, notice.section).lines + notice.lines
    if used > size.depth {
      column += 1
      used = Divider.section_head.lines + notice.lines
    }

    if used > size.depth or column == size.columns { return false }
  }

  true
}
