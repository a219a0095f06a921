// What would be enough, when notices can't fit their page even with every permitted cut.
import ./filling
import ./filling { Length }
import ./layouts { Item }
import ./page_size { Depth, PageSize }

// Returns none if even the deepest page isn't enough.
pub fn least_depth(items: [Item], size: PageSize) -> Depth? {
  notices = items.map(shortest)
  var depth = size.depth
  while not can_fit(notices, PageSize { ..size, depth }) { depth = try Depth.of(depth + 1) }
  depth
}

// Gives the position of each item without which the rest would fit.
pub fn enough_to_leave_out(items: [Item], size: PageSize) -> List<Size> {
  notices = items.map(shortest)
  List
    .filled_by(notices.size, at => Size(at))
    .filter(at => can_fit(notices[..at] + notices[at + 1..], size))
}

fn shortest(item: Item) -> Length {
  lines = item.choices.map(trim => trim.lines).min() else panic("it can always stay whole")
  Length { section: item.section, lines }
}

// Filling each column in turn is enough to tell, since an earlier break never leaves more room.
fn can_fit(notices: [Length], size: PageSize) -> Bool {
  filling.fill(notices, size.columns, size.depth) is not none
    and notices.all(notice => notice.at_top_of_column() <= size.depth)
}
