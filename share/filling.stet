// Fills a page's columns one after another, with notices whose lengths are settled. To choose the
// lengths and the breaks together, see layouts.stet.
import ./columns
import ./columns { Divider, Entry }
import ./page_size { ColumnCount, PageSize }
import ./standing { Place }
import ./wording { Section }

pub data Length { section: Section, lines: Int }

pub fn Length.at_top_of_column(self) -> Int { Divider.section_head.lines + @lines }

// Gives each notice's column, or none if they need more columns than there are. One that's deeper
// than a column gets one to itself, and runs over.
pub fn fill(notices: [Length], column_count: ColumnCount, depth: Int) -> List<Size>? {
  var placed = List<Size>(), column: Size = 0, used = 0
  for at, notice in notices {
    used += columns.divider(notices.get(at - 1)?.section, notice.section).lines + notice.lines
    if used > depth and at > 0 {
      column += 1
      used = notice.at_top_of_column()
    }

    if column == column_count { return none }
    placed.push(column)
  }

  placed
}

// Shares notices out over an empty page, in the order of their sections. If they can't all fit, the
// deepest column is as shallow as that order allows.
pub fn share_out(entries: [Entry], size: PageSize) -> List<(Text, Place)> {
  ordered = entries.sorted_by(entry => Int(entry.wording.section))
  lengths = ordered.map(entry => Length { section: entry.wording.section, lines: entry.lines() })
  var depth: Int = size.depth
  loop {
    if fill(lengths, size.columns, depth) is some(placed) {
      return List.filled_by(ordered.size, at => {
        (copy ordered[at].id, Place { column: placed[at], order: [at] })
      })
    }

    depth += 1
  }
}
