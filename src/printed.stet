// An edition's page, line by line. A draft is set afresh each time, and closing saves the last one.
import ../share/columns
import ../share/columns { Divider, Entry }
import ../share/page_size { PageSize }
import ../share/times { Widths }
import ../share/typeset { Setting }
import ../share/wording { Section }
import ../share/words

// Only a draft has a notice that `is_unapproved`, which was revised after it was placed.
pub data PrintedNotice { divider: Divider, section: Section, setting: Setting, is_unapproved: Bool }

pub data Page { columns: List<List<PrintedNotice>> }

// One notice's lines, which say nothing of the others, or of where it is on the page.
pub data Clipping { setting: Setting }

pub fn Page.new(entries: [Entry], size: PageSize, widths: Widths) -> Page {
  claim are_columns_of(result.columns, size, entries)

  Page {
    columns: List.filled_by(size.columns, index => printed(columns.column(entries, index), widths)),
  }
}

// Each column shows the notices that are in it, once each, so none that's waiting or left out is
// shown.
pub spec fn are_columns_of(page: [List<PrintedNotice>], size: PageSize, entries: [Entry]) -> Bool {
  page.size == size.columns and every index, column in page {
    stack = columns.column(entries, index)
    is_permutation(stack, entries.filter(entry => entry.standing.is_in_column(index)))
      and shows(column, stack)
  }
}

// Each notice is printed with its own section, heading and cuts, and is marked unless it's
// approved.
spec fn shows(column: [PrintedNotice], stack: [Entry]) -> Bool {
  column.size == stack.size and every at, entry in stack {
    column[at].section == entry.wording.section
      and column[at].is_unapproved == (entry.standing is not :approved(_, _))
      and column[at].setting.heading.join("") == words.join(words.split(entry.wording.heading))
      and column[at].setting.body.join("")
        == words.join(entry.wording.tokens_after(entry.standing.cuts()))
  }
}

fn printed(stack: [Entry], widths: Widths) -> List<PrintedNotice> {
  claim shows(result, stack)

  List.filled_by(stack.size, at => PrintedNotice {
    divider: columns.divider_at(stack, at),
    section: stack[at].wording.section,
    setting: stack[at].setting(widths: widths),
    is_unapproved: stack[at].standing is not :approved(_, _),
  })
}
