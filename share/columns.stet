// An edition's notices as they stand in its columns, and how many lines those take.
import ./page_size { PageSize }
import ./standing { Order, Place, Stage, Standing, order_between }
import ./times { Widths }
import ./typeset
import ./typeset { Setting }
import ./wording { Section, Wording }
import ./words

// One version of a notice. An editor's every decision names the one that they were looking at.
// It has the stage too, since the call that moves a notice would approve one that's off the page.
pub data Version { id: Text, revision: Int, stage: Stage }

// A notice as an editor has it. There's nothing here about its sender.
pub data Entry {
  key id: Text,
  revision: Int,
  wording: Wording,
  standing: Standing,
  is_kept_whole: Bool = false,
} where standing.cuts() <= wording.offers.size and (not is_kept_whole or standing.cuts() == 0)

pub fn Entry.version(self) -> Version {
  Version { id: @id, revision: @revision, stage: @standing.stage() }
}

pub fn Entry.setting(self, widths: Widths = :current) -> Setting {
  typeset.set(@wording, @standing.cuts(), widths: widths)
}

pub fn Entry.lines(self) -> Int { @setting().lines() }

// A notice that's kept whole is set with every word and mark that its sender wrote.
pub proof fn kept_whole_loses_nothing(entry: Entry) {
  require entry.is_kept_whole
  claim entry.setting().body.join("") == words.join(words.split(entry.wording.text))
}

fn Entry.order(self) -> Order { copy (@standing.place()?.order else []) }

// Returns one column's notices, from the top.
pub fn column(entries: [Entry], index: Int) -> List<Entry> {
  claim is_permutation(result, entries.filter(entry => entry.standing.is_in_column(index)))

  entries.filter(entry => entry.standing.place()?.column == index).sorted_by(entry => entry.order())
}

// Returns the place just above the notice `before`, or at the foot if that isn't in the column.
pub fn place_before(entries: [Entry], index: Size, before: Text?) -> Place {
  stack = column(entries, index)
  at = stack.find_where(entry => entry.id == before) else stack.size
  Place { column: index, order: order_between(stack.get(at - 1)?.order(), stack.get(at)?.order()) }
}

// What stands above a notice: its section's name where that section begins, and otherwise a rule.
pub table Divider | lines: Int {
  section_head    | 2
  rule            | 1
}

pub fn divider(above: Section?, section: Section) -> Divider {
  if above == section { :rule } else { :section_head }
}

pub fn divider_at(stack: [Entry], at: Size) -> Divider {
  require at < stack.size

  divider(stack.get(at - 1)?.wording.section, stack[at].wording.section)
}

pub fn divider_lines(stack: [Entry]) -> Int {
  List.filled_by(stack.size, at => divider_at(stack, at).lines).sum()
}

pub fn height(stack: [Entry]) -> Int { divider_lines(stack) + stack.sum(entry => entry.lines()) }

// How many lines run over, in all. One column's spare lines don't make up for another's.
pub fn overrun(entries: [Entry], size: PageSize) -> Int {
  claim (result == 0)
    == every index in 0..size.columns { height(column(entries, index)) <= size.depth }

  List.filled_by(size.columns, index => max(0, height(column(entries, index)) - size.depth)).sum()
}
