// An editor, a reader and an open edition, which most scenes begin with, and what they do by
// direct calls.
import calls { Edit, Seen }
import server/scenarios { TestClient }
import ../../share/columns
import ../../share/columns { Entry, Version }
import ../../share/helpers/examples { abel, al, bell, cox, meg }
import ../../share/ordering { Ordering }
import ../../share/page_size { ColumnCount, Depth, PageSize }
import ../../share/proposal
import ../../share/proposal { Change }
import ../../share/wording { Wording }
import ../account { joined, signed_in }
import ../closing { Proof }
import ../cuts
import ../desk
import ../editions
import ../fitting
import ../undoing
import ./requests { open_edition, send_notice }

pub data Office { editor: TestClient, ann: TestClient, friday: Text }

pub fn Office.new(size: PageSize = PageSize { columns: 2, depth: 20 }) -> Office {
  editor = signed_in("admin")
  Office { friday: open_edition(editor, size), editor, ann: joined("ann") }
}

pub fn Office.entries(self) -> List<Entry> { @editor.send(Server.desk.desk(@friday)).entries }

pub fn Office.plan_to_undo(self) -> Text? { @editor.send(Server.desk.desk(@friday)).plan_to_undo }

pub fn Office.entry(self, id: Str) -> Entry {
  @entries().first_where(entry => entry.id == id) else panic("it isn't in the edition")
}

pub fn Office.seen(self, id: Str) -> Seen<Version> { Seen.of(@entry(id).version()) }

// Has Ann send a notice, and puts it at the foot of a column.
pub fn Office.placed(self, wording: Wording, column: Size) -> Text {
  id = send_notice(@ann, @friday, wording)
  @editor.send(Server.desk.place(@seen(id), column, none))
  id
}

pub fn Office.column(self, index: Int) -> List<Text> {
  columns.column(@entries(), index).map(entry => copy entry.id)
}

pub fn Office.cut(self, id: Str, cuts: Size) { @editor.send(Server.cuts.choose(@seen(id), cuts)) }

pub fn proposal_for(office: Office, depth: Int) -> Seen<List<Change>> {
  Seen.of(proposal.for_column(columns.column(office.entries(), 0), depth))
}

pub fn Office.keep_whole(self, id: Str, is_kept_whole: Bool = true) {
  @editor.send(Server.cuts.keep_whole(@seen(id), is_kept_whole))
}

// Returns the call that would accept the plan as it stands now.
pub fn accepting(office: Office, ordering: Ordering = :a_to_z) -> calls.ExportCall<()> {
  both = office.editor.send(Server.fitting.plans(office.friday))
  shown = if ordering is :a_to_z { copy both.a_to_z } else { copy both.as_arranged }
  Server.fitting.accept(office.friday, ordering, Seen.of(shown))
}

// Returns the call that would undo the plan which is now the latest.
pub fn undoing(office: Office) -> calls.ExportCall<()> {
  Server.undoing.undo(office.friday, Seen.of(office.plan_to_undo() else "no-such-plan"))
}

pub fn resize(office: Office, column_count: ColumnCount, depth: Depth = 10) {
  was = office.editor.send(Server.desk.desk(office.friday)).size
  change = Edit.of(was, PageSize { columns: column_count, depth })
  _ = office.editor.send(Server.editions.resize(office.friday, change))
}

pub fn read_proof(office: Office) -> Proof {
  office.editor.send(Server.closing.page_proof(office.friday))
}

pub fn close_edition(office: Office) {
  office.editor.send(Server.closing.close(office.friday, Seen.of(read_proof(office))))
}

// Returns an office whose first column is 2 + 5 + 1 + 4 lines high, and the ids of Meg and Al.
pub fn crowded(depth: Depth) -> (Office, Text, Text) {
  office = Office(PageSize { columns: 2, depth })
  (megs, als) = (office.placed(meg(), 0), office.placed(al(), 0))
  (office, megs, als)
}

// Returns an office where ABEL, BELL and COX are waiting for 2 columns of 10 lines, and their ids.
pub fn three_deaths() -> (Office, Text, Text, Text) {
  office = Office(PageSize { columns: 2, depth: 10 })
  ids = [abel(), bell(), cox()].map(wording => send_notice(office.ann, office.friday, wording))
  (office, ids[0], ids[1], ids[2])
}

// Column 1 has ABEL and then BELL, who is cut, and column 2 has COX. This returns their ids too.
pub fn my_page() -> (Office, Text, Text, Text) {
  office = Office(PageSize { columns: 2, depth: 10 })
  (abels, bells, coxs) =
    (office.placed(abel(), 0), office.placed(bell(), 0), office.placed(cox(), 1))
  office.editor.send(Server.cuts.choose(office.seen(bells), 1))
  (office, abels, bells, coxs)
}
