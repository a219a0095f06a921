// An editor, a reader and an open edition, which most scenes begin with, and what they do by
// direct calls.
import calls { Edit, Seen }
import server/scenarios { TestClient }
import ../../share/columns
import ../../share/columns { Entry, Version }
import ../../share/helpers/examples { abel, al, bell, cox, meg }
import ../../share/ordering { Ordering }
import ../../share/page_size { ColumnCount, Depth, PageSize }
import ../../share/proposal
import ../../share/proposal { Change }
import ../../share/standing { Reason }
import ../../share/wording { Wording }
import ../account { joined, signed_in }
import ../closing { Proof }
import ../cuts
import ../desk { Desk }
import ../editions
import ../fitting
import ../undoing
import ./requests { open_edition, send_notice }

pub data Office { editor: TestClient, ann: TestClient, friday: Text }

pub fn Office.new(size: PageSize = PageSize { columns: 2, depth: 20 }) -> Office {
  editor = signed_in("admin")
  Office { friday: open_edition(editor, size), editor, ann: joined("ann") }
}

// The same people, with a sample as the only edition.
pub fn Office.with_only_sample() -> Office {
  Office { editor: signed_in("admin"), ann: joined("ann"), friday: "" }.load_sample()
}

// Returns this office with a new sample as its edition, which is for Friday too.
pub fn Office.load_sample(self) -> Office {
  Office { ..self, friday: @editor.send(Server.editions.open_sample()) }
}

// ## What the editor reads

pub fn Office.desk(self) -> Desk { @editor.send(Server.desk.desk(@friday)) }
pub fn Office.entries(self) -> List<Entry> { @desk().entries }
pub fn Office.plan_to_undo(self) -> Text? { @desk().plan_to_undo }
pub fn Office.read_proof(self) -> Proof { @editor.send(Server.closing.page_proof(@friday)) }

pub fn Office.entry(self, id: Str) -> Entry {
  @entries().first_where(entry => entry.id == id) else panic("it isn't in the edition")
}

pub fn Office.seen(self, id: Str) -> Seen<Version> { Seen.of(@entry(id).version()) }

pub fn Office.column(self, index: Int) -> List<Text> {
  columns.column(@entries(), index).map(entry => copy entry.id)
}

// This is the proposal for the first column.
pub fn Office.proposal_for(self, depth: Int) -> Seen<List<Change>> {
  Seen.of(proposal.for_column(columns.column(@entries(), 0), depth))
}

// ## What the editor does, from a screen that's up to date

// Has Ann send a notice, and puts it at the foot of a column.
pub fn Office.placed(self, wording: Wording, column: Size) -> Text {
  @placed_from(@ann, wording, column)
}

pub fn Office.placed_from(self, sender: TestClient, wording: Wording, column: Size) -> Text {
  id = send_notice(sender, @friday, wording)
  @place(id, column)
  id
}

pub fn Office.place(self, id: Str, column: Size, before: Text? = none) {
  @editor.send(Server.desk.place(@seen(id), column, before))
}

pub fn Office.lay_out_all(self) {
  versions = @entries().map(entry => entry.version())
  @editor.send(Server.desk.lay_out(@friday, Seen.of(versions)))
}

pub fn Office.approve_revision(self, id: Str) {
  @editor.send(Server.desk.approve_revision(@seen(id)))
}

pub fn Office.take_off(self, id: Str) { @editor.send(Server.desk.take_off(@seen(id))) }

pub fn Office.leave_out(self, id: Str, reason: Reason = "No room.") {
  @editor.send(Server.desk.leave_out(@seen(id), reason))
}

pub fn Office.cut(self, id: Str, cuts: Size) { @editor.send(Server.cuts.choose(@seen(id), cuts)) }

pub fn Office.keep_whole(self, id: Str, is_kept_whole: Bool = true) {
  @editor.send(Server.cuts.keep_whole(@seen(id), is_kept_whole))
}

pub fn Office.resize(self, column_count: ColumnCount, depth: Depth = 10) {
  change = Edit.of(@desk().size, PageSize { columns: column_count, depth })
  _ = @editor.send(Server.editions.resize(@friday, change))
}

pub fn Office.close_edition(self) {
  @editor.send(Server.closing.close(@friday, Seen.of(@read_proof())))
}

// ## Calls that a scene can send later

// Returns the call that would accept the plan as it stands now.
pub fn Office.accepting(self, ordering: Ordering = :a_to_z) -> calls.ExportCall<()> {
  both = @editor.send(Server.fitting.plans(@friday))
  shown = if ordering is :a_to_z { copy both.a_to_z } else { copy both.as_arranged }
  Server.fitting.accept(@friday, ordering, Seen.of(shown))
}

// Returns the call that would undo the plan which is now the latest.
pub fn Office.undoing(self) -> calls.ExportCall<()> {
  Server.undoing.undo(@friday, Seen.of(@plan_to_undo() else "no-such-plan"))
}

// ## Pages to begin with

// Returns an office whose first column is 2 + 5 + 1 + 4 lines high, and the ids of Meg and Al.
pub fn crowded(depth: Depth) -> (Office, Text, Text) {
  office = Office(PageSize { columns: 2, depth })
  (megs, als) = (office.placed(meg(), 0), office.placed(al(), 0))
  (office, megs, als)
}

// Returns an office where ABEL, BELL and COX are waiting for 2 columns of 10 lines, and their ids.
pub fn three_deaths() -> (Office, Text, Text, Text) {
  office = Office(PageSize { columns: 2, depth: 10 })
  ids = [abel(), bell(), cox()].map(wording => send_notice(office.ann, office.friday, wording))
  (office, ids[0], ids[1], ids[2])
}

// Column 1 has ABEL and then BELL, who is cut, and column 2 has COX. This returns their ids too.
pub fn my_page() -> (Office, Text, Text, Text) {
  office = Office(PageSize { columns: 2, depth: 10 })
  (abels, bells, coxs) =
    (office.placed(abel(), 0), office.placed(bell(), 0), office.placed(cox(), 1))
  office.cut(bells, 1)
  (office, abels, bells, coxs)
}
