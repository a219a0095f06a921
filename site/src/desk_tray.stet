// The notices that aren't on the page: those that are waiting, and those that have been left out.
import calls
import extra/sortable
import ../../share/columns
import ../../share/columns { Entry }
import ../../src/desk { Desk }
import ./desk_column { DeskNotice }

pub view Tray(desk: Desk, board: sortable.board<Entry, Text>, on.open: Text) {
  live waiting = desk.entries.filter(entry => entry.standing is :waiting)
  live left_out = desk.entries.filter(entry => entry.standing is :left_out(_))
  live decision = calls.deciding_on(@waiting.map(entry => entry.version()))

  <section class="desk-column tray" aria-label="Waiting">
    <header>
      <h2 class="label">"Waiting"</h2>
      <p class="fit">{@waiting.size.with_noun("notice", "notices")}</p>
    </header>
    <div class="advice">
      if @waiting.is_empty() {
        <p>"Readers' notices appear here as they're sent."</p>
      } else if desk.entries.all(entry => entry.standing.place() is none) {
        <p>"Drag them onto the page, or start from a layout by section."</p>
        <button class="small primary" on.click={await Server.desk.lay_out(desk.id, @decision.seen)}>
          "Approve and lay out all"
        </button>
      } else {
        <p>"Drag a notice onto the page to approve it."</p>
      }
    </div>
    <div class="pile">
      <sortable.Column board={board} index={0} label="Waiting">
        view row(entry) {
          <div class="waiting">
            <DeskNotice entry={entry} divider={:section_head} on.open={on.open(entry.id)}/>
            <ColumnButtons desk={desk} entry={entry}/>
          </div>
        }
      </sortable.Column>
      if not @left_out.is_empty() {
        <h2 class="label">"Left out"</h2>
        <ul class="left-out">
          for entry in @left_out {
            <li>
              <button class="link" on.click={on.open(entry.id)}>{entry.wording.heading}</button>
              if entry.is_kept_whole { <span class="note whole">"Keep whole"</span> }
              <NotSentMark desk={desk} notice_id={entry.id}/>
            </li>
          }
        </ul>
      }
    </div>
  </section>
}

pub view NotSentMark(desk: Desk, notice_id: Str) {
  if desk.deliveries.get(notice_id) is some(:given_up) {
    <span class="note not-sent cut">"Email not sent"</span>
  }
}

// Each button puts the notice in a column, after any others of its section.
pub view ColumnButtons(desk: Desk, entry: Entry) {
  live decision = calls.deciding_on(entry.version())

  <div class="column-buttons">
    <span class="muted">"To column"</span>
    for index in 0..desk.size.columns key index {
      <button
        class="small"
        aria-label="Put {entry.wording.heading} in column {index + 1}"
        disabled={entry.standing.place()?.column == index}
        on.click={
          await Server.desk.place(@decision.seen, index, after_its_section(desk, entry, index))
        }
      >
        {index + 1}
      </button>
    }
  </div>
}

fn after_its_section(desk: Desk, entry: Entry, index: Size) -> Text? {
  stack = columns.column(desk.entries, index)
  last = try stack.find_last_where(other => other.wording.section == entry.wording.section)
  stack.get(last + 1)?.id
}
