// The editor's desk: the notices that are waiting, and the page that they go on.
import calls { Seen }
import icons { Icon }
import extra/sortable
import ../../share/columns
import ../../share/columns { Entry, Version }
import ../../src/desk { Desk }
import ./closed_desk { ClosedDesk }
import ./desk_column { PageColumn }
import ./desk_tray { Tray }
import ./edition_name { edition_name }
import ./layout { Shell }
import ./notice_sheet { NoticeSheet }
import ./page_settings { PageSettings }
import ./undo_button { UndoButton }

view DeskScreen(id: Text) at "/editions/{id}" in Shell {
  live desk = await Server.desk.desk(id)
  var open_id: Text? = none
  var is_resizing = false

  <title>{edition_name(@desk.date, @desk.is_sample)}</title>
  <main
    class={if @desk.is_closed { "flow page" } else { "desk" }}
    style.--columns={@desk.size.columns}
  >
    <header>
      <hgroup>
        <h1>{edition_name(@desk.date, @desk.is_sample)}</h1>
        <p role="status">{summary(@desk)}</p>
      </hgroup>
      <div class="row">
        if not @desk.is_closed {
          <button class="ghost" on.click={@is_resizing = true}>
            "{@desk.size.columns.with_noun("column", "columns")} of {@desk.size.depth} lines"
            <Icon name={icons.pencil}/>
          </button>
          <a class="button" href="/editions/{id}/plan">"Fit the page"</a>
          if @desk.plan_to_undo is some(plan_id) { <UndoButton edition_id={id} plan_id={plan_id}/> }
        }
        <a class="button primary" href="/editions/{id}/proof">
          if @desk.is_closed { "See the final proof" } else { "Read the proof and close" }
        </a>
      </div>
    </header>
    if @desk.is_closed {
      <ClosedDesk desk={@desk} on.open={@open_id = value}/>
    } else {
      <Board desk={@desk} on.open={@open_id = value}/>
      <p class="key">
        <u>"Dotted"</u>" words were offered by their sender. "<del class="cut">"Struck"</del>
        " words are the proposed cuts. The figure beside a notice is its number of lines."
      </p>
    }
    if @desk.entries.first_where(entry => entry.id == @open_id) is some(entry) {
      <NoticeSheet desk={@desk} entry={entry} key={entry.id} on.close={@open_id = none}/>
    }
    if @is_resizing {
      <PageSettings desk={@desk} key={id} on.close={@is_resizing = false}/>
    }
  </main>
}

fn summary(desk: Desk) -> Text {
  on_page = desk.entries.count(entry => entry.standing.place() is not none)
  if desk.is_closed {
    return "Closed, with {on_page.with_noun("notice", "notices")} on the page"
  }

  to_review = desk.entries.count(entry => entry.standing.needs_review())
  over = columns.overrun(desk.entries, desk.size)
  "{on_page.with_noun("notice", "notices")} on the page · {to_review} to review · {over.with_noun("line", "lines")} over"
}

// The board's lists are the tray and then the page's columns, in the order that they're drawn.
view Board(desk: Desk, on.open: Text) {
  var versions_at_lift = List<Version>()

  // A notice that's dropped stays where it was put while the server is told.
  live entries = {
    var moved = copy desk.entries
    for call in Server.desk.place.pending {
      move(edit moved, call.args.seen.value.id, call.args.column, call.args.before)
    }

    moved
  }

  live stacks = List.filled_by(desk.size.columns, index => columns.column(@entries, index))
  live lists = [@entries.filter(entry => entry.standing is :waiting)] + @stacks
  live board = sortable.board(
    @lists,
    entry => copy entry.id,
    entry => Text(entry.wording.heading),
    on.move: drop(value),
  )

  live is_holding = @board.holding is not none

  task note_versions {
    restart on @is_holding

    if @is_holding { @versions_at_lift = @entries.map(entry => entry.version()) }
  }

  fn drop(dropped: sortable.Move<Text>) {
    version = @versions_at_lift.first_where(it => it.id == dropped.id) else return

    // allow(unchecked-edit): It's the version that was lifted, even if a newer one has come since.
    seen = Seen.of(version)
    if dropped.to.list > 0 {
      Server.desk.place(seen, dropped.to.list - 1, dropped.before)
    } else if dropped.from.list > 0 {
      Server.desk.take_off(seen)
    }
  }

  <div class="board">
    <Tray desk={desk} board={@board} on.open={on.open(value)}/>
    for index, stack in @stacks key index {
      <PageColumn desk={desk} index={index} stack={stack} board={@board} on.open={on.open(value)}/>
    }
  </div>
}

fn move(edit entries: List<Entry>, id: Str, column: Size, before: Text?) {
  place = columns.place_before(entries.filter(entry => entry.id != id), column, before)
  for edit entry in entries {
    if entry.id == id { entry.standing = entry.standing.moved_to(place) }
  }
}
