// One column of the page, with how it fits.
import icons { Icon }
import extra/sortable
import ../../share/columns
import ../../share/columns { Entry }
import ../../share/proposal
import ../../src/desk { Desk }
import ./column_advice { Advice }
import ./set_notice { DividerLine, SetNotice }

pub view PageColumn(
  desk: Desk,
  index: Size,
  stack: List<Entry>,
  board: sortable.board<Entry, Text>,
  on.open: Text,
) {
  live spare = desk.size.depth - columns.height(stack)
  live changes = proposal.for_column(stack, desk.size.depth)

  <section class="desk-column" id="column-{index + 1}" aria-label="Column {index + 1}">
    <header>
      <h2 class="label">"Column {index + 1}"</h2>
      <p class="fit" class.cut={@spare < 0}>{fit_text(@spare)}</p>
    </header>
    <Advice
      edition_id={desk.id}
      index={index}
      stack={stack}
      spare={@spare}
      changes={@changes}
      on.open={on.open(value)}
    />
    <div class="measure" style.--depth={desk.size.depth} style.--over={max(0, -@spare)}>
      <sortable.Column board={board} index={index + 1} label="Column {index + 1}">
        view row(entry) {
          // While a notice is dragged in from elsewhere, it isn't in the stack yet.
          at = stack.find_where(it => it.id == entry.id)
          divider = if at is some(found) { columns.divider_at(stack, found) } else { :rule }
          proposed = @changes.first_where(it => it.version.id == entry.id)?.to.cuts else 0
          <DeskNotice
            entry={entry}
            divider={divider}
            proposed={proposed}
            on.open={on.open(entry.id)}
          />
        }
      </sortable.Column>
    </div>
  </section>
}

pub fn fit_text(spare: Int) -> Text {
  if spare == 0 { return "Fits exactly" }
  "{spare.abs().with_noun("line", "lines")} {if spare < 0 { "over" } else { "to spare" }}"
}

// A click anywhere on a notice opens it. The button in its margin does that for the keyboard.
pub view DeskNotice(entry: Entry, divider: columns.Divider, proposed: Size = 0, on.open) {
  cuts = entry.standing.cuts()

  <article class="desk-notice" class.revised={entry.standing is :revised(_)} on.click={on.open()}>
    <DividerLine divider={divider} title={entry.wording.section.title}/>
    <div class="notice-body">
      if entry.is_kept_whole { <span class="note whole">"Keep whole"</span> }
      <button class="plain margin-note" aria-label="Open {entry.wording.heading}">
        <span class="count">{entry.lines()}</span>
        if cuts > 0 {
          <span class="cut" title={cuts.with_noun("passage cut", "passages cut")}>
            <Icon name={icons.scissors}/>
          </span>
        }
      </button>
      <SetNotice wording={entry.wording} cuts={cuts} proposed={proposed} shows_offers/>
    </div>
  </article>
}
