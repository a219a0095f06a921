// What the desk proposes for one column, and the button that accepts it.
import calls
import ../../share/columns { Entry }
import ../../share/proposal { Change }
import ../../src/cuts

// `spare` is negative if the column runs over.
pub view Advice(
  edition_id: Str,
  index: Size,
  stack: List<Entry>,
  spare: Int,
  changes: List<Change>,
  on.open: Text,
) {
  live decision = calls.deciding_on(changes)
  live words = changes.sum(change => change.words_cut()).abs().with_noun("word", "words")
  live notices = changes.size.with_noun("notice", "notices")
  live saved = changes.sum(change => change.lines_saved())

  fn accept() { await Server.cuts.accept(edition_id, index, @decision.seen) }

  <div class="advice">
    if stack.first_where(entry => entry.standing is :revised(_)) is some(entry) {
      <p>"“{entry.wording.heading}” has been revised."</p>
      <button class="small" on.click={on.open(entry.id)}>"Review it"</button>
    } else if changes.is_empty() {
      if spare < 0 {
        <p>"No more can be cut. Move a notice, or leave one out."</p>
      }
    } else if spare < 0 {
      <p>
        "Cutting {@words} from {@notices} saves {@saved.with_noun("line", "lines")}."
        if @saved < -spare { " That still leaves {-spare - @saved} over." }
      </p>
      <button
        class="small accept"
        aria-label="Accept the cuts in column {index + 1}"
        on.click={await accept()}
      >
        "Accept the cuts"
      </button>
    } else {
      <p>"There's room to put {@words} back in {@notices}."</p>
      <button
        class="small"
        aria-label="Put words back in column {index + 1}"
        on.click={await accept()}
      >
        "Put words back"
      </button>
    }
  </div>
}
