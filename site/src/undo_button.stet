// The desk's offer to undo the latest plan.
import calls { CallError }
import widgets/dialog
import ../../share/undo_refusal { not_the_latest }
import ../../src/undoing

pub view UndoButton(edition_id: Str, plan_id: Text) {
  live decision = calls.deciding_on(plan_id)

  action undo() {
    skip if running

    detail = "The page goes back to how it was just before the plan was accepted. Moves and cuts made since then are undone too, but a notice that's left out stays out."
    if not await dialog.confirm("Undo the plan?", detail: detail, accept: "Undo it") { return }
    await Server.undoing.undo(edition_id, @decision.seen) catch refusal {
      // If a newer plan has reached this screen, the page stops the call, and doesn't say why.
      if refusal.code != "changed_elsewhere" { fail refusal }
      fail CallError { ..refusal, message: not_the_latest }
    }
  }

  <button on.click={undo()}>"Undo the plan"</button>
}
