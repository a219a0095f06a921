// The dialog in which an editor changes the room that an edition has, or removes the edition.
import editing { Draft }
import router
import widgets/dialog
import ../../src/desk { Desk }
import ../../src/editions
import ./layout { Field }

pub view PageSettings(desk: Desk, on.close) {
  var draft = Draft.of(desk.size)

  fn remove() {
    detail = "Any notices of your own in it will be deleted. It can't be removed if anyone else has sent one."
    if await dialog.confirm(
      "Remove this edition?",
      detail: detail,
      accept: "Remove it",
      is_destructive: true,
    ) {
      await Server.editions.remove(desk.id)
      router.replace("/editions")
    }
  }

  <dialog.Dialog aria-label="The page" on.close={on.close()}>
    <h2>"The page"</h2>
    <form
      edits={edit @draft}
      key={desk.id}
      on.submit={
        await Server.editions.resize(desk.id, form)
        on.close()
      }
    >
      <Field label="Columns" type="number" value={edit @draft.columns} required/>
      <Field label="Lines in a column" type="number" value={edit @draft.depth} required/>
      <div class="row">
        <button class="primary">"Save"</button>
        <button type="button" on.click={on.close()}>"Cancel"</button>
        <button type="button" class="ghost end" on.click={await remove()}>
          "Remove the edition"
        </button>
      </div>
    </form>
  </dialog.Dialog>
}
