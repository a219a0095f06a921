// The editors' list of editions, and the form that opens one.
import router
import extra/data_table
import ../../share/page_size { PageSize }
import ../../src/editions { ListedEdition }
import ./edition_name { edition_name }
import ./layout { Field, Shell }

view EditionsScreen() at "/editions" in Shell {
  live editions = await Server.editions.list()
  live usual = @editions.first_where(it => not it.is_sample)?.size
    else PageSize { columns: 4, depth: 40 }

  <title>"Editions"</title>
  <main class="flow page">
    <header>
      <h1>"Editions"</h1>
      <button on.click={router.push("/editions/{await Server.editions.open_sample()}")}>
        "Load a sample edition"
      </button>
    </header>
    <div class="columns">
      <section class="wide"><EditionTable editions={@editions}/></section>
      <section><NewEditionForm usual={@usual}/></section>
    </div>
  </main>
}

view EditionTable(editions: List<ListedEdition>) {
  live columns = [
    data_table.column("date", "Edition"),
    data_table.column("is_closed", "Status"),
    data_table.column("notices", "Notices"),
  ]
  live table = data_table.table(editions, edition => edition.id, @columns)

  <data_table.Table table={@table} label="Editions" empty="No edition has been opened yet.">
    view cell(edition, field) {
      match field {
        "date" => <a class="row-link" href="/editions/{edition.id}">
          {edition_name(edition.date, edition.is_sample)}
        </a>
        "is_closed" => <span class.cut={edition.to_review > 0}>{status_of(edition)}</span>
        else => "{edition.notices}"
      }
    }
  </data_table.Table>
  if editions.size > @table.page.size { <data_table.Footer table={@table}/> }
}

fn status_of(edition: ListedEdition) -> Text {
  if edition.is_closed { return "Closed" }
  if edition.to_review > 0 { "{edition.to_review} to review" } else { "Open" }
}

// The page is likely to be the size that it was last time.
view NewEditionForm(usual: PageSize) {
  <h2>"Open an edition"</h2>

  // allow(unchecked-edit): The last edition's size is only a suggestion for a new one.
  <form
    on.submit={
      id = await Server.editions.open(form)
      form.reset()
      router.push("/editions/{id}")
    }
  >
    <Field label="Publication day" name="date" type="date" required/>
    <Field label="Columns" name="columns" type="number" value="{usual.columns}" required/>
    <Field label="Lines in a column" name="depth" type="number" value="{usual.depth}" required/>
    <footer><button class="primary">"Open the edition"</button></footer>
  </form>
}
