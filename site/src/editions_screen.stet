// The editors' list of editions, and the form that opens one.
import router
import extra/data_table
import ../../src/editions { ListedEdition }
import ./edition_name { edition_name }
import ./layout { Field, Shell }

view EditionsScreen() at "/editions" in Shell {
  live editions = await Server.editions.list()

  <title>"Editions"</title>
  <main class="flow page">
    <header>
      <h1>"Editions"</h1>
      <button on.click={router.push("/editions/{await Server.editions.open_sample()}")}>
        "Load a sample edition"
      </button>
    </header>
    <div class="columns">
      <section class="wide"><EditionTable editions={@editions}/></section>
      <section><NewEditionForm/></section>
    </div>
  </main>
}

view EditionTable(editions: List<ListedEdition>) {
  live columns = [
    data_table.column("date", "Edition"),
    data_table.column("size.depth", "Page", sortable: false),
  ]
  live table = data_table.table(editions, edition => edition.id, @columns)

  <data_table.Table table={@table} label="Editions" empty="No edition has been opened yet.">
    view cell(edition, field) {
      match field {
        "date" => <a class="row-link" href="/editions/{edition.id}">
          {edition_name(edition.date, edition.is_sample)}
        </a>
        else => "{edition.size.columns.with_noun("column", "columns")} of {edition.size.depth} lines"
      }
    }
  </data_table.Table>
  <data_table.Footer table={@table}/>
}

view NewEditionForm() {
  <h2>"Open an edition"</h2>
  <form
    on.submit={
      id = await Server.editions.open(form)
      form.reset()
      router.push("/editions/{id}")
    }
  >
    <Field label="Publication day" name="date" type="date" required/>
    <Field label="Columns" name="columns" type="number" value="4" required/>
    <Field label="Lines in a column" name="depth" type="number" value="40" required/>
    <footer><button class="primary">"Open the edition"</button></footer>
  </form>
}
