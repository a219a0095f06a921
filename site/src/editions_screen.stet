// The editors' list of editions, and the form that opens one.
import locale
import router
import extra/data_table
import ../../src/editions { ListedEdition }
import ./layout { Field, Shell }

view EditionsScreen() at "/editions" in Shell {
  live editions = await Server.editions.list()

  <title>"Editions"</title>
  <main class="flow page">
    <h1>"Editions"</h1>
    <div class="columns">
      <section class="wide"><EditionTable editions={@editions}/></section>
      <section><NewEditionForm/></section>
    </div>
  </main>
}

view EditionTable(editions: List<ListedEdition>) {
  live columns = [
    data_table.column("date", "Edition"),
    data_table.column("size.depth", "Page", sortable: false),
  ]
  live table = data_table.table(editions, edition => edition.id, @columns)

  <data_table.Table table={@table} label="Editions" empty="No edition has been opened yet.">
    view cell(edition, field) {
      match field {
        "date" => <a class="row-link" href="/editions/{edition.id}">
          {locale.date(edition.date, :full)}
        </a>
        else => "{edition.size.columns.with_noun("column", "columns")} of {edition.size.depth} lines"
      }
    }
  </data_table.Table>
  <data_table.Footer table={@table}/>
}

view NewEditionForm() {
  <h2>"Open an edition"</h2>
  <form
    on.submit={
      id = await Server.editions.open(form)
      form.reset()
      router.push("/editions/{id}")
    }
  >
    <Field label="Publication day" name="date" type="date" required/>
    <Field label="Columns" name="columns" type="number" value="4" required/>
    <Field label="Lines in a column" name="depth" type="number" value="40" required/>
    <footer><button class="primary">"Open the edition"</button></footer>
  </form>
}
