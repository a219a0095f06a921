// The screens where a reader writes a notice.
import drafts
import editing { Draft }
import locale
import router
import ../../src/account
import ../../src/notices { Issue, Submission }
import ./layout { Shell }
import ./notice_fields { NoticeFields }

view NewNoticeScreen() at "/notices/new" in Shell {
  live issues = await Server.notices.open_issues()
  live name = await Server.account.my_name()

  <title>"Write a notice"</title>
  <main class="flow page">
    <h1>"Write a notice"</h1>
    if @issues.is_empty() {
      <p>"No edition is taking notices just now. Please come back in a day or two."</p>
    } else {
      <SendingForm issues={@issues} name={@name}/>
    }
  </main>
}

view SendingForm(issues: List<Issue>, name: Str) {
  var draft =
    Draft<Submission>.blank().preset((edit new) => editing.enter(edit new.contact_name, name))

  <form
    edits={edit @draft}
    key={1}
    on.submit={
      id = await Server.notices.send(form)
      form.reset()
      router.push("/notices/{id}")
    }
  >
    <drafts.Autosave name="new notice"/>
    <NoticeFields draft={edit @draft}>
      <label>
        "Edition"
        <select name="edition_id">
          for issue in issues {
            <option value={issue.id}>{locale.date(issue.date, :full)}</option>
          }
        </select>
      </label>
      <div class="row">
        <button class="primary">"Send to the editor"</button>
        <small class="muted">"You can revise it until the edition closes."</small>
      </div>
    </NoticeFields>
  </form>
}
