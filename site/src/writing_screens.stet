// The screens where a reader writes a notice, and revises one.
import drafts
import editing { Draft }
import router
import ../../src/account
import ../../src/notices { Issue, NewNotice, OwnNotice, Submission }
import ./edition_name { edition_name }
import ./layout { Shell }
import ./notice_fields { NoticeFields, settle_offers }

view NewNoticeScreen() at "/notices/new" in Shell {
  live issues = await Server.notices.open_issues()
  live name = await Server.account.my_name()

  <Sending issues={@issues} name={@name} earlier={none}/>
}

// A notice that was left out, or is wanted again a year on, needn't be typed and marked again.
view SendAgainScreen(id: Text) at "/notices/{id}/again" in Shell {
  live issues = await Server.notices.open_issues()
  live notice = await Server.notices.one(id)
  live others = @issues.filter(issue => issue.id != @notice.issue.id)

  <Sending issues={@others} name={@notice.submission.contact_name} earlier={@notice.submission}/>
}

view Sending(issues: List<Issue>, name: Str, earlier: Submission?) {
  // If they've begun a notice, the form stays even when there's no edition left to send it to.
  var has_begun = not issues.is_empty() or drafts.exists("new notice")

  <title>"Write a notice"</title>
  <main class="flow page">
    <h1>"Write a notice"</h1>
    if issues.is_empty() {
      <p class="nothing">
        "No edition is taking notices just now. Please come back in a day or two."
      </p>
    }
    if @has_begun or not issues.is_empty() {
      <SendingForm issues={issues} name={name} earlier={earlier}/>
    }
  </main>
}

view SendingForm(issues: List<Issue>, name: Str, earlier: Submission?) {
  // A preset follows its value until something is typed, and the edition mustn't.
  var soonest = issues.first()?.id else ""
  var draft = Draft<NewNotice>.blank().preset((edit new) => {
    if earlier is some(submission) { new.submission.set(submission) }
    editing.enter(edit new.submission.contact_name, name)
    new.edition_id.set(@soonest)
  })

  <form
    edits={edit @draft}
    key={1}
    on.submit={
      settle_offers(edit @draft.submission, none)
      id = await Server.notices.send(form)
      form.reset()
      router.push("/notices/{id}")
    }
  >
    <drafts.Autosave name="new notice"/>
    <NoticeFields draft={edit @draft.submission} saved={none}>
      <EditionChoice issues={issues} chosen={edit @draft.edition_id}/>
      <div class="row">
        <button class="primary">"Send to the editor"</button>
        <small class="muted">
          "You can revise it until the edition closes. We'll email you what's printed."
        </small>
      </div>
    </NoticeFields>
  </form>
}

// If the chosen edition is no longer offered, it stays chosen and says so. Slipping to the next one
// could print a funeral's notice after the funeral.
view EditionChoice(issues: List<Issue>, edit chosen: Draft<Text>) {
  live is_gone = not issues.any(issue => issue.id == @chosen.text())

  <label>
    "Edition"
    <select value={edit @chosen}>
      if @is_gone { <option value={@chosen.text()}>"Choose…"</option> }
      for issue in issues {
        <option value={issue.id}>{edition_name(issue.date, issue.is_sample)}</option>
      }
    </select>
  </label>
  if @is_gone {
    <p class="alert warning" role="status">
      "The edition that you chose has closed, or isn't for print. Please choose another edition, if one is open."
    </p>
  }
}

view RevisionScreen(id: Text) at "/notices/{id}/revise" in Shell {
  live notice = await Server.notices.one(id)

  <title>"Revise your notice"</title>
  <main class="flow page">
    <hgroup>
      <h1>"Revise your notice"</h1>
      <p>"If you change its words or its marks, it loses any cuts and goes back to the editor."</p>
    </hgroup>
    if @notice.issue.is_closed {
      <p class="alert warning">
        "This edition has closed, so your notice can't be revised any more."
      </p>
    }
    <RevisionForm notice={@notice} key={id}/>
  </main>
}

view RevisionForm(notice: OwnNotice) {
  var draft = Draft.of(notice.submission)

  <form
    edits={edit @draft}
    key={notice.id}
    on.submit={
      settle_offers(edit @draft, notice.submission.wording)
      await Server.notices.revise(notice.id, form)
      router.push("/notices/{notice.id}")
    }
  >
    <drafts.Autosave name="revision"/>
    <NoticeFields draft={edit @draft} saved={notice}>
      <div class="row">
        <button class="primary" disabled={notice.issue.is_closed}>"Send the revision"</button>
        <button
          type="button"
          class="ghost"
          on.click={
            form.reset()
            router.push("/notices/{notice.id}")
          }
        >
          "Cancel"
        </button>
      </div>
    </NoticeFields>
  </form>
}
