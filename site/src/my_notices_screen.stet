// A reader's first screen, which lists what they've sent.
import ../../src/account
import ../../src/notices { OwnNotice }
import ./edition_name { edition_name }
import ./layout { Shell }
import ./notice_screen { status_text }
import ./set_notice { Galley }

view MyNoticesScreen() at "/" in Shell {
  live mine = await Server.notices.mine()
  live is_editor = await Server.account.is_editor()

  <main class="flow page">
    <header>
      <h1>"Your notices"</h1>
      <a class="button primary" href="/notices/new">"Write a notice"</a>
    </header>
    if @mine.is_empty() {
      <p class="nothing">
        "You haven't sent a notice yet. Write one, and mark anything that you could spare if the page is full. Nothing else will be cut."
      </p>
    }
    if @is_editor {
      <p class="muted">
        "Readers' notices are under "
        <a href="/editions">"the editions"</a>
        " that they were sent for."
      </p>
    }
    <ul class="clippings large-type">
      for notice in @mine { <Clipping notice={notice}/> }
    </ul>
  </main>
}

view Clipping(notice: OwnNotice) {
  wording = notice.submission.wording

  <li>
    <a href="/notices/{notice.id}" aria-label={wording.heading}>
      <p class="label">{status_text(notice)}</p>
      <p class="muted">{edition_name(notice.issue.date, notice.issue.is_sample)}</p>
      <Galley wording={wording} cuts={notice.cuts} printed={notice.printed}/>
    </a>
  </li>
}
