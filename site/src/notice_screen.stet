// One of a reader's own notices, and what has become of it.
import calls
import router
import widgets/dialog
import ../../src/notices { OwnNotice }
import ./edition_name { edition_name }
import ./layout { Shell }
import ./set_notice { Galley, Length, Passages }

view NoticeScreen(id: Text) at "/notices/{id}" in Shell {
  live notice = await Server.notices.one(id)
  live wording = @notice.submission.wording

  <title>{@wording.heading}</title>
  <main class="flow page">
    <hgroup>
      <h1>{@wording.heading}</h1>
      <p>"For the edition of {edition_name(@notice.issue.date, @notice.issue.is_sample)}"</p>
    </hgroup>
    <div class="with-galley">
      <div class="stack story">
        <section class="stack">
          <h2>{status_text(@notice)}</h2>
          if @notice.issue.is_sample {
            <p class="alert warning">
              "This is a sample edition, so this notice won't be printed."
            </p>
          }
          if not @notice.issue.is_sample or @notice.status is :left_out(_) {
            <p>{explanation(@notice)}</p>
          }
          <Actions notice={@notice}/>
        </section>
        <section class="stack">
          <h2>"What you offered"</h2>
          <Passages offers={@wording.offers} cuts={@notice.cuts}/>
        </section>
      </div>
      <aside class="large-type">
        <Galley
          wording={@wording}
          cuts={@notice.cuts}
          printed={@notice.printed}
          shows_offers={not @notice.issue.is_closed}
        />
        <Length wording={@wording} cuts={@notice.cuts} printed={@notice.printed}/>
      </aside>
    </div>
  </main>
}

view Actions(notice: OwnNotice) {
  live decision = calls.deciding_on(notice.submission.wording)

  action withdraw() {
    skip if running

    detail = "It will be deleted, and won't be printed."
    if await dialog.confirm(
      "Withdraw this notice?",
      detail: detail,
      accept: "Withdraw it",
      is_destructive: true,
    ) {
      await Server.notices.withdraw(notice.id, @decision.seen)
      router.replace("/")
    }
  }

  <div class="row">
    if not notice.issue.is_closed {
      <a class="button" href="/notices/{notice.id}/revise">"Revise"</a>
      <button class="ghost" on.click={withdraw()}>"Withdraw"</button>
    }
    if notice.issue.is_closed or notice.issue.is_sample or notice.status is :left_out(_) {
      <a class="button" href="/notices/{notice.id}/again">"Send it for another edition"</a>
    }
  </div>
}

pub fn status_text(notice: OwnNotice) -> Text {
  extent = if notice.cuts == 0 { "in full" } else { "with {notice.cuts.with_noun("cut", "cuts")}" }
  match notice.status {
    :in_review => "With the editor"
    :approved if notice.issue.is_closed and not notice.issue.is_sample => "Gone to press, {extent}"
    :approved => "On the page, {extent}"
    :left_out(_) => "Left out"
  }
}

fn explanation(notice: OwnNotice) -> Text {
  match notice.status {
    :in_review => "The editor has your notice, and will review it before the edition closes."
    :approved if notice.issue.is_closed =>
      "The edition has closed. Your notice appears just as it's set here."
    :approved =>
      "The editor has approved your notice. Until the edition closes, the cuts can still change."
    :left_out(reason) =>
      "The editor has left your notice out of this edition, and writes: “{reason}”"
  }
}
