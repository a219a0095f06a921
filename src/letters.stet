// The email that tells a sender what became of their notice, so that nobody has to phone them.
import error
import json { Json }
import smtp
import server/backend { Staff, Tx }
import server/jobs
import server/mail
import ./access
import ./mail_settings
import ./mail_settings { Mailer }
import ./state { database, Delivery, Edition, Notice, State }

pub data Letter { to: Text, subject: Text, text: Text, notice_id: Text }

pub Letter is Json { is_saved = true }

pub data Letters {}

pub Letters is jobs.Queue {
  name = "letters"
  Value = Letter
}

// The letter is saved with the change that it reports, and is sent once that has been.
pub fn tell_sender(edit db: State, staff: Staff, edit tx: Tx, notice_id: Str) {
  notice = access.notice(db, staff, notice_id)
  edition = db.edition(notice.edition_id)

  // A sample's senders are invented, and nothing in it is printed.
  if edition.is_sample { return }

  (subject, text) = if notice.standing is :left_out(reason) {
    ("Your notice has been left out", left_out_text(edition, notice, reason))
  } else {
    ("Your notice has gone to press", printed_text(edition, notice))
  }

  to = access.contact(db, staff, notice_id).email
  cancel(edit db, edit tx, notice_id)
  Letters {}.add(edit tx, notice_id, Letter { to, subject, text, notice_id })
}

// Drops any letter about this notice that's still to be sent. Letters go in any order, so an older
// one could otherwise have the last word. Each also holds a copy of its sender's address.
// What became of the last one is forgotten too.
pub fn cancel(edit db: State, edit tx: Tx, notice_id: Str) {
  Letters {}.remove_for(edit tx, notice_id)
  db.deliveries.remove(notice_id)
}

fn left_out_text(edition: Edition, notice: Notice, reason: Str) -> Text {
  """
    The editor has left “{notice.wording.heading}” out of the edition of {edition.date}, and writes:

    {reason}
    """
}

fn printed_text(edition: Edition, notice: Notice) -> Text {
  cuts = notice.standing.cuts()
  passages = notice.wording.offers[..cuts].map(offer => "“{offer.quote}”").join("\n")
  """
    This is how your notice will appear in the edition of {edition.date}.

    {notice.wording.heading}
    {notice.wording.text_after(cuts)}

    {if cuts == 0 { "Nothing was cut." } else { "Of what you offered, this was cut:\n{passages}" }}
    """
}

// Sends the letters until the server stops. account_mail logs what's wrong with the settings.
pub fn send_all() {
  (mailer, site_url) = (mail_settings.mailer(), mail_settings.site_url()) catch _ { return }
  Letters {}.run(database, :one_peer, job => deliver(mailer, site_url, job), record)
}

// The queue wouldn't tell us that it had given a letter up, so this does that itself.
fn deliver(mailer: Mailer, site_url: Href, job: jobs.Job<Letter>) -> Delivery {
  verdict = send(mailer, site_url, job)
  is_final = verdict is :give_up(_, _) or job.is_last_try
  jobs.require_sent(verdict) catch e {
    if not is_final { fail e }
    Log.line("gave up a letter about notice {job.value.notice_id}: {e}")
    return :given_up
  }

  :taken
}

// This isn't called for a letter that has been canceled, even if the relay took it.
pub fn record(edit db: State, edit _tx: Tx, letter: Letter, delivery: Delivery) {
  db.deliveries.put(letter.notice_id, delivery)
}

fn send(mailer: Mailer, site_url: Href, job: jobs.Job<Letter>) -> error.Verdict<Text> {
  letter = job.value
  address = smtp.Address.parse_international(letter.to)
    else return :give_up(error.other("bad address"), none)
  link: Href = "{site_url}/notices/{letter.notice_id}"
  message = smtp.Mail {
    sender: smtp.Mailbox { name: "Family Notices", address: mailer.sender },
    to: [smtp.Mailbox { name: "", address }],
    subject: letter.subject,
    text: "{letter.text}\n\n{link}\n",
  }

  mail.try_send_smtp(mailer.relay, job.idempotency_key, message)
}
