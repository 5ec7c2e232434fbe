// The queue of mail about applications. A letter that can't be sent is tried again for three days.
import error
import json { Json }
import smtp
import server/backend { Tx }
import server/jobs
import server/mail
import ./mail_settings { Mailer }
import ./state { database }

// `number` is the application's. The subject begins with it, and the text ends with a link to it.
pub data Letter { user_id: Text, number: Int, subject: Text, text: Text }

pub Letter is Json { is_saved = true }

data Letters {}

Letters is jobs.Queue {
  name = "letters"
  Value = Letter
}

pub fn add(edit tx: Tx, letter: Letter) { Letters {}.add(edit tx, letter.user_id, letter) }

// Runs until the server stops. account_mail.stet logs what's wrong with the settings.
pub fn send_all() {
  (mailer, site_url) = (mail_settings.mailer(), mail_settings.site_url()) catch _ { return }
  Letters {}.run_calls(database, :one_peer, job => send(mailer, site_url, job))
}

fn send(mailer: Mailer, site_url: Href, job: jobs.Job<Letter>) {
  letter = job.value
  member = database.members().get(letter.user_id) else return
  if member.disabled { return }

  address =
    smtp.Address.parse_international(member.name) else fail jobs.give_up(error.other("bad address"))
  link: Href = "{site_url}/applications/{letter.number}"
  message = smtp.Mail {
    sender: smtp.Mailbox { name: "", address: mailer.sender },
    to: [smtp.Mailbox { name: "", address }],
    subject: "Canal turns, application {letter.number}: {letter.subject}",
    text: "{letter.text}\n\n{link}\n",
  }

  jobs.require_sent(mail.try_send_smtp(mailer.relay, job.idempotency_key, message))
}
