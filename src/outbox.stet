// The queues of mail about applications and farms.
import error
import json { Json }
import smtp
import server/backend { Tx }
import server/jobs
import server/mail
import ../share/weeks { Zone }
import ./letters
import ./mail_settings { Mailer }
import ./rows { time_to_answer }
import ./state { database }

// A letter that someone is due about application `number`, which is written just before it's sent.
// This holds only ids, since one approval can queue one for every farm and every open application.
pub data DueLetter { user_id: Text, number: Int, topic: Topic }
pub type Topic = asked(schedule: Int, farm_id: Int) | approved(farm_id: Int) | dropped

pub DueLetter is Json { is_saved = true }
pub Topic is Json

data DueLetters {}

DueLetters is jobs.Queue {
  name = "notices"  // Waiting mail is saved under this name, so it can't change.
  Value = DueLetter
}

// That a farm was taken from someone. It has their address, since deleting an invitation removes
// the account, and it has all else that they're told, since they may no longer see the canal.
pub data Loss { email: Text, farm_name: Text, officer: Text, zone: Zone, at: Moment }

pub Loss is Json { is_saved = true }

data Losses {}

Losses is jobs.Queue {
  name = "losses"
  Value = Loss
}

// `number` is the application's. The subject begins with it, and the text ends with a link to it.
pub data Letter { user_id: Text, number: Int, subject: Text, text: Text }

pub Letter is Json { is_saved = true }  // only for the old letters in upgrades.stet

pub fn add(edit tx: Tx, due: DueLetter) { DueLetters {}.add(edit tx, due.user_id, due) }

pub fn add_loss(edit tx: Tx, user_id: Str, loss: Loss) { Losses {}.add(edit tx, user_id, loss) }

pub fn has_loss_for(tx: Tx, user_id: Str) -> Bool { Losses {}.count_for(tx, user_id) > 0 }

// These two run until the server stops. account_mail.stet logs what's wrong with the settings.
pub fn send_letters() {
  (mailer, site_url) = (mail_settings.mailer(), mail_settings.site_url()) catch _ { return }
  DueLetters {}.run_calls(
    database,
    :one_peer,
    job => write_and_send(mailer, site_url, job),
    options: retries,
  )
}

pub fn send_losses() {
  mailer = mail_settings.mailer() catch _ { return }
  Losses {}.run_calls(database, :one_peer, job => send_loss(mailer, job), options: retries)
}

// Silence lets a change through, so a letter is tried for well over the time to answer. The queue's
// own time limit won't do, since that gives up at once on a full mailbox.
const time_to_keep_trying = 2 * time_to_answer
const retries = jobs.Options { waits: [1s, 5s, 20s, 1m, 5m, 30m], give_up: :not_ever }

fn keep_trying(since: Moment, attempt: fn() fails error.Error) {
  attempt() catch e {
    if Clock.now() - since > time_to_keep_trying { fail jobs.give_up(e) }
    fail e
  }
}

fn write_and_send(mailer: Mailer, site_url: Href, job: jobs.Job<DueLetter>) {
  role = database.members().get(job.value.user_id)?.role else return
  letter = letters.write(database.state(), job.value, role, Clock.now()) else return
  keep_trying(job.added_at, () => send(mailer, site_url, letter, job.idempotency_key))
}

// This goes even if their account is disabled or gone, or they've been given the farm back.
fn send_loss(mailer: Mailer, job: jobs.Job<Loss>) {
  (subject, text) = ("Canal turns: a farm was taken from your account", letters.for_loss(job.value))
  keep_trying(job.added_at, () => post(mailer, job.value.email, subject, text, job.idempotency_key))
}

pub fn send(mailer: Mailer, site_url: Href, letter: Letter, key: Str) {
  member = database.members().get(letter.user_id) else return
  if member.disabled { return }

  link: Href = "{site_url}/applications/{letter.number}"
  subject = "Canal turns, application {letter.number}: {letter.subject}"
  post(mailer, member.name, subject, "{letter.text}\n\n{link}", key)
}

fn post(mailer: Mailer, email: Str, subject: Text, text: Str, key: Str) {
  address =
    smtp.Address.parse_international(email) else fail jobs.give_up(error.other("bad address"))
  message = smtp.Mail {
    sender: smtp.Mailbox { name: "", address: mailer.sender },
    to: [smtp.Mailbox { name: "", address }],
    subject,
    text: "{text}\n",
  }

  jobs.require_sent(mail.try_send_smtp(mailer.relay, key, message))
}
