// All that exists only for the data of earlier releases. On a canal that this release began, it
// finds nothing to do.
import server/backend { Tx }
import server/jobs
import server/rules
import ./mail_settings
import ./outbox { Letter }
import ./state { database, State }

// ## Tables that earlier releases didn't have

// The rules refuse every change until the disabled and invited accounts are listed, so this comes
// first at each start.
pub fn fill_in_shut_out_accounts() {
  database.change(rules.no_caller(), (db, tx) => add_shut_out(edit db, tx))
}

pub fn add_shut_out(edit db: State, tx: Tx) {
  spec (disabled, invited) = (db.disabled, db.invited)
  for member in tx.members.list().items {
    invariant every id: Text { disabled.row(id) is none or db.disabled.row(id) is not none }
    invariant every id: Text { invited.row(id) is none or db.invited.row(id) is not none }

    if member.disabled and not db.disabled.has(member.id) { db.disabled.put(member.id, ()) }
    if member.invited and not db.invited.has(member.id) { db.invited.put(member.id, ()) }
  }
}

// Earlier releases forgot a service once it was set aside, but for its line of history.
pub fn fill_in_served_farms() {
  database.change(rules.no_caller(), (db, _) => add_served(edit db))
}

pub fn add_served(edit db: State) {
  for farm_id in served_in_history(db) {
    if db.ever_served.has(farm_id) { continue }
    db.ever_served.put(farm_id, ())

    // Only a farm with no account is served, so a link came later, and restarted its time.
    if db.links.has(farm_id) and not db.served_farm_linked_at.has(farm_id) {
      db.served_farm_linked_at.put(farm_id, db.restarted_at.get(farm_id) else continue)
    }
  }
}

// A line of history has only a name, which may have been another farm's in an earlier hearing.
fn served_in_history(db: State) -> Set<Int> {
  var served = Set<Int>()
  for row in db.applications.all() {
    var schedule = row.value().hearing.schedule, names = Set<(Int, Text)>()
    for line in db.history.all().under(row.key()).reversed() {
      match line.value().event {
        :heard_again(_) => schedule -= 1
        :served(name, _) => names.add((schedule, name))
        else => {}
      }
    }

    for heard in Set.of(names.map(it => it.0)) {
      for farm in db.farms_of(heard) {
        if names.has((heard, farm.name)) { served.add(farm.id) }
      }
    }
  }

  served
}

// ## Mail that an earlier release left unsent

// It queued each letter whole. Nothing is added to this now.
data OldLetters {}

OldLetters is jobs.Queue {
  name = "letters"
  Value = Letter
}

// This runs until the server stops. account_mail.stet logs what's wrong with the settings.
pub fn send_old_letters() {
  (mailer, site_url) = (mail_settings.mailer(), mail_settings.site_url()) catch _ { return }
  OldLetters {}.run_calls(
    database,
    :one_peer,
    job => outbox.send(mailer, site_url, job.value, job.idempotency_key),
  )
}
