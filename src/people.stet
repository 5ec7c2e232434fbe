// What staff and admins do to other people's accounts. Each can change those of a lower rank, and
// admins can also demote or disable each other. Nobody can change their own, so an admin is always
// left.
//
// Nothing here sets a password or an address, since whoever can do that can sign in as anyone, and
// read what's private to them. People choose their own passwords, by a link that's mailed to them.
import server/backend { After, Staff, Tx }
import server/members
import server/password_reset
import ./access
import ./account
import ./account { UserName }
import ./account_mail
import ./deadlines
import ./handovers
import ./links
import ./mailing
import ./roles
import ./roles { Role }
import ./state { database, State }

// If the role went to whoever joined first, a stranger could take over a new server. If no admin
// can sign in, a new ADMIN_EMAIL adds another, who can then disable the old ones.
pub fn add_first_admin() {
  members.add_admin_from_env_with(
    "ADMIN_EMAIL",
    "ADMIN_PASSWORD",
    database,
    Role.admin.rank(),
    (draft, admin) => { draft.state.names.insert(admin.id, "Canal officer") },
  )
}

pub data Person {
  key id: Text,
  name: Text,
  email: Text,
  role: Role,
  is_invited: Bool,
  is_disabled: Bool,
  may_change: Bool,
}

export query list(staff: Staff) -> List<Person> {
  db = database.state()
  access.accounts(db, staff, database.members()).map(member => Person {
    id: member.id,
    name: account.name_of(db, member.id),
    email: member.name,
    role: roles.with_rank(member.role),
    is_invited: member.invited,
    is_disabled: member.disabled,
    may_change: member.role < staff.role
      or (member.role == staff.role and staff.role >= Role.admin.rank() and member.id != staff.id),
  })
}

// Adds a member, and mails them a link. Until they've used it, inviting them again sends a new one.
// Checking the mail settings needs a port, which a transaction can't use. So this returns `After`,
// and Invitation's `save` is the transaction.
export mutation invite(_: Staff, name: UserName, email: Text, role: Role) -> After<Invitation, ()> {
  account_mail.check_can_send()
  After(Invitation { name, email, role })
}

data Invitation { name: UserName, email: Text, role: Role }

Invitation is backend.Change {
  fn save(self, staff: Staff, edit db: State, edit tx: Tx) {
    permission = access.over_accounts(db, tx, staff)
    if @role is not :farmer { roles.check_at_least(staff.role, :admin) }
    member = password_reset.invite(edit tx, @email, permission, database)
    members.set_role(edit tx, member.id, @role.rank(), permission, database)
    db.names.put(member.id, @name)
    db.invited.put(member.id, ())
  }
}

// For someone who has just chosen a password, which is how an invitation is accepted.
pub fn note_password(edit db: State, edit tx: Tx, id: Str) {
  if not db.invited.has(id) { return }
  db.invited.remove(id)
  let_in(edit db, edit tx, id)
}

// Removes someone who hasn't accepted, which ends their link and frees their address.
export mutation withdraw(staff: Staff, edit db: State, edit tx: Tx, id: Text) {
  permission = access.over_accounts(db, tx, staff)
  handovers.take_all(edit db, edit tx, links.linkable(db, tx.now), id)
  members.withdraw_invitation(edit tx, id, permission, database)
  db.names.remove(id)
}

export mutation set_role(staff: Staff, edit db: State, edit tx: Tx, id: Text, role: Role) {
  permission = access.over_accounts(db, tx, staff)
  roles.check_at_least(staff.role, :admin)
  members.set_role(edit tx, id, role.rank(), permission, database)
}

// For someone who has left. They're signed out and can't sign in, and their rows stay.
export mutation set_disabled(
  staff: Staff,
  edit db: State,
  edit tx: Tx,
  id: Text,
  is_disabled: Bool,
) {
  permission = access.over_accounts(db, tx, staff)
  if is_disabled {
    members.disable(edit tx, id, permission, database)
    db.disabled.put(id, ())
  } else {
    members.enable(edit tx, id, permission, database)
    if not db.disabled.has(id) { return }
    db.disabled.remove(id)
    let_in(edit db, edit tx, id)
  }
}

// They couldn't answer until now, so their time starts again, and they're asked.
fn let_in(edit db: State, edit tx: Tx, id: Str) {
  farm_ids = db.farm_ids_of(id)
  for done, farm_id in farm_ids {
    invariant every i in 0..done {
      db.restarted_at.row(farm_ids[i]) is some(at) and at >= tx.now
    }

    deadlines.restart_time(edit db, farm_id, tx.now)
  }

  mailing.catch_up(db, edit tx, farm_ids)
}
