// What staff and admins do to other people's accounts. Each can change those of a lower rank, and
// admins can also demote or disable each other. Nobody can change their own, so an admin is always
// left.
//
// Nothing here sets a password or an address, since whoever can do that can sign in as anyone, and
// read what's private to them. People choose their own passwords, by a link that's mailed to them.
import fields
import server/backend { After, Staff, Tx, User }
import server/members
import server/password_reset
import ./access
import ./account
import ./account { UserName }
import ./account_mail
import ./news
import ./roles
import ./roles { Role }
import ./state { database, State, walk_in }
import ./terms

// If the role went to whoever joined first, a stranger could take over a new server. If no admin
// can sign in, a new ADMIN_EMAIL adds another, who can then disable the old ones.
pub fn add_first_admin() {
  members.add_admin_from_env_with(
    "ADMIN_EMAIL",
    "ADMIN_PASSWORD",
    database,
    Role.admin.rank(),
    (draft, admin) => { draft.state.names.insert(admin.id, "Admin") },
  )
}

pub data Person {
  key id: Text,
  name: Text,
  email: Text,
  role: Role,
  is_invited: Bool,
  is_disabled: Bool,
  may_change: Bool,
}

pub Person is fields.Fields

export query list(staff: Staff) -> List<Person> {
  database.members().list().items.map(member => Person {
    id: member.id,
    name: account.name_of(database.state(), member.id),
    email: member.name,
    role: roles.with_rank(member.role),
    is_invited: member.invited,
    is_disabled: member.disabled,
    may_change: member.role < staff.role
      or (member.role == staff.role and roles.is_admin(staff.role) and member.id != staff.id),
  })
}

// Adds a member, and mails them a link. Until they've used it, inviting them again sends a new one.
// Checking the mail settings needs a port, which a transaction can't use. So this returns `After`,
// and Invitation's `save` is the transaction.
export mutation invite(_: Staff, name: UserName, email: Text, role: Role) -> After<Invitation, ()> {
  account_mail.check_can_send()
  After(Invitation { name, email, role })
}

data Invitation { name: UserName, email: Text, role: Role }

Invitation is backend.Change {
  fn save(self, staff: Staff, edit db: State, edit tx: Tx) {
    if @role is not :customer { roles.check_admin(staff.role) }
    member = password_reset.invite(edit tx, @email, members.as_staff(staff), database)
    members.set_role(edit tx, member.id, @role.rank(), members.as_staff(staff), database)
    db.names.put(member.id, @name)
  }
}

// Removes someone who hasn't accepted, which ends their link and frees their address.
export mutation withdraw(staff: Staff, edit db: State, edit tx: Tx, id: Text) {
  end_invitation(staff, edit db, edit tx, id)
}

fn end_invitation(staff: Staff, edit db: State, edit tx: Tx, id: Str) {
  members.withdraw_invitation(edit tx, id, members.as_staff(staff), database)
  db.names.remove(id)
}

// An admin who leaves may have invited an address of their own, or given someone's invitation a
// role. So this doesn't go by who sent each.
fn end_staff_invitations(staff: Staff, edit db: State, edit tx: Tx) {
  for member in tx.members.list().items {
    if member.invited and roles.is_mechanic(member.role) {
      end_invitation(staff, edit db, edit tx, member.id)
    }
  }
}

// Someone who is only invited to be one has never been able to invite anyone.
fn is_admin(tx: Tx, id: Str) -> Bool {
  tx.members.get(id) is some(member) and roles.is_admin(member.role) and not member.invited
}

export mutation set_role(staff: Staff, edit db: State, edit tx: Tx, id: Text, role: Role) {
  roles.check_admin(staff.role)
  demotes_admin = is_admin(tx, id) and role is not :admin
  members.set_role(edit tx, id, role.rank(), members.as_staff(staff), database)
  if demotes_admin { end_staff_invitations(staff, edit db, edit tx) }
}

// For someone who has left. They're signed out and can't sign in, and their rows stay. It counts as
// saying that they need no loaner, since they'd never hear of an offer.
export mutation set_disabled(
  staff: Staff,
  edit db: State,
  edit tx: Tx,
  id: Text,
  is_disabled: Bool,
) {
  claim if succeeds and is_disabled and id != walk_in {
    every job_id: Text {
      db.jobs.row(job_id)?.owner != id or terms.need(db, job_id) is none
    }
  }

  if is_disabled {
    members.disable(edit tx, id, members.as_staff(staff), database)
    if is_admin(tx, id) { end_staff_invitations(staff, edit db, edit tx) }
    if db.jobs.find(it => it.open_for, id) is some((job_id, _)) {
      db.put_job(job_id, access.job(db, User.of_staff(staff), job_id).without_loaner())
    }
  } else {
    was_disabled = tx.members.get(id)?.disabled == true
    members.enable(edit tx, id, members.as_staff(staff), database)
    if was_disabled { news.release_kept_mail(edit tx, id) }
  }
}
