// What staff and admins do to other people's accounts. Each can change those of a lower rank, and
// admins can also demote or disable each other. Nobody can change their own, so an admin is always
// left.
//
// Nothing here sets a password or an address, since whoever can do that can sign in as anyone, and
// read what's private to them. People choose their own passwords, by a link that's mailed to them.
import server/backend { After, Staff, Tx }
import server/members
import ./account
import ./account_mail
import ./admission
import ./roles { Role }
import ./rows { Name }
import ./state { database, State }

// If the role went to whoever joined first, a stranger could take over a new server. If no admin
// can sign in, a new ADMIN_EMAIL adds another, who can then disable the old ones.
pub fn add_first_admin() {
  members.add_admin_from_env_with(
    "ADMIN_EMAIL",
    "ADMIN_PASSWORD",
    database,
    Role.admin.rank(),
    (draft, admin) => { draft.state.names.insert(admin.id, "Admin") },
  )
}

pub data Person {
  key id: Text,
  name: Text,
  email: Text,
  role: Role,
  is_invited: Bool,
  is_disabled: Bool,
  may_change: Bool,
}

export query list(staff: Staff) -> List<Person> {
  database.members().list().items.map(member => Person {
    id: member.id,
    name: account.name_of(database.state(), member.id),
    email: member.name,
    role: roles.with_rank(member.role),
    is_invited: member.invited,
    is_disabled: member.disabled,
    may_change: member.role < staff.role
      or (member.role == staff.role and staff.role >= Role.admin.rank() and member.id != staff.id),
  })
}

// Adds a member, and mails them a link. Until they've used it, inviting them again sends a new one.
// Checking the mail settings needs a port, which a transaction can't use. So this returns `After`,
// and Invitation's `save` is the transaction.
export mutation invite(_: Staff, name: Name, email: Text, role: Role) -> After<Invitation, ()> {
  account_mail.check_can_send()
  After(Invitation { name, email, role })
}

data Invitation { name: Name, email: Text, role: Role }

Invitation is backend.Change {
  fn save(self, staff: Staff, edit db: State, edit tx: Tx) {
    if @role is not :volunteer { roles.check_at_least(staff.role, :admin) }
    member = admission.invite(edit db, edit tx, @email, members.as_staff(staff))
    give_role(staff, edit db, edit tx, member.id, @role)
    db.set_name(member.id, @name)
  }
}

// Removes someone who hasn't accepted, which ends their link and frees their address. Their name
// stays, since they may have a job in a count. To refuse for that would give a decoy away.
export mutation withdraw(staff: Staff, edit db: State, edit tx: Tx, id: Text) {
  admission.withdraw(edit db, edit tx, id, members.as_staff(staff))
}

export mutation set_role(staff: Staff, edit db: State, edit tx: Tx, id: Text, role: Role) {
  roles.check_at_least(staff.role, :admin)
  give_role(staff, edit db, edit tx, id, role)
}

// Every role is given here, so that a new one never hides what the old one could see.
pub fn give_role(staff: Staff, edit db: State, edit tx: Tx, id: Str, role: Role) {
  claim if succeeds and (old tx).members.get(id) is some(was) {
    every count_id: Text {
      if db.is_open(count_id) and (old db).could_know_a_spot(count_id, id, was.role) {
        db.could_know_a_spot(count_id, id, role.rank())
      }
    }
  }

  was_coordinator = tx.members.get(id) is some(person) and person.role >= Role.coordinator.rank()
  members.set_role(edit tx, id, role.rank(), members.as_staff(staff), database)
  if was_coordinator and role.rank() < Role.coordinator.rank() { db.record_demotion(id) }
}

// For someone who has left. They're signed out and can't sign in, and their rows stay.
export mutation set_disabled(
  staff: Staff,
  edit db: State,
  edit tx: Tx,
  id: Text,
  is_disabled: Bool,
) {
  if is_disabled {
    admission.disable(edit db, edit tx, id, members.as_staff(staff))
  } else {
    admission.enable(edit tx, id, members.as_staff(staff))
  }
}
