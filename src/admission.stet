// Who can get in. Anyone can also create their own account, in account.stet. The library that mails
// an invitation doesn't say whether its link still works, so this keeps track in `invited_at`, and
// everything that starts or ends a link goes through here.
import server/backend { Tx }
import server/members { Member, Members, Permission }
import server/password_reset
import ./state { database, State }

pub const invitation_lifetime = 168h

// Adds a member, or sends a new link to one who hasn't accepted.
pub fn invite(edit db: State, edit tx: Tx, email: Str, permission: Permission) -> Member {
  member = password_reset.invite(edit tx, email, permission, database)
  db.invited_at.put(member.id, tx.now)
  member
}

pub fn withdraw(edit db: State, edit tx: Tx, person_id: Str, permission: Permission) {
  members.withdraw_invitation(edit tx, person_id, permission, database)
  db.invited_at.remove(person_id)
}

// Disabling ends their link, and enabling doesn't bring it back.
pub fn disable(edit db: State, edit tx: Tx, person_id: Str, permission: Permission) {
  members.disable(edit tx, person_id, permission, database)
  db.invited_at.remove(person_id)
}

pub fn enable(edit tx: Tx, person_id: Str, permission: Permission) {
  members.enable(edit tx, person_id, permission, database)
}

// Someone who hasn't accepted can, for as long as their link works.
pub fn can_sign_in(db: State, accounts: Members, person_id: Str, now: Moment) -> Bool {
  accounts.get(person_id) is some(member)
    and not member.disabled
    and (not member.invited or has_live_link(db, person_id, now))
}

// Earlier releases saved no time, so their links are taken to have run out.
fn has_live_link(db: State, person_id: Str, now: Moment) -> Bool {
  db.invited_at.get(person_id) is some(sent) and now - sent < invitation_lifetime
}
