// The library that mails an invitation doesn't say whether its link still works, so the app keeps
// track of that.
import server/backend { Tx }
import server/members { Member, Permission }
import server/password_reset
import ./state { database, State }

pub const lifetime = 168h

// Adds a member, or sends a new link to one who hasn't accepted.
pub fn send(edit db: State, edit tx: Tx, email: Str, permission: Permission) -> Member {
  member = password_reset.invite(edit tx, email, permission, database)
  db.invited_at.put(member.id, tx.now)
  member
}

// Earlier releases saved no time, so their links are taken to have run out.
pub fn has_live_link(db: State, person_id: Str, now: Moment) -> Bool {
  db.invited_at.get(person_id) is some(sent) and now - sent < lifetime
}
