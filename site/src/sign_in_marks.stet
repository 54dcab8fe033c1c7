// Points out the counters and decoys who can't sign in. Only draw these for someone who runs the
// count, since the query refuses anyone else.
import locale
import ../../src/volunteers

pub const cant_sign_in = "Can't sign in"

// All the names on a screen share one call of the query.
pub view MarkedName(count_id: Str, person_id: Str, name: Str) {
  live locked_out = Server.volunteers.locked_out(count_id)

  {name}
  if @locked_out?.any(person => person.id == person_id) == true {
    " " <span class="badge danger after-name">{cant_sign_in}</span>
  }
}

pub view SignInWarning(count_id: Str) {
  live locked_out = Server.volunteers.locked_out(count_id)

  if @locked_out is some(people) and not people.is_empty() {
    <p class="alert warning">"{cant_sign_in}: {locale.list(people.map(person => person.name))}."</p>
  }
}
