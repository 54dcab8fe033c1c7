// Who may see and do what. Queries and mutations get their rows from these functions, and don't
// test the user themselves.
part of state

fn is_coordinator(user: User) -> Bool { user.role >= Role.coordinator.rank() }

pub fn check_coordinator(user: User) {
  if not is_coordinator(user) { fail calls.forbidden("Only a coordinator can do that.") }
}

// Returns none if there's no such count, or if the user has no part in it.
pub fn State.find_count(self, user: User, count_id: Str) -> Count? {
  if is_coordinator(user) { @counts.get(count_id) } else { none }
}
