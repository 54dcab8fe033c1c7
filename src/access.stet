// Who may see and do what. Queries and mutations get their rows from these functions, and don't
// test the user themselves.
part of state

fn is_coordinator(user: User) -> Bool { user.role >= Role.coordinator.rank() }

pub fn check_coordinator(user: User) {
  if not is_coordinator(user) { fail calls.forbidden("Only a coordinator can do that.") }
}

// Returns none if there's no such count, or if the user has no part in it.
pub fn State.find_count(self, user: User, count_id: Str) -> Count? {
  if is_coordinator(user) { @counts.get(count_id) } else { none }
}

// A stranger gets the same answer whether or not the count exists.
pub fn State.count(self, user: User, count_id: Str) -> Count {
  @find_count(user, count_id)
    else fail calls.not_found("That count doesn't exist, or you don't have a job in it.")
}

pub fn State.runs(self, user: User, _count_id: Str) -> Bool { is_coordinator(user) }

pub fn State.count_to_run(self, user: User, count_id: Str) -> Count {
  check_coordinator(user)
  @count(user, count_id)
}

pub fn State.count_to_change(self, user: User, count_id: Str, action: Action) -> Count {
  count = @count_to_run(user, count_id)
  check_stage(count, action)
  count
}

fn check_stage(count: Count, action: Action) {
  if count.stage.refusal(action) is some(reason) { fail calls.forbidden(reason) }
}
