// The rules that every change has to follow. Each is tested before a change is saved, and each
// `proved require` has `stet prove` show that no mutation can break it.
part of state

fn name_rules(before: State, after: State, edit tx: Tx) {
  only_own = after.names.all_changes(before.names, (person_id, _, _) => person_id == tx.user_id)
  tx.guard_rule(
    "only a coordinator can set someone else's name",
    only_own or tx.role >= Role.coordinator.rank(),
  )
}

fn count_rules(before: State, after: State, edit tx: Tx) {
  by_coordinator =
    after.counts.all_changes(before.counts, (_, _, _) => tx.role >= Role.coordinator.rank())
  kept_by_coordinator = tx.keeps_rule("only a coordinator changes a count", by_coordinator)
  proved require kept_by_coordinator
}
