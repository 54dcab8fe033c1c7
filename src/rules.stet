// The rules that every change has to follow. Each is tested before a change is saved, and each
// `proved require` has `stet prove` show that no mutation can break it.
part of state

fn name_rules(before: State, after: State, edit tx: Tx) {
  only_own = after.names.all_changes(before.names, (person_id, _, _) => person_id == tx.user_id)
  tx.guard_rule(
    "only a coordinator can set someone else's name",
    only_own or tx.role >= Role.coordinator.rank(),
  )
}

fn count_rules(before: State, after: State, edit tx: Tx) {
  by_coordinator =
    after.counts.all_changes(before.counts, (_, _, _) => tx.role >= Role.coordinator.rank())
  kept_by_coordinator = tx.keeps_rule("only a coordinator changes a count", by_coordinator)
  proved require kept_by_coordinator

  in_order = after.counts.all_changes(before.counts, (_, old_count, new_count) => {
    is_allowed_step(old_count?.stage, new_count?.stage)
  })

  kept_in_order = tx.keeps_rule("a count goes through its stages in order", in_order)
  proved require kept_in_order
}

// A count's stage is none before it's added, and after it's deleted.
fn is_allowed_step(from: Stage?, to: Stage?) -> Bool {
  match (from, to) {
    (none, some(:planning)) | (some(:planning), none) => true
    (some(:planning), some(:night)) => true
    (some(:night), some(:follow_up)) => true
    (some(:follow_up), some(:closed)) => true
    (some(:closed), _) => false
    else => from == to
  }
}

fn set_up_rules(before: State, after: State, edit tx: Tx) {
  zones = after.zones.all_changes(before.zones, (key, _, _) => before.may_set_up(tx, key.0))
  kept_zones = tx.keeps_rule("only a coordinator changes zones, until the close", zones)
  proved require kept_zones
}

// The rules have their own helpers, so that a slip in access.stet can't loosen them too.

fn State.stage_of(self, count_id: Str) -> Stage? { @counts.get(count_id)?.stage }

fn State.may_set_up(self, tx: Tx, count_id: Str) -> Bool {
  tx.role >= Role.coordinator.rank()
    and @stage_of(count_id) is some(:planning | :night | :follow_up)
}
