// The rules that every change has to follow. Each is tested before a change is saved, and each
// `proved require` has `stet prove` show that no mutation can break it.
part of state

pub State is saved_state.Stored {
  keeps_members = true
  keeps_jobs = true
  staff_role = Role.coordinator.rank()  // The lowest rank for an export that takes `Staff`.

  fn rules(before: State, after: State, edit tx: Tx) {
    // A new table won't compile until it's listed here, as a reminder to give it a rule.
    State { names, counts, zones } = after

    own_name = names.all_changes(before.names, (person_id, _, _) => person_id == tx.user_id)
    tx.guard_rule(
      "only a coordinator can set someone else's name",
      own_name or tx.role >= Role.coordinator.rank(),
    )

    kept_counts = tx.keeps_rule(
      "only a coordinator changes a count",
      counts.all_changes(before.counts, (_, _, _) => tx.role >= Role.coordinator.rank()),
    )
    proved require kept_counts

    kept_stages = tx.keeps_rule(
      "a count goes through its stages in order",
      counts.all_changes(before.counts, (_, from, to) => is_allowed_step(from?.stage, to?.stage)),
    )
    proved require kept_stages

    kept_zones = tx.keeps_rule(
      "only a coordinator changes zones, until the close",
      zones.all_changes(before.zones, (key, _, _) => before.may_set_up(tx, key.0)),
    )
    proved require kept_zones
  }
}

// A count's stage is none before it's added, and after it's deleted.
fn is_allowed_step(from: Stage?, to: Stage?) -> Bool {
  match (from, to) {
    (none, some(:planning)) | (some(:planning), none) => true
    (some(:planning), some(:night)) => true
    (some(:night), some(:follow_up)) => true
    (some(:follow_up), some(:closed)) => true
    (some(:closed), _) => false
    else => from == to
  }
}

// The rules have their own helpers, so that a slip in access.stet can't loosen them too.

fn State.stage_of(self, count_id: Str) -> Stage? { @counts.get(count_id)?.stage }

fn State.may_set_up(self, tx: Tx, count_id: Str) -> Bool {
  tx.role >= Role.coordinator.rank()
    and @stage_of(count_id) is some(:planning | :night | :follow_up)
}
