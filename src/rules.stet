// The rules that every change has to follow. Each is tested before a change is saved, and each
// `proved require` has `stet prove` show that no mutation can break it.
part of state

pub State is saved_state.Stored {
  keeps_members = true
  keeps_jobs = true
  staff_role = Role.coordinator.rank()  // The lowest rank for an export that takes `Staff`.

  fn rules(before: State, after: State, edit tx: Tx) {
    // A new table won't compile until it's listed here, as a reminder to give it a rule.
    State {
      names,
      counts,
      zones,
      counters,
      totals,
      invited_at,
      former_counters,
      placements,
      check_ins,
      replies,
      former_insiders,
    } = after

    by_coordinator = tx.role >= Role.coordinator.rank()

    own_name = names.all_changes(before.names, (person_id, _, _) => person_id == tx.user_id)
    tx.guard_rule("only a coordinator can set someone else's name", own_name or by_coordinator)

    kept_names = tx.keeps_rule(
      "a name is never removed, and doesn't change once a closed count shows it",
      names.all_changes(before.names, (person_id, was, name) => {
        was is none or (name is not none and before.may_rename(person_id))
      }),
    )
    proved require kept_names

    tx.guard_rule(
      "only a coordinator ends an invitation, or records one as it's sent",
      invited_at.all_changes(before.invited_at, (_, _, sent) => {
        by_coordinator and (sent is none or sent == tx.now)
      }),
    )

    kept_counts = tx.keeps_rule(
      "only a coordinator changes a count",
      counts.all_changes(before.counts, (count_id, was, _) => {
        if was is none { by_coordinator } else { before.is_run_by(tx, count_id) }
      }),
    )
    proved require kept_counts

    kept_stages = tx.keeps_rule(
      "a count goes through its stages in order",
      counts.all_changes(before.counts, (_, from, to) => is_allowed_step(from?.stage, to?.stage)),
    )
    proved require kept_stages

    kept_closing = tx.keeps_rule(
      "a count closes only when every zone has a total",
      counts.all_changes(before.counts, (count_id, _, count) => {
        count?.stage != :closed or zones.all().under(count_id).keys().all(key => totals.has(key))
      }),
    )
    proved require kept_closing

    kept_zones = tx.keeps_rule(
      "only a coordinator changes zones, until the close",
      zones.all_changes(before.zones, (key, _, _) => before.may_set_up(tx, key.0)),
    )
    proved require kept_zones

    tx.guard_rule(
      "a zone that's added or renamed has no other's name",
      zones.all_changes(before.zones, (key, was, zone) => {
        name = zone?.name else return true
        was?.name == name or zones.count_by(it => it.name, (key.0, zone_name_key(name))) == 1
      }),
    )

    kept_teams = tx.keeps_rule(
      "only a coordinator changes teams, until the close",
      counters.all_changes(before.counters, (key, _, _) => before.may_set_up(tx, key.0)),
    )
    proved require kept_teams

    kept_joiners = tx.keeps_rule(
      "nobody who could know where a decoy is joins a team",
      counters.all_changes(before.counters, (key, was, _) => {
        was is not none or before.may_join_team(tx, key)
      }),
    )
    proved require kept_joiners

    kept_leavers = tx.keeps_rule(
      "whoever leaves a team after planning is remembered",
      counters.all_changes(before.counters, (key, _, counter) => {
        counter is not none or before.stage_of(key.0) == :planning or former_counters.has(key)
      }),
    )
    proved require kept_leavers

    kept_former_counters = tx.keeps_rule(
      "a former counter was on a team after planning, and is never forgotten",
      former_counters.all_changes(before.former_counters, (key, _, row) => {
        row is not none
          and before.counters.has(key)
          and before.stage_of(key.0) is some(:night | :follow_up)
      }),
    )
    proved require kept_former_counters

    kept_totals = tx.keeps_rule(
      "only its team or a coordinator sends a zone's total, from the night until the close",
      totals.all_changes(before.totals, (key, _, _) => before.may_send_total(tx, key.0, key.1)),
    )
    proved require kept_totals

    kept_placements = tx.keeps_rule(
      "only a coordinator places decoys, until the follow-up",
      placements.all_changes(before.placements, (key, _, _) => before.may_place(tx, key.0)),
    )
    proved require kept_placements

    kept_moves = tx.keeps_rule(
      "a move doesn't change where a decoy last said that they were",
      placements.all_changes(before.placements, (key, was, placement) => {
        was is none or placement is none or after.last_said(key) == before.last_said(key)
      }),
    )
    proved require kept_moves

    kept_removed_decoys = tx.keeps_rule(
      "a decoy who is removed is remembered",
      placements.all_changes(before.placements, (key, _, placement) => {
        placement is not none or former_insiders.has(key) or not counts.has(key.0)
      }),
    )
    proved require kept_removed_decoys

    kept_former_insiders = tx.keeps_rule(
      "a coordinator adds a former insider, before the close, and they only go with their count",
      former_insiders.all_changes(before.former_insiders, (key, _, row) => {
        if row is none { return not counts.has(key.0) }
        by_coordinator and before.stage_of(key.0) != :closed
      }),
    )
    proved require kept_former_insiders

    // A check-in goes when its decoy is removed, and a move may spell out the spot that it was for.
    kept_check_ins = tx.keeps_rule(
      "only a decoy says where they are, from the night until the close",
      check_ins.all_changes(before.check_ins, (key, _, check_in) => {
        if check_in is none {
          return not placements.has(key) and before.may_place(tx, key.0)
        }

        if before.may_place(tx, key.0) and check_in == before.last_said(key) { return true }
        before.is_own_decoy(tx, key) and before.stage_of(key.0) is some(:night | :follow_up)
      }),
    )
    proved require kept_check_ins

    kept_replies = tx.keeps_rule(
      "only a decoy gives their answer, during the follow-up",
      replies.all_changes(before.replies, (key, _, _) => {
        before.is_own_decoy(tx, key) and before.stage_of(key.0) == :follow_up
      }),
    )
    proved require kept_replies
  }

  // These are about how the rows agree, so a new release also tests the rows that it starts with.
  fn invariants(before: State, after: State, edit checks: saved_state.Checks) {
    State { zones, counters, totals, placements, .. } = after

    kept_one_job = checks.keeps_rule(
      "nobody is both a counter and a decoy",
      counters.all_changes(
        before.counters,
        (key, was, _) => was is not none or not placements.has(key),
      )
        and placements.all_changes(
          before.placements,
          (key, was, _) => was is not none or not counters.has(key),
        ),
    )
    proved require kept_one_job

    kept_total_zones = checks.keeps_rule(
      "a total's zone exists",
      totals.all_changes(before.totals, (key, _, total) => total is none or zones.has(key)),
    )
    proved require kept_total_zones

    kept_decoy_zones = checks.keeps_rule(
      "a decoy's zone exists",
      placements.all_changes(
        before.placements,
        (key, _, row) => after.has_zone(key.0, row?.zone_id),
      ),
    )
    proved require kept_decoy_zones

    kept_team_zones = checks.keeps_rule(
      "a counter's zone exists",
      counters.all_changes(before.counters, (key, _, row) => after.has_zone(key.0, row?.zone_id)),
    )
    proved require kept_team_zones

    checks.guard_rule(
      "a zone that's removed leaves nothing behind",
      zones.all_changes(before.zones, (key, _, zone) => zone is not none or after.is_unused(key)),
    )
  }
}

// A count's stage is none before it's added, and after it's deleted.
fn is_allowed_step(from: Stage?, to: Stage?) -> Bool {
  match (from, to) {
    (none, some(:planning)) | (some(:planning), none) => true
    (some(:planning), some(:night)) => true
    (some(:night), some(:follow_up)) => true
    (some(:follow_up), some(:closed)) => true
    (some(:closed), _) => false
    else => from == to
  }
}

// The rules have their own helpers, so that a slip in access.stet can't loosen them too.

fn State.stage_of(self, count_id: Str) -> Stage? { @counts.get(count_id)?.stage }

fn State.is_run_by(self, tx: Tx, count_id: Str) -> Bool {
  key: InCount = (count_id, tx.user_id)
  tx.role >= Role.coordinator.rank()
    and not @counters.has(key)
    and not @placements.has(key)
    and not @former_counters.has(key)
}

fn State.may_set_up(self, tx: Tx, count_id: Str) -> Bool {
  @is_run_by(tx, count_id) and @stage_of(count_id) is some(:planning | :night | :follow_up)
}

fn State.may_join_team(self, tx: Tx, key: InCount) -> Bool {
  if tx.members.get(key.1) is some(person) and person.role >= Role.coordinator.rank() {
    return false
  }

  not @placements.has(key) and not @former_insiders.has(key)
}

fn State.may_send_total(self, tx: Tx, count_id: Str, zone_id: Str) -> Bool {
  is_on_team = @counters.get((count_id, tx.user_id))?.zone_id == zone_id
  (is_on_team or @is_run_by(tx, count_id)) and @stage_of(count_id) is some(:night | :follow_up)
}

fn State.may_place(self, tx: Tx, count_id: Str) -> Bool {
  @is_run_by(tx, count_id) and @stage_of(count_id) is some(:planning | :night)
}

fn State.is_own_decoy(self, tx: Tx, key: InCount) -> Bool {
  key.1 == tx.user_id and @placements.has(key)
}

// An arrival that names no spot was at the one that the decoy has.
fn State.last_said(self, key: InCount) -> CheckIn? {
  check_in = try @check_ins.get(key)
  if check_in.whereabouts is :home or check_in.reached is not none { return check_in }
  CheckIn { ..check_in, reached: @placements.get(key) }
}

// A count shows the names of its counters, its decoys and whoever sent each of its totals.
fn State.may_rename(self, person_id: Str) -> Bool {
  @counts.all().keys().all(count_id => {
    if @stage_of(count_id) != :closed { return true }
    not @counters.has((count_id, person_id))
      and not @placements.has((count_id, person_id))
      and @totals.all().under(count_id).values().all(total => total.sender_id != person_id)
  })
}

// A row that has been removed names no zone, and passes.
fn State.has_zone(self, count_id: Str, zone_id: Text?) -> Bool {
  @zones.has((count_id, zone_id else return true))
}

fn State.is_unused(self, zone_key: InCount) -> Bool {
  not @totals.has(zone_key)
    and @counters.count_by(it => it.zone, zone_key) == 0
    and @placements.count_by(it => it.zone, zone_key) == 0
}
