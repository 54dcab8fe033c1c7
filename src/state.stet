// What the server saves. rules.stet says how it may change, and access.stet who may see it. Rows
// are held in memory, and each change is synced to a log on disk before the reply is sent.
part access
part rules
part saved_rows

import calls
import server/backend { User }
import server/members
import server/saved_state { Tx }
import server/store
import ../share/stages { Action, Stage }
import ./roles { Role }
import ./rows {
  Answer, CheckIn, Count, Counter, CounterIndexes, InCount, Name, Placement, PlacementIndexes,
  Reply, Spot, Total, Zone, ZoneIndexes, zone_name_key,
}

pub type State {
  pub names: store.Table<Text, Name> = store.Table(),  // by person
  pub counts: store.Table<Text, Count> = store.Table(),
  pub zones: store.Table<InCount, Zone, store.InMemory, ZoneIndexes> = store.Table(),
  pub counters: store.Table<InCount, Counter, store.InMemory, CounterIndexes> = store.Table(),
  pub totals: store.Table<InCount, Total> = store.Table(),  // by zone

  // When each person was last invited. admission.stet keeps this up to date.
  pub invited_at: store.Table<Text, Moment> = store.Table(),

  // Those who have left a team since the night started, even if they've rejoined one.
  pub former_counters: store.Table<InCount, ()> = store.Table(),

  // What follows is secret. Even a key says who is a decoy, so each table is private as a whole,
  // and other modules can only read it through access.stet.
  placements: store.Table<InCount, Placement, store.InMemory, PlacementIndexes> = store.Table(),
  check_ins: store.Table<InCount, CheckIn> = store.Table(),
  replies: store.Table<InCount, Reply> = store.Table(),

  // Those who have been removed as a decoy, or demoted while they could run the count.
  former_insiders: store.Table<InCount, ()> = store.Table(),
}

pub State is store.Tables

pub const database = saved_state.Database<State>.new()

// Users sign in with an email address that they've shown is theirs. Their session is in a cookie.
pub const store_options: saved_state.Options = saved_state.Options {
  members: members.Options {
    token_transport: :cookie,
    names: :confirmed_emails,
    top_role: Role.admin.rank(),  // This lets one admin remove another who has left.
  },
}

// A closed count never changes, and that includes the names that it shows.
pub fn State.set_name(edit self, person_id: Str, name: Name) {
  if @names.get(person_id) is some(saved) and saved != name and @is_in_closed_count(person_id) {
    fail calls.invalid(
      "A closed count lists them as {saved}, so invite them by that name.",
      field: "name",
    )
  }

  @names.put(person_id, name)
}

// This mustn't look at a count that's still open, or a refusal would give its decoys away.
fn State.is_in_closed_count(self, person_id: Str) -> Bool {
  @counts.all().keys().any(count_id => {
    @counts.get(count_id)?.stage == :closed
      and (@counters.has((count_id, person_id))
        or @placements.has((count_id, person_id))
        or @totals.all().under(count_id).values().any(total => total.sender_id == person_id))
  })
}

pub fn State.zone_ids(self, count_id: Str) -> List<Text> {
  claim result == @saved_zone_keys(count_id).map(key => key.1)

  keys = @zones.all().under(count_id).keys()
  spec wanted = @saved_zone_keys(count_id)
  prove keys.strictly_sorted((a, b) => a < b)
  prove @zones.entries().map(row => row.0).strictly_sorted((a, b) => a < b)
  prove every key in keys { wanted.has(key) }
  prove every key in wanted { keys.has(key) }
  proof same_members_sorted(keys, wanted, (a, b) => a < b)
  keys.map(key => key.1)
}

pub fn State.zone(self, count_id: Str, zone_id: Str) -> Zone {
  @zones.get((count_id, zone_id)) else fail calls.not_found("That zone has been removed.")
}

// There can be several, if an earlier release saved them.
pub fn State.zone_ids_named(self, count_id: Str, name: Str) -> List<Text> {
  @zones.all_with_key(it => it.name, (count_id, zone_name_key(name))).keys().map(key => key.1)
}

pub fn State.team_ids(self, count_id: Str, zone_id: Str) -> List<Text> {
  @counters.all_with_key(it => it.zone, (count_id, zone_id)).keys().map(key => key.1)
}

pub fn State.remove_counter(edit self, count_id: Str, person_id: Str) {
  @counters.remove((count_id, person_id))
  if @counts.get(count_id)?.stage != :planning { @former_counters.put((count_id, person_id), ()) }
}

pub fn State.place_decoy(edit self, count_id: Str, person_id: Str, zone_id: Str, spot: Spot) {
  _ = @zone(count_id, zone_id)
  @placements.put((count_id, person_id), Placement { zone_id, spot })
}

// A check-in stays where it was, so this first saves that place if it depends on the placement.
pub fn State.move_decoy(edit self, count_id: Str, person_id: Str, zone_id: Str, spot: Spot) {
  key: InCount = (count_id, person_id)
  if @check_ins.get(key) is some(check_in)
      and @placements.get(key) is some(current)
      and check_in.last_place(current) is some(reached)
      and check_in.reached != reached {
    @check_ins.put(key, CheckIn { ..check_in, reached })
  }

  @place_decoy(count_id, person_id, zone_id, spot)
}

pub fn State.remove_decoy(edit self, count_id: Str, person_id: Str) {
  @placements.remove((count_id, person_id))
  @check_ins.remove((count_id, person_id))
  @former_insiders.put((count_id, person_id), ())
}

// A coordinator can't be given a job, so one who could ever run a count still can when they're
// demoted. Closed counts are left alone, since nobody joins their teams.
pub fn State.record_demotion(edit self, person_id: Str) {
  claim identical(self, State { ..old self, former_insiders: @former_insiders })
  claim every count_id: Text { @is_safe_to_demote(count_id, person_id) }

  count_ids = @counts.all().keys()
  for done, count_id in count_ids {
    invariant every i in 0..done { @is_safe_to_demote(count_ids[i], person_id) }

    if @counts.get(count_id)?.stage != :closed and @is_free_to_run(count_id, person_id) {
      @former_insiders.put((count_id, person_id), ())
    }
  }
}

pub fn State.put_check_in(edit self, count_id: Str, person_id: Str, check_in: CheckIn) {
  @check_ins.put((count_id, person_id), check_in)
}

pub fn State.put_reply(edit self, count_id: Str, person_id: Str, reply: Reply) {
  @replies.put((count_id, person_id), reply)
}

// Only a count that's being planned is deleted, so it has just the rows that planning adds.
pub fn State.delete_count(edit self, count_id: Str) {
  for key in @placements.all().under(count_id).keys() { @placements.remove(key) }
  for key in @former_insiders.all().under(count_id).keys() { @former_insiders.remove(key) }
  for key in @counters.all().under(count_id).keys() { @counters.remove(key) }
  for key in @zones.all().under(count_id).keys() { @zones.remove(key) }
  @counts.remove(count_id)
}
