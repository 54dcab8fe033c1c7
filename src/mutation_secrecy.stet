// Proves that the mutations about a count give no secret away, by a reply, by a refusal or by what
// they save. Add each new one to `Running` or to `TakingPart`.
part of secrecy

// The mutations that are only for those who run a count.
pub type Running =
  | update_count(Edit<counts.Details>)
  | delete_count(Seen<counts.Details>)
  | advance(Seen<progress.Standing>)
  | add_zone(zones.ZoneDetails)
  | update_zone(zone_id: Text, change: Edit<zones.ZoneDetails>)
  | remove_zone(zone_id: Text, seen: Seen<zones.ZoneDetails>)
  | copy_zones_from(source_id: Text)
  | copy_zones_to(target_id: Text)
  | add_counter(zone_id: Text, person_id: Text)
  | remove_counter(zone_id: Text, person_id: Text)
  | place_decoy(person_id: Text, position: decoys.Position)
  | move_decoy(person_id: Text, change: Edit<decoys.Position>)
  | remove_decoy(person_id: Text, seen: Seen<decoys.Position>)

fn Running.send(self, edit db: State, edit tx: Tx, user: User, id: Text) {
  match self {
    :update_count(change) => _ = counts.update(user, edit db, id, change)
    :delete_count(seen) => counts.delete(user, edit db, id, seen)
    :advance(seen) => progress.advance(user, edit db, edit tx, id, seen)
    :add_zone(details) => _ = zones.add(user, edit db, edit tx, id, details)
    :update_zone(zone, change) => _ = zones.update(user, edit db, id, zone, change)
    :remove_zone(zone, seen) => zones.remove(user, edit db, id, zone, seen)
    :copy_zones_from(source) => _ = zones.copy_from(user, edit db, edit tx, id, source)
    :copy_zones_to(target) => _ = zones.copy_from(user, edit db, edit tx, target, id)
    :add_counter(zone, person) => teams.add(user, edit db, edit tx, id, zone, person)
    :remove_counter(zone, person) => teams.remove(user, edit db, id, zone, person)
    :place_decoy(person, position) => decoys.place(user, edit db, edit tx, id, person, position)
    :move_decoy(person, change) => _ = decoys.move(user, edit db, id, person, change)
    :remove_decoy(person, seen) => decoys.remove(user, edit db, id, person, seen)
  }
}

// The mutations that a counter or a decoy sends.
pub type TakingPart =
  | send_total(zone_id: Text, change: Edit<totals.Tally>)
  | arrive(Seen<decoys.Position>)
  | go_home
  | answer(Edit<replies.Response>)

type Receipt = total(totals.Tally) | checked_in | answer(replies.Response)

fn TakingPart.send(self, edit db: State, edit tx: Tx, user: User, id: Text) -> Receipt {
  match self {
    :send_total(zone, change) => :total(totals.send(user, edit db, edit tx, id, zone, change))
    :answer(change) => :answer(replies.send(user, edit db, edit tx, id, change))
    :arrive(seen) => {
      check_ins.arrive(user, edit db, edit tx, id, seen)
      :checked_in
    }
    :go_home => {
      check_ins.go_home(user, edit db, edit tx, id)
      :checked_in
    }
  }
}

// Someone who doesn't run a count is refused in the same words, whatever the secret tables say
// about other people.
pub fn refusals_keep_secrets(
  edit db: State,
  edit other: State,
  edit tx: Tx,
  edit other_tx: Tx,
  user: User,
  count_id: Text,
  mutation: Running,
) -> ProofOnly<Bool> fails nothing {
  proved require is_volunteer(user) or is_same_outsider(db, other, user, count_id)
  proved require share_public_tables(db, other)

  // Copying zones names a second count, and they know whether they're a decoy in that.
  proved require if mutation is :copy_zones_to(target) {
    is_volunteer(user) or is_counter(db, user, target) or share_own_rows(db, other, user, target)
  }

  claim result

  here = outcome(() => mutation.send(edit db, edit tx, user, count_id))
  there = outcome(() => mutation.send(edit other, edit other_tx, user, count_id))
  prove here is :refused(_)

  // All but one begin with the same test, so show it for one of those and then for the rest.
  prove if mutation is :update_count(_) { identical(here, there) }
  prove if mutation is not :copy_zones_to(_) { identical(here, there) }
  proof_only(here is :refused(_) and identical(here, there))
}

// The same of an import, whatever its roster says. In `Running` it would make that proof too slow.
pub fn imports_keep_secrets(
  edit db: State,
  edit other: State,
  edit tx: Tx,
  edit other_tx: Tx,
  user: User,
  request: rosters.Import,
) -> ProofOnly<Bool> fails nothing {
  proved require is_volunteer(user) or is_same_outsider(db, other, user, request.count_id)
  proved require share_public_tables(db, other)
  claim result

  prove not db.may_run(user, request.count_id) and not other.may_run(user, request.count_id)
  here = outcome(() => request.save(user, edit db, edit tx))
  there = outcome(() => request.save(user, edit other, edit other_tx))
  proof_only(here is :refused(_) and identical(here, there))
}

// A counter or a decoy gets the same reply or refusal, and saves the same, whatever is saved about
// other people as decoys.
pub fn taking_part_keeps_secrets(
  edit db: State,
  edit other: State,
  edit tx: Tx,
  edit other_tx: Tx,
  user: User,
  count_id: Text,
  mutation: TakingPart,
) -> ProofOnly<Bool> fails nothing {
  proved require is_same_outsider(db, other, user, count_id)
  proved require share_public_tables(db, other) and tx.now == other_tx.now
  claim result

  here = outcome(() => mutation.send(edit db, edit tx, user, count_id))
  there = outcome(() => mutation.send(edit other, edit other_tx, user, count_id))
  prove identical(here, there)
  prove is_same_outsider(db, other, user, count_id)
  proof_only(
    identical(here, there)
      and share_totals(db, other)
      and is_same_outsider(db, other, user, count_id)
  )
}

spec fn is_same_outsider(db: State, other: State, user: User, count_id: Text) -> Bool {
  is_counter(db, user, count_id)
    or (not db.may_run(user, count_id) and share_own_rows(db, other, user, count_id))
}

spec fn share_totals(db: State, other: State) -> Bool {
  every key: InCount { identical(db.totals.row(key), other.totals.row(key)) }
}

// The other proofs start from equal public tables, so saving a secret must leave no trace in those.
pub fn placing_leaves_no_trace(
  edit db: State,
  edit tx: Tx,
  user: User,
  count_id: Text,
  mutation: Running,
) -> ProofOnly<Bool> fails nothing {
  proved require mutation is :place_decoy(_, _) | :move_decoy(_, _) | :remove_decoy(_, _)
  claim result

  _ = outcome(() => mutation.send(edit db, edit tx, user, count_id))
  proof_only(share_public_tables(db, old db))
}

pub fn decoys_leave_no_trace(
  edit db: State,
  edit tx: Tx,
  user: User,
  count_id: Text,
  mutation: TakingPart,
) -> ProofOnly<Bool> fails nothing {
  proved require mutation is :arrive(_) | :go_home | :answer(_)
  claim result

  _ = outcome(() => mutation.send(edit db, edit tx, user, count_id))
  proof_only(share_public_tables(db, old db))
}

// Whether a new name is refused doesn't depend on the decoys of any count that's still open.
pub fn renaming_keeps_secrets(
  edit db: State,
  edit other: State,
  person_id: Text,
  name: Name,
) -> ProofOnly<Bool> fails nothing {
  proved require share_public_tables(db, other)
  proved require every id: Text {
    if is_closed(db, id) {
      identical(db.saved_decoy(id, person_id), other.saved_decoy(id, person_id))
    }
  }

  claim result

  here = outcome(() => db.set_name(person_id, name))
  there = outcome(() => other.set_name(person_id, name))
  proof_only(identical(here, there))
}
