// What's saved about a count, for claims to go by. These look through whole tables, and share no
// code with the queries. Only a proof can call them, so they can't give a secret away.
part of state

pub spec fn State.saved_zone_keys(self, count_id: Str) -> [InCount] {
  @zones.entries().map(row => row.0).filter(key => key.0 == count_id)
}

spec fn State.saved_placements(self, count_id: Str) -> [(InCount, Placement)] {
  @placements.entries().filter(((key, _)) => key.0 == count_id)
}

// The zone and the answer of each of the count's decoys.
pub spec fn State.saved_answers(self, count_id: Str) -> [(Text, Answer?)] {
  @saved_placements(count_id)
    .map(((key, placement)) => (placement.zone_id, @replies.row(key)?.answer))
}

// The same, of decoys that a query has read.
pub spec fn answers_of(decoys: [Decoy]) -> [(Text, Answer?)] {
  decoys.map(decoy => (decoy.placement.zone_id, decoy.reply?.answer))
}

// A person's rows in the secret tables.
pub data SavedDecoy { placement: Placement?, check_in: CheckIn?, reply: Reply? }

pub spec fn State.saved_decoy(self, count_id: Text, person_id: Text) -> SavedDecoy {
  key = (count_id, person_id)
  SavedDecoy {
    placement: @placements.row(key),
    check_in: @check_ins.row(key),
    reply: @replies.row(key),
  }
}

pub spec fn State.has_decoys_and_answers_of(self, other: State) -> Bool {
  identical(@placements, other.placements) and identical(@replies, other.replies)
}

pub spec fn State.has_part_in(self, user: User, count_id: Str) -> Bool {
  key = (count_id, user.id)
  user.role >= Role.coordinator.rank()
    or @counters.row(key) is not none
    or @placements.row(key) is not none
}

// Whether someone mustn't run a count, whatever their role.
pub spec fn State.is_barred_from_running(self, count_id: Str, person_id: Str) -> Bool {
  key = (count_id, person_id)
  @counters.row(key) is not none
    or @placements.row(key) is not none
    or @former_counters.row(key) is not none
}

pub spec fn State.may_run(self, user: User, count_id: Str) -> Bool {
  user.role >= Role.coordinator.rank() and not @is_barred_from_running(count_id, user.id)
}

// Those who run a count may see its decoys and results, and so may all who have a part in it once
// it closes.
pub spec fn State.may_see_results(self, user: User, count_id: Str) -> Bool {
  count = @counts.row(count_id) else return false
  @may_run(user, count_id) or (count.stage is :closed and @has_part_in(user, count_id))
}

pub spec fn State.is_open(self, count_id: Str) -> Bool {
  @counts.row(count_id)?.stage is some(:planning | :night | :follow_up)
}

// Whether someone of this rank can see where one of a count's decoys is, or once could.
pub spec fn State.could_know_a_spot(self, count_id: Str, person_id: Str, rank: Int) -> Bool {
  key = (count_id, person_id)
  (rank >= Role.coordinator.rank() and not @is_barred_from_running(count_id, person_id))
    or @placements.row(key) is not none
    or @former_insiders.row(key) is not none
}

// Whether a count would still know of someone who could run it, if they lost their role.
spec fn State.is_safe_to_demote(self, count_id: Str, person_id: Str) -> Bool {
  not @is_open(count_id)
    or @is_barred_from_running(count_id, person_id)
    or @former_insiders.row((count_id, person_id)) is not none
}

// Whether all that's different is new people, and new zones, counters and decoys in this count.
pub spec fn State.only_adds_to(self, before: State, count_id: Str) -> Bool {
  identical(self, State {
    ..before,
    names: @names,
    invited_at: @invited_at,
    zones: @zones,
    counters: @counters,
    placements: @placements,
  })
    and (every id: Text {
      before.names.row(id) is none
        or (@names.row(id) == before.names.row(id)
          and @invited_at.row(id) == before.invited_at.row(id))
    })
    and every key: InCount {
      is_here = key.0 == count_id
      (@zones.row(key) == before.zones.row(key) or (is_here and before.zones.row(key) is none))
        and (@counters.row(key) == before.counters.row(key)
          or (is_here and before.counters.row(key) is none))
        and (@placements.row(key) == before.placements.row(key)
          or (is_here and before.placements.row(key) is none))
    }
}
