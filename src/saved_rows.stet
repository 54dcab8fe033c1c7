// What's saved about a count, for claims to go by. These look through whole tables, and share no
// code with the queries. Only a proof can call them, so they can't give a secret away.
part of state

pub spec fn State.saved_zone_keys(self, count_id: Str) -> [InCount] {
  @zones.entries().map(row => row.0).filter(key => key.0 == count_id)
}

spec fn State.saved_placements(self, count_id: Str) -> [(InCount, Placement)] {
  @placements.entries().filter(((key, _)) => key.0 == count_id)
}

// The zone and the answer of each of the count's decoys.
pub spec fn State.saved_answers(self, count_id: Str) -> [(Text, Answer?)] {
  @saved_placements(count_id)
    .map(((key, placement)) => (placement.zone_id, @replies.row(key)?.answer))
}

// The same, of decoys that a query has read.
pub spec fn answers_of(decoys: [Decoy]) -> [(Text, Answer?)] {
  decoys.map(decoy => (decoy.placement.zone_id, decoy.reply?.answer))
}
