// The lemmas behind the claims in results.stet.
part of results

proof fn counts_in_zone(decoys: [Decoy], zone_id: Text, answer: Answer?) {
  spec in_zone = decoys.filter(decoy => decoy.placement.zone_id == zone_id)
  claim answers_of(in_zone).count(((_, said)) => said == answer)
    == said_in(answers_of(decoys), zone_id, answer)
}

spec fn times_listed(zones: [ZoneResult], id: Text) -> Int { zones.count(zone => zone.id == id) }

// If each decoy's zone is listed once, going zone by zone finds each decoy once.
proof fn tallies_add_up(zones: [ZoneResult], saved: [(Text, Answer?)], answer: Answer?) {
  require every (zone_id, _) in saved { times_listed(zones, zone_id) == 1 }
  claim zones.sum(zone => said_in(saved, zone.id, answer))
    == saved.count(((_, said)) => said == answer)

  if saved.size > 0 {
    tallies_add_up(zones, saved[1..], answer)
    first_adds(zones, saved, answer)
  }
}

proof fn first_adds(zones: [ZoneResult], saved: [(Text, Answer?)], answer: Answer?) {
  require saved.size > 0
  claim zones.sum(zone => said_in(saved, zone.id, answer))
    == zones.sum(zone => said_in(saved[1..], zone.id, answer))
      + if saved[0].1 == answer { times_listed(zones, saved[0].0) } else { 0 }

  if zones.size > 0 { first_adds(zones[1..], saved, answer) }
}

proof fn each_zone_is_listed_once(db: State, count_id: Text, zones: [ZoneResult]) {
  spec keys = db.saved_zone_keys(count_id)

  require zones.map(zone => zone.id) == keys.map(key => key.1)

  claim every id: Text {
    if db.zones.row((count_id, id)) is not none { times_listed(zones, id) == 1 }
  }

  prove keys.strictly_sorted((a, b) => a < b)
  prove keys.all_distinct(key => key.1)
  prove every id: Text {
    if db.zones.row((count_id, id)) is not none { times_listed(zones, id) == 1 }
  } by {
    prove keys.has((count_id, id))
  }
}

proof fn estimate_adds_up(zones: [ZoneResult], saved: [(Text, Answer?)], shown: Estimate) {
  require every (zone_id, _) in saved { times_listed(zones, zone_id) == 1 }
  require every zone in zones { is_tally_of(zone.tally, zone.id, saved) }
  require shown.high.found == zones.sum(zone => zone.tally.counted)
  require shown.low.found == zones.sum(zone => zone.tally.counted + zone.tally.uncertain)
  require shown.low.decoys
    == zones.sum(zone => zone.tally.counted + zone.tally.missed + zone.tally.uncertain)
  claim shown.low.decoys == saved.count(((_, said)) => said != :absent)
  claim shown.low.found == saved.count(((_, said)) => said != :absent and said != :missed)
  claim shown.high.found == saved.count(((_, said)) => said == :counted)

  tallies_add_up(zones, saved, :counted)
  tallies_add_up(zones, saved, :missed)
  tallies_add_up(zones, saved, :unsure)
  tallies_add_up(zones, saved, none)
  sums_by_answer(zones, saved)
}

proof fn sums_by_answer(zones: [ZoneResult], saved: [(Text, Answer?)]) {
  spec counted = zones.sum(zone => said_in(saved, zone.id, :counted))
  spec missed = zones.sum(zone => said_in(saved, zone.id, :missed))
  spec uncertain = zones.sum(zone => said_in(saved, zone.id, :unsure))
    + zones.sum(zone => said_in(saved, zone.id, none))

  require every zone in zones { is_tally_of(zone.tally, zone.id, saved) }

  claim zones.sum(zone => zone.tally.counted) == counted
  claim zones.sum(zone => zone.tally.counted + zone.tally.uncertain) == counted + uncertain
  claim zones.sum(zone => zone.tally.counted + zone.tally.missed + zone.tally.uncertain)
    == counted + missed + uncertain

  if zones.size > 0 { sums_by_answer(zones[1..], saved) }
}
