// Putting the teams' totals and the decoys' answers together.
part proofs/results

import server/backend { User }
import ../share/estimate { Estimate, ZoneTally }
import ./rows { Answer }
import ./state { answers_of, Decoy, State }

// How many decoys gave each answer. `silent` is those who gave none.
pub data AnswerCounts { counted: Size, missed: Size, unsure: Size, silent: Size, absent: Size }

pub data ZoneResult { key id: Text, name: Text, tally: ZoneTally }
pub data Results { answers: AnswerCounts, zones: List<ZoneResult>, estimate: Estimate }

pub fn AnswerCounts.new(decoys: [Decoy]) -> AnswerCounts {
  AnswerCounts {
    counted: how_many_said(decoys, :counted),
    missed: how_many_said(decoys, :missed),
    unsure: how_many_said(decoys, :unsure),
    silent: how_many_said(decoys, none),
    absent: how_many_said(decoys, :absent),
  }
}

fn how_many_said(decoys: [Decoy], answer: Answer?) -> Size {
  claim result == answers_of(decoys).count(((_, said)) => said == answer)

  decoys.count(decoy => decoy.reply?.answer == answer)
}

// A decoy who hasn't answered is uncertain, and one who wasn't there is left out.
fn tally(zone_id: Text, total: Size, decoys: [Decoy]) -> ZoneTally {
  claim result.total == total and is_tally_of(result, zone_id, answers_of(decoys))

  in_zone = decoys.filter(decoy => decoy.placement.zone_id == zone_id)
  AnswerCounts { counted, missed, unsure, silent, absent: _ } = AnswerCounts(in_zone)
  proof counts_in_zone(decoys, zone_id, :counted)
  proof counts_in_zone(decoys, zone_id, :missed)
  proof counts_in_zone(decoys, zone_id, :unsure)
  proof counts_in_zone(decoys, zone_id, none)
  ZoneTally { total, counted, missed, uncertain: unsure + silent }
}

fn ZoneResult.new(db: State, count_id: Str, id: Text, decoys: [Decoy]) -> ZoneResult {
  zone = db.zones.get((count_id, id)) else panic("only the count's own zones are listed")
  total = db.totals.get((count_id, id)) else panic("every zone has a total by now")
  ZoneResult { id, name: zone.name, tally: tally(id, total.people, decoys) }
}

// There are no results until the follow-up is open and every zone has a total.
export query of(user: User, db: State, count_id: Text) -> Results? {
  spec keys = db.saved_zone_keys(count_id)
  claim succeeds == db.may_see_results(user, count_id)
  claim if succeeds {
    (result is not none)
      == (db.counts.row(count_id)?.stage is some(:follow_up | :closed)
        and every key in keys { db.totals.row(key) is not none })
  }

  claim if succeeds and result is some(shown) {
    shown.zones.map(zone => zone.id) == keys.map(key => key.1)
      and shown.zones.all(zone => zone.is_as_saved(db, count_id))
      and shown.answers.are_as_saved(db, count_id)
      and Estimate(shown.zones.map(zone => zone.tally)) returns _
      and shown.estimate == Estimate(shown.zones.map(zone => zone.tally))
  }

  decoys = db.decoys(user, count_id)
  if db.count(user, count_id).stage is :planning | :night { return none }

  ids = db.zone_ids(count_id)
  if not ids.all(id => db.totals.has((count_id, id))) { return none }

  zones = ids.map(id => ZoneResult(db, count_id, id, decoys))
  Results {
    answers: AnswerCounts(decoys),
    zones,
    estimate: Estimate(zones.map(zone => zone.tally)),
  }
}

// ## What the results have to be, given what's saved

spec fn ZoneResult.is_as_saved(self, db: State, count_id: Str) -> Bool {
  db.zones.row((count_id, @id))?.name == @name
    and db.totals.row((count_id, @id)) is some(total)
    and @tally.total == total.people
    and is_tally_of(@tally, @id, db.saved_answers(count_id))
}

spec fn is_tally_of(shown: ZoneTally, zone_id: Text, saved: [(Text, Answer?)]) -> Bool {
  shown.counted == said_in(saved, zone_id, :counted)
    and shown.missed == said_in(saved, zone_id, :missed)
    and shown.uncertain == said_in(saved, zone_id, :unsure) + said_in(saved, zone_id, none)
}

spec fn said_in(saved: [(Text, Answer?)], zone_id: Text, answer: Answer?) -> Int {
  saved.count(((placed_in, said)) => placed_in == zone_id and said == answer)
}

spec fn AnswerCounts.are_as_saved(self, db: State, count_id: Str) -> Bool {
  saved = db.saved_answers(count_id)
  @counted == saved.count(((_, said)) => said == :counted)
    and @missed == saved.count(((_, said)) => said == :missed)
    and @unsure == saved.count(((_, said)) => said == :unsure)
    and @silent == saved.count(((_, said)) => said is none)
    and @absent == saved.count(((_, said)) => said == :absent)
}

// Over the whole count, no decoy who was there is lost or taken twice. This rests on the rule that
// a decoy's zone exists.
pub proof fn takes_each_decoy_once(user: User, db: State, count_id: Text, shown: Results) {
  spec saved = db.saved_answers(count_id)

  require of(user, db, count_id) returns some(given) and identical(given, shown)
  require every (zone_id, _) in saved { db.zones.row((count_id, zone_id)) is not none }

  claim shown.estimate.low.decoys
    == shown.estimate.high.decoys
    == saved.count(((_, said)) => said != :absent)
  claim shown.estimate.low.found == saved.count(((_, said)) => said != :absent and said != :missed)
  claim shown.estimate.high.found == saved.count(((_, said)) => said == :counted)

  each_zone_is_listed_once(db, count_id, shown.zones)
  estimate.follows_the_brief(shown.zones.map(zone => zone.tally))
  estimate_adds_up(shown.zones, saved, shown.estimate)
}
