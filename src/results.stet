// Putting the teams' totals and the decoys' answers together.
import server/backend { User }
import ../share/estimate { Estimate, ZoneTally }
import ./rows { Answer }
import ./state { Decoy, State }

// How many decoys gave each answer. `silent` is those who gave none.
pub data AnswerCounts { counted: Size, missed: Size, unsure: Size, silent: Size, absent: Size }

pub data ZoneResult { key id: Text, name: Text, tally: ZoneTally }
pub data Results { answers: AnswerCounts, zones: List<ZoneResult>, estimate: Estimate }

pub fn AnswerCounts.new(decoys: [Decoy]) -> AnswerCounts {
  AnswerCounts {
    counted: how_many_said(decoys, :counted),
    missed: how_many_said(decoys, :missed),
    unsure: how_many_said(decoys, :unsure),
    silent: how_many_said(decoys, none),
    absent: how_many_said(decoys, :absent),
  }
}

fn how_many_said(decoys: [Decoy], answer: Answer?) -> Size {
  decoys.count(decoy => decoy.reply?.answer == answer)
}

// A decoy who hasn't answered is uncertain, and one who wasn't there is left out.
fn tally(total: Size, decoys: [Decoy]) -> ZoneTally {
  AnswerCounts { counted, missed, unsure, silent, absent: _ } = AnswerCounts(decoys)
  ZoneTally { total, counted, missed, uncertain: unsure + silent }
}

// There are no results until the follow-up is open and every zone has a total.
export query of(user: User, db: State, count_id: Text) -> Results? {
  decoys = db.decoys(user, count_id)
  if db.count(user, count_id).stage is :planning | :night { return none }

  var zones = List<ZoneResult>()
  for id in db.zone_ids(count_id) {
    total = try db.totals.get((count_id, id))
    in_zone = decoys.filter(decoy => decoy.placement.zone_id == id)
    zones.push(ZoneResult {
      id,
      name: db.zone(count_id, id).name,
      tally: tally(total.people, in_zone),
    })
  }

  Results {
    answers: AnswerCounts(decoys),
    zones,
    estimate: Estimate(zones.map(zone => zone.tally)),
  }
}
