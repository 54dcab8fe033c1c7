// How far a count has got, and moving it on to its next stage.
import calls { Seen }
import server/backend { Tx, User }
import ../share/estimate { Estimate }
import ../share/stages { Stage }
import ./check_ins { StillOut }
import ./follow_up_mail
import ./results { AnswerCounts }
import ./rows { Count, InCount }
import ./state { State }

// What a coordinator goes by when they move a count on.
pub data Standing { stage: Stage, estimate: Estimate? }

pub data Progress {
  standing: Standing,
  zones: Int,
  zones_without_team: List<Text>,
  zones_without_total: List<Text>,
  decoys: Int,
  decoys_not_checked_in: Int,
  decoys_still_out: List<StillOut>,
  answers: AnswerCounts,
}

fn Standing.new(db: State, user: User, count_id: Str) -> Standing {
  Standing {
    stage: db.count(user, count_id).stage,
    estimate: results.of(user, db, count_id)?.estimate,
  }
}

fn zone_names(db: State, count_id: Str, is_wanted: fn(Text) -> Bool) -> List<Text> {
  db.zone_ids(count_id).filter(is_wanted).map(id => Text(db.zone(count_id, id).name)).sorted()
}

fn has_every_total(db: State, count_id: Str) -> Bool {
  claim every key: InCount {
    if result and key.0 == count_id and db.zones.row(key) is not none {
      db.totals.row(key) is not none
    }
  }

  db.zones.all().under(count_id).keys().all(key => db.totals.has(key))
}

// This is none for someone who has a part in the count, but doesn't run it.
export query of(user: User, db: State, count_id: Text) -> Progress? {
  _ = db.count(user, count_id)
  if not db.runs(user, count_id) { return none }

  decoys = db.decoys(user, count_id)
  still_out = decoys.filter_map(decoy => check_ins.still_out(db, decoy))
  Progress {
    standing: Standing(db, user, count_id),
    zones: db.zones.count_under(count_id),
    zones_without_team: zone_names(db, count_id, id => db.team_ids(count_id, id).is_empty()),
    zones_without_total: zone_names(db, count_id, id => not db.totals.has((count_id, id))),
    decoys: decoys.size,
    decoys_not_checked_in: decoys.count(decoy => decoy.check_in is none),
    decoys_still_out: still_out.sorted_by(decoy => decoy.name),
    answers: AnswerCounts(decoys),
  }
}

// With `seen`, two coordinators who press at once move the count on by one stage, and nobody
// closes it on an estimate that they haven't been shown.
export mutation advance(
  user: User,
  edit db: State,
  edit tx: Tx,
  count_id: Text,
  seen: Seen<Standing>,
) {
  count = db.count_to_change(user, count_id, :set_up)
  seen.check_unchanged(Standing(db, user, count_id))
  next = count.stage.next() else panic("a closed count was refused above")
  if db.zones.count_under(count_id) == 0 { fail calls.invalid("Add at least one zone first.") }
  if next is :closed and not has_every_total(db, count_id) {
    fail calls.invalid("Every zone needs a total first. You can enter one for a team under Zones.")
  }

  db.counts.put(count_id, Count { ..count, stage: next })
  if next is :follow_up { follow_up_mail.ask_decoys(db, edit tx, user, count_id) }
}
