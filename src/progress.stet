// How far a count has got, and moving it on to its next stage.
import calls { Seen }
import server/backend { User }
import ../share/stages { Stage }
import ./rows { Count }
import ./state { State }

// What a coordinator goes by when they move a count on.
pub data Standing { stage: Stage }

pub data Progress { standing: Standing }

// This is none for someone who has a part in the count, but doesn't run it.
export query of(user: User, db: State, count_id: Text) -> Progress? {
  count = db.count(user, count_id)
  if not db.runs(user, count_id) { return none }
  Progress { standing: Standing { stage: count.stage } }
}

// With `seen`, two coordinators who press at once move the count on by one stage, and not by two.
export mutation advance(user: User, edit db: State, count_id: Text, seen: Seen<Standing>) {
  count = db.count_to_change(user, count_id, :set_up)
  seen.check_unchanged(Standing { stage: count.stage })
  next = count.stage.next() else panic("a closed count was refused above")
  db.counts.put(count_id, Count { ..count, stage: next })
}
