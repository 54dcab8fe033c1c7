// Listing counts, and planning, editing or deleting one.
import calls { Edit, Seen }
import time
import server/backend { Tx, User }
import ../share/stages { Stage }
import ./rows { Count, Name, Note }
import ./state { Job, State }

pub data Details { name: Name, night: time.Date, briefing: Note = "" }

// A count, as one person sees it.
pub data Summary {
  key id: Text,
  details: Details,
  stage: Stage,
  my_job: Job?,
  is_run_by_me: Bool,
  needs_my_answer: Bool,
}

fn Details.new(count: Count) -> Details {
  Details { name: count.name, night: count.night, briefing: count.briefing }
}

fn summary(db: State, user: User, id: Str, count: Count) -> Summary {
  Summary {
    id,
    details: Details(count),
    stage: count.stage,
    my_job: db.own_job(user, id),
    is_run_by_me: db.runs(user, id),
    needs_my_answer: count.stage.allows(:answer) and db.has_yet_to_answer(user, id),
  }
}

// The counts that the user has a part in. Any that are under way come first, and then the latest.
export query list(user: User, db: State) -> List<Summary> {
  claim succeeds and every count in result { db.has_part_in(user, count.id) }

  in_order(db.counts.all().keys().map(id => find_summary(db, user, id)))
}

fn find_summary(db: State, user: User, id: Str) -> Summary? {
  summary(db, user, id, try db.find_count(user, id))
}

fn in_order(found: [Summary?]) -> List<Summary> {
  found
    .filter_map(count => count)
    .sorted_by(count => (count.stage.is_under_way(), count.details.night))
    .reversed()
}

export query one(user: User, db: State, count_id: Text) -> Summary {
  summary(db, user, count_id, db.count(user, count_id))
}

export mutation add(user: User, edit db: State, edit tx: Tx, details: Details) -> Text {
  state.check_coordinator(user)
  Details { name, night, briefing } = details
  id = tx.new_id()
  db.counts.insert(id, Count { name, night, briefing, stage: :planning })
  id
}

export mutation update(
  user: User,
  edit db: State,
  count_id: Text,
  change: Edit<Details>,
) -> Details {
  saved = db.count_to_change(user, count_id, :set_up)
  Details { name, night, briefing } = change.over(Details(saved))
  db.counts.put(count_id, Count { name, night, briefing, stage: saved.stage })
  Details { name, night, briefing }
}

export mutation delete(user: User, edit db: State, count_id: Text, seen: Seen<Details>) {
  seen.check_unchanged(Details(db.count_to_change(user, count_id, :delete_count)))
  db.delete_count(count_id)
}
