// Listing counts, and planning one.
import time
import server/backend { Tx, User }
import ./rows { Count, Name, Note, Stage }
import ./state { State }

pub data Details { name: Name, night: time.Date, briefing: Note = "" }

// A count, as one person sees it.
pub data Summary { key id: Text, details: Details, stage: Stage }

fn Details.new(count: Count) -> Details {
  Details { name: count.name, night: count.night, briefing: count.briefing }
}

fn summary(db: State, user: User, id: Str) -> Summary? {
  count = try db.find_count(user, id)
  Summary { id, details: Details(count), stage: count.stage }
}

// The counts that the user has a part in, with the latest night first.
export query list(user: User, db: State) -> List<Summary> {
  found = db.counts.all().keys().filter_map(id => summary(db, user, id))
  found.sorted_by(count => count.details.night).reversed()
}

export mutation add(user: User, edit db: State, edit tx: Tx, details: Details) -> Text {
  state.check_coordinator(user)
  Details { name, night, briefing } = details
  id = tx.new_id()
  db.counts.insert(id, Count { name, night, briefing, stage: :planning })
  id
}
