// The one number that a team sends for its zone.
import calls { Edit }
import server/backend { Tx, User }
import ./account
import ./rows { Headcount, Total }
import ./state { State }

// What the form for a total holds. `people` is none until a total has been sent.
pub data Tally { people: Headcount? }

pub data SentTotal { people: Headcount, sender: Text, sent_at: Moment }

pub fn sent_for(db: State, count_id: Str, zone_id: Str) -> SentTotal? {
  total = try db.totals.get((count_id, zone_id))
  SentTotal {
    people: total.people,
    sender: account.name_of(db, total.sender_id),
    sent_at: total.sent_at,
  }
}

// A total replaces the last one, and is never added to it. The Edit stops someone from replacing a
// teammate's total that they haven't seen. A coordinator clears a total by sending none.
export mutation send(
  user: User,
  edit db: State,
  edit tx: Tx,
  count_id: Text,
  zone_id: Text,
  change: Edit<Tally>,
) -> Tally {
  saved = db.total_to_change(user, count_id, zone_id)
  tally = change.over(Tally { people: saved?.people })
  if tally.people is some(people) {
    db.totals.put((count_id, zone_id), Total { people, sender_id: user.id, sent_at: tx.now })
  } else if db.runs(user, count_id) {
    db.totals.remove((count_id, zone_id))
  } else {
    fail calls.invalid("Enter a total, or 0 if you saw nobody.", field: "people")
  }

  tally
}
