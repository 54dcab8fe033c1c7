// Decoys spend the night alone outdoors, so they say when they reach their spot and when they're
// home. This is only for their safety, and plays no part in the estimates.
import server/backend { Tx, User }
import ./rows { CheckIn, Whereabouts }
import ./state { State }

pub data LastHeard { whereabouts: Whereabouts, at: Moment }

pub fn LastHeard.new(check_in: CheckIn) -> LastHeard {
  LastHeard { whereabouts: check_in.whereabouts, at: check_in.sent_at }
}

export mutation send(
  user: User,
  edit db: State,
  edit tx: Tx,
  count_id: Text,
  whereabouts: Whereabouts,
) {
  _ = db.own_decoy_to_change(user, count_id, if whereabouts is :home { :go_home } else { :arrive })
  db.put_check_in(count_id, user.id, CheckIn { whereabouts, sent_at: tx.now })
}
