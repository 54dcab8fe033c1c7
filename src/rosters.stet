// Setting up a count from a roster.
import calls { Seen }
import server/backend { After, Tx, User }
import server/members
import ../share/duty
import ./account_mail
import ./admission
import ./decoys { Position }
import ./job_mail
import ./roster_people { Site }
import ./roster_preview
import ./roster_types { NewJob, Preview }
import ./rows { Zone }
import ./state { database, State }
import ./teams

// secrecy.stet can't call a query that uses a port, so keep all the logic in roster_preview.of.
export query preview(user: User, count_id: Text, roster: Text) -> Preview {
  accounts = database.members()
  site = Site { accounts, can_send_mail: account_mail.can_send() }
  roster_preview.of(user, database.state(), site, count_id, roster)
}

// `seen` is the preview's fingerprint. Checking the mail settings needs a port, so this returns
// `After`, and Import's `save` is the transaction.
export mutation add(_: User, count_id: Text, roster: Text, seen: Seen<Text>) -> After<Import, ()> {
  After(Import { count_id, roster, seen, can_send_mail: account_mail.can_send() })
}

const has_changed = "Something has changed since the preview, so nothing was imported."

pub data Import { count_id: Text, roster: Text, seen: Seen<Text>, can_send_mail: Bool }

pub Import is backend.Change {
  fn save(self, user: User, edit db: State, edit tx: Tx) {
    claim if succeeds {
      (old db).may_run(user, @count_id) and (old db).is_open(@count_id)
    }

    claim if succeeds {
      last roster_preview.of returned fresh
        and fresh.fingerprint == @seen.value
        and fresh.lists.problems.is_empty()
    }

    claim db.only_adds_to(old db, @count_id)

    site = Site { accounts: tx.members, can_send_mail: @can_send_mail }
    Preview { lists, fingerprint, .. } = roster_preview.of(user, db, site, @count_id, @roster)
    @seen.check_unchanged(fingerprint, message: has_changed)
    if not lists.problems.is_empty() {
      fail calls.invalid("A roster that has a problem can't be imported.")
    }

    // From here on only the lists are read, and never the roster.
    for zone in lists.zones {
      invariant db.only_adds_to(old db, @count_id)

      db.zones.insert((@count_id, tx.new_id()), Zone { name: zone.name, route: zone.route })
    }

    for invitee in lists.invitations {
      invariant db.only_adds_to(old db, @count_id)

      // This permission covers nobody else's account, so it can only add a new one.
      member = admission.invite(edit db, edit tx, invitee.email, members.as_self())
      db.names.insert(member.id, invitee.name)
    }

    for job in lists.jobs {
      invariant db.only_adds_to(old db, @count_id)

      give(job, user, edit db, edit tx, @count_id)
    }
  }
}

// This calls the mutations that give a job by hand, so it can't do what they'd refuse.
fn give(job: NewJob, user: User, edit db: State, edit tx: Tx, count_id: Text) {
  [zone_id] =
    db.zone_ids_named(count_id, job.zone) else panic("the preview found or listed one zone")
  person = tx.members.by_name(job.email) else panic("they had an account, or were just invited")
  match duty.of(job.spot) {
    :counter => teams.add(user, edit db, edit tx, count_id, zone_id, person.id)
    :decoy(spot) =>
      decoys.place(user, edit db, edit tx, count_id, person.id, Position { zone_id, spot })
  }

  job_mail.tell(edit tx, count_id, person.id)
}
