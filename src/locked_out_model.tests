// Whatever has happened to someone's account, they're marked just if they can't get in. This has no
// rule of its own to compare with. Each person really tries their link and their password.
import server/scenarios { Checkpoint, anonymous, checkpoint, day, hour, wait }
import ./account
import ./main { play }
import ./people { id_of, invitee }
import ./reset
import ./scenes { Scene, importing, planned }
import ./volunteers

type Event =
  | nothing
  | invited_again
  | listed_again
  | accepts
  | disabled
  | enabled
  | paused
  | withdrawn

type Days = Int where 0 <= it <= 5

data History { is_from_roster: Bool, events: [Event; 3] }
data Recruit { id: Text, name: Text }

fn roster_for(name: Str) -> Text {
  "zone,name,email,job\nHarbor,{name},{name}@example.com,counter"
}

fn recruit(count: Scene, name: Str, is_from_roster: Bool) -> Recruit {
  if is_from_roster {
    count.import_now(roster_for(name))
  } else {
    count.place(invitee(count.cora, name), "Steps")
  }

  Recruit { id: id_of(count.cora, name), name }
}

fn Recruit.open_newest_link(self, since: Checkpoint) {
  mails = since.outgoing_calls("MAIL {@name}@")
  code = mails.filter_map(mail => mail.body.lines()[0].cut('#').1.map(it => Text(it))).last()
    else panic("they were invited")
  _ = anonymous().post_call(Server.reset.set_password(code, "a-password"))
}

// Some of these are refused, such as withdrawing an invitation that has been accepted.
fn Recruit.undergo(self, event: Event, count: Scene, since: Checkpoint) {
  cora = count.cora
  match event {
    :nothing => {}
    :invited_again =>
      _ = cora.post_call(Server.people.invite(@name, "{@name}@example.com", :volunteer))
    :listed_again => _ = cora.post_call(importing(count.cora, count.id, roster_for(@name)))
    :accepts => @open_newest_link(since)
    :disabled => _ = cora.post_call(Server.people.set_disabled(@id, true))
    :enabled => _ = cora.post_call(Server.people.set_disabled(@id, false))
    :paused => for step in [Event.disabled, Event.enabled] { @undergo(step, count, since) }
    :withdrawn => _ = cora.post_call(Server.people.withdraw(@id))
  }
}

// An address that's invited after a withdrawal has a new account, and not the one with this job.
fn Recruit.gets_in(self, count: Scene, since: Checkpoint) -> Bool {
  @open_newest_link(since)
  signing_in = Server.account.sign_in("{@name}@example.com", "a-password")
  anonymous().post_call(signing_in).status() == 200 and id_of(count.cora, @name) == @id
}

fn check_marks(histories: [History], gaps: [Days; 3]) {
  play(() => {
    (count, since) = (planned(:no_jobs), checkpoint())
    var recruits = List<Recruit>()
    for i, history in histories {
      recruits.push(recruit(count, "p{i}", history.is_from_roster))
    }

    wait(hour)
    for round, days in gaps {
      for i, person in recruits { person.undergo(histories[i].events[round], count, since) }
      wait(day * days + hour)
    }

    marked = count.cora.send(Server.volunteers.locked_out(count.id)).map(person => person.id)
    for person in recruits { expect marked.has(person.id) != person.gets_in(count, since) }
  })
}

test "just those who can't get in are marked" (histories: [History; 8], gaps: [Days; 3])
    with scenarios {
  set_time_limit(5m)
  check_marks(histories, gaps)
}

test "that holds after any one event, in the invitation's week and after it" with scenarios {
  set_time_limit(2m)
  (is_from_roster, days) = (each(false, true), each(0, 2, 5))
  histories =
    Event.all.map(event => History { is_from_roster, events: [:nothing, event, :nothing] })
  check_marks(histories, [5, days, 0])
}
