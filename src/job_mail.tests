import server/scenarios { checkpoint, kill, set_peer, start, wait }
import ./main { play }
import ./people
import ./sample_rosters { usual }
import ./scenes { advance, first_total, mailed, planned }

test "everyone who gets a job from an import is sent the same mail" with scenarios {
  play(() => {
    (count, since) = (planned(:no_jobs), checkpoint())
    count.import_now(usual)
    wait(1m)
    (invitations, notices) = (
      since.outgoing_calls("MAIL ").filter(mail => mail.body.contains("/reset#")),
      since.outgoing_calls("MAIL ").filter(mail => not mail.body.contains("/reset#")),
    )
    expect invitations.map(mail => mail.header("subject")) == ["You're invited", "You're invited"]
    expect notices.size == 4
    for notice in notices {
      expect notice.header("subject") == "You're helping with a count"
      expect notice.body.lines() == [
        "You're helping with Winter count, on the night of Monday, March 1, 2027. Sign in to see what to do:",
        "",
        "https://app.example/counts/{count.id}",
      ]
    }
  })
}

test "a job that's given by hand sends no mail" with scenarios {
  play(() => {
    (count, since) = (planned(:no_jobs), checkpoint())
    count.put_on_team(count.ann_id)
    count.place(count.cy_id, "Steps")

    expect mailed(since).is_empty()
  })
}

test "mail waits through an outage and a restart, unless its news is stale by then" with scenarios {
  is_closed = each(false, true)
  play(() => {
    count = planned(:no_jobs)
    set_peer("smtp", :down)
    count.import_now("""
      zone,email,job,spot
      Harbor,ann@example.com,counter
      Harbor,bo@example.com,counter
      Harbor,cy@example.com,decoy,Steps
      Harbor,di@example.com,decoy,Pier
      """)
    count.cora.send(Server.people.set_disabled(count.bo_id, true))
    count.remove_decoy(count.cy_id, "Steps")
    if is_closed {
      for _ in 0..2 { advance(count.cora, count.id) }
      _ = count.cora.send(first_total(count.id, count.harbor, 0))
      advance(count.cora, count.id)
    }

    wait(1m)
    kill()
    since = checkpoint()
    set_peer("smtp", :ok)
    start([])
    wait(20m)
    expect mailed(since).join(" ") == if is_closed { "" } else { "ann di" }
  })
}
