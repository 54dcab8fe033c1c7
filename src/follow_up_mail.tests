import server/scenarios { checkpoint, kill, last_as_reply, set_peer, start, wait }
import ./main { play }
import ./people
import ./scenes { advance, mailed, under_way }

test "opening the follow-up mails a link to each decoy who can sign in" with scenarios {
  play(() => {
    count = under_way()
    count.cora.send(Server.people.set_disabled(count.cy_id, true))
    since = checkpoint()
    advance(count.cora, count.id)
    wait(1m)

    sent = ["ann", "bo", "cy", "di"].map(name => since.outgoing_calls("MAIL {name}@example.com"))
    expect sent.map(mails => Int(mails.size)) == [0, 0, 0, 1]
    text = copy last_as_reply(sent[3]).body
    expect text.contains("https://app.example/counts/{count.id}")
      and not text.contains("Ticket hall")
  })
}

test "the mail comes from the app by name, and ends in the link" with scenarios {
  play(() => {
    (count, since) = (under_way(), checkpoint())
    advance(count.cora, count.id)
    wait(1m)
    mail = copy since.outgoing_calls("MAIL cy@example.com")[0]
    expect mail.header("from") == "Night Count <app@example.com>"
    expect mail.header("to") == "cy@example.com"
    expect mail.header("subject") == "One question about last night"
    expect mail.body.lines() == [
      "Thank you for helping with Winter count. Did a team count you? Tell us here:",
      "",
      "https://app.example/counts/{count.id}",
    ]
  })
}

test "it waits through an outage and a restart, unless the count has closed by then"
    with scenarios {
  is_closed = each(false, true)
  play(() => {
    count = under_way()
    set_peer("smtp", :down)
    advance(count.cora, count.id)
    count.send_totals(6, 4)
    if is_closed { advance(count.cora, count.id) }
    wait(1m)
    kill()
    since = checkpoint()
    set_peer("smtp", :ok)
    start([])
    wait(20m)
    expect mailed(since).join(" ") == if is_closed { "" } else { "cy di" }
  })
}
