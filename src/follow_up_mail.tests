import server/scenarios { checkpoint, last_as_reply, wait }
import ./main { play }
import ./people
import ./scenes { advance, under_way }

test "opening the follow-up mails a link to each decoy who can sign in" with scenarios {
  play(() => {
    count = under_way()
    count.cora.send(Server.people.set_disabled(count.cy_id, true))
    since = checkpoint()
    advance(count.cora, count.id)
    wait(1m)

    sent = ["ann", "bo", "cy", "di"].map(name => since.outgoing_calls("MAIL {name}@example.com"))
    expect sent.map(mails => Int(mails.size)) == [0, 0, 0, 1]
    text = copy last_as_reply(sent[3]).body
    expect text.contains("https://app.example/counts/{count.id}")
      and not text.contains("Ticket hall")
  })
}
