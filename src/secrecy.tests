// Each test plays a scene twice, changing only a secret, and fails if any query or mutation then
// sends an outsider something different.
import server/scenarios
import server/two_worlds
import ./account { joined }
import ./decoys { Position }
import ./main { play }
import ./people { invited }
import ./scenes { first_answer, next_morning, send_totals, under_way }
import ./check_ins

test "counters and other decoys can't tell that a decoy is in place" with scenarios {
  set_time_limit(10m)
  two_worlds.run(play, worlds => {
    (count, (ed, ed_id)) = (under_way(), invited("ed"))
    placing =
      Server.decoys.place(count.id, ed_id, Position { zone_id: count.harbor, spot: "Steps" })
    _ = worlds.secretly(owner: count.cora, outsiders: [count.ann, count.cy], () => {
      count.cora.send(placing)
      ed.post_call(Server.check_ins.send(count.id, :at_spot))
    })
  })
}

test "nobody else can tell what a decoy answered, even a counter who has been promoted"
    with scenarios {
  set_time_limit(10m)
  two_worlds.run(play, worlds => {
    count = next_morning()
    send_totals(count, 6, 4)
    count.cora.send(Server.people.set_role(count.ann_id, :coordinator))
    _ = worlds.secretly(
      owner: count.cora,
      outsiders: [count.ann, count.bo, count.di, joined("mal")],
      () => count.cy.post_call(first_answer(count.id, :missed, "They walked past.")),
    )
  })
}
