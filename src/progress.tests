import tasks
import test_tabs { css }
import server/scenarios
import ./account { joined, signed_in }
import ./main { play }
import ./people { invited }
import ./scenes { new_count, standing }

test "a coordinator takes a count through its stages" with scenarios, test_tabs {
  play(() => {
    cora = signed_in("admin")
    tab = cora.open_tab("/counts/{new_count(cora)}")
    current = css("[aria-current=step]")
    tab.click("Start the night")
    tab.click("Cancel")
    expect tab.texts(current) == ["Planning"]

    for (button, stage) in [
      ("Start the night", "Count night"), ("Open the follow-up", "Follow-up"),
    ] {
      tab.click(button)
      tab.click("Yes, go ahead")
      expect tab.texts(current) == [stage]
    }
  })
}

test "two coordinators who press at once move a count on by one stage" with scenarios {
  play(() => {
    coordinators = [signed_in("admin"), invited("cora", :coordinator).0]
    id = new_count(coordinators[0])
    starting = Server.progress.advance(id, Seen.of(standing(coordinators[0], id)))
    replies = tasks.map_index(2, i => coordinators[i].post_call(starting))
    expect replies.count(reply => reply.status() == 200) == 1
    expect standing(coordinators[0], id).stage is :night
    expect joined("mal").send(starting) fails e and e.kind is :forbidden
  })
}
