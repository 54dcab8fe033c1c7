import test_tabs { css, open_tab }
import server/scenarios { wait }
import ./account { joined, sign_in_by_form }
import ./decoys
import ./main { play }
import ./scenes { advance, first_answer, next_morning, under_way }

test "a decoy answers and changes their mind, and the coordinator sees it"
    with scenarios, test_tabs {
  play(() => {
    count = next_morning()
    (phone, office) = (count.cy.open_tab("/"), count.cora.open_tab("/counts/{count.id}/decoys"))
    expect phone.is_visible("Your answer is needed")
    phone.click("Winter count")
    phone.click("Send my answer")
    expect phone.is_visible("Choose one of the answers.")

    phone.click("Yes, a team counted me")
    phone.type("What happened? (optional)", "Torches at 2.")
    phone.click("Send my answer")
    wait(5s)  // Another person's change takes a moment to reach a page.
    expect office.texts(css("tbody tr")) == [
      "cy Harbor Pier bench Not checked in Counted Torches at 2.",
      "di Station Ticket hall Not checked in No answer",
    ]

    phone.click("Change my answer")
    phone.click("I'm not sure")
    phone.click("Send my answer")
    expect phone.texts(css(".choice strong, .choice small")) == ["I'm not sure", "Torches at 2."]
    wait(5s)
    expect office.texts(css("tbody .badge")) == ["Not sure", "No answer"]
    phone.visit("/")
    expect not phone.is_visible("Your answer is needed")
  })
}

test "a decoy who follows the mailed link signs in, and lands on the form"
    with scenarios, test_tabs {
  play(() => {
    phone = open_tab("/counts/{next_morning().id}")
    expect phone.is_visible("How many people did the count miss?")
    sign_in_by_form(phone, "cy", "a-password")
    expect phone.is_visible("Did a team count you?")
  })
}

test "an answer is saved, whatever the network does" with scenarios, test_tabs {
  play(() => {
    count = next_morning()
    phone = count.cy.open_tab("/counts/{count.id}")
    phone.click("No, they missed me")
    phone.set_network(each(:lost_request(1), :lost_reply(1), :repeat(5s)))
    phone.click("Send my answer")
    wait(45s)
    expect phone.is_visible("Thank you. Your answer is in.")
    expect count.cy.send(Server.decoys.own(count.id))?.response.answer == :missed
  })
}

test "an answer is saved once, even if the server crashes or its disk fails" with scenarios {
  set_time_limit(5m)
  play(() => {
    count = next_morning()
    same_call = count.cy.with_header("idempotency-key", "first-answer")
    _ = simulate(() => same_call.post_call(first_answer(count.id, :missed)))
    _ = same_call.send(first_answer(count.id, :missed))
    expect count.cy.send(Server.decoys.own(count.id))?.response.answer == :missed
  })
}

test "only a decoy answers, in the follow-up, and not from a stale screen" with scenarios {
  play(() => {
    count = under_way()
    answering = first_answer(count.id, :counted)
    expect count.cy.send(answering) fails e
      and e.message == "You can answer once the follow-up is open."

    advance(count.cora, count.id)
    for other in [copy count.ann, copy count.cora] {
      expect other.send(answering) fails e and e.message == "You aren't a decoy in this count."
    }

    expect joined("mal").send(answering) fails e and e.kind is :not_found
    _ = count.cy.send(answering)
    expect count.cy.send(first_answer(count.id, :missed)) fails e and e.code == "changed_elsewhere"
  })
}
