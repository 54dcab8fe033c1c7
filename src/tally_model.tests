// Compares a counter's tally with a plain model, on generated steps. Nobody whom they've counted
// may be lost between their phone and the server.
import test_tabs { BrowserTab }
import server/scenarios { wait }
import ./main { play }
import ./scenes { under_way }
import ./teams

// What someone might type, and the number that they mean by it.
table Typing    | text: Str | people: Int? {
  zero          | "0"       | 0
  plain         | "41"      | 41
  space_after   | "41 "     | 41
  space_before  | " 7"      | 7
  zero_before   | "07"      | 7
  grouped       | "1,200"   | 1_200
  arabic_digits | "٤١"      | 41
  largest       | "99999"   | 99_999
  too_large     | "100000"  | none
  negative      | "-1"      | none
  mistyped      | "41o"     | none
}

// Why a send has no answer yet.
type Trouble = short_outage | long_outage | lost_reply

type Step = one_more | one_fewer | type_in(Typing) | reload | send | count_while_sending(Trouble)

// A mistake stays in the field, for the counter to correct.
data ModelTally { people: Int? = none, mistake: Typing? = none, sent: Int? = none }

fn ModelTally.press(edit self, phone: BrowserTab, button: Str, change: Int) {
  phone.click(button)
  people = (@people else 0) + change
  if @mistake is none and 0 <= people <= 99_999 {
    @people = people
    expect phone.value("People counted") == "{people}"
  }
}

fn ModelTally.count_while_sending(edit self, phone: BrowserTab, trouble: Trouble) {
  sending = copy @people else return
  phone.set_network(if trouble is :lost_reply { :lost_reply(1) } else { :offline })
  phone.press_in("People counted", "enter")
  for _ in 0..3 { @press(phone, "One more", 1) }
  @press(phone, "One fewer", -1)

  // The page gives up after 30 seconds.
  wait(if trouble is :long_outage { 1m } else { 5s })
  phone.set_network(:ok)
  wait(30s)
  if trouble is not :long_outage { @sent = sending }
}

fn ModelTally.take_step(edit self, phone: BrowserTab, step: Step) {
  match step {
    :one_more => @press(phone, "One more", 1)
    :one_fewer => @press(phone, "One fewer", -1)
    :type_in(typing) => {
      phone.type("People counted", typing.text)
      @people = typing.people
      @mistake = if typing.people is none { typing } else { none }
    }
    :count_while_sending(trouble) => @count_while_sending(phone, trouble)
    :reload => phone.reload()
    :send => {
      phone.press_in("People counted", "enter")
      if @people is not none { @sent = @people }
    }
  }
}

fn check_tally(steps: List<Step>) {
  play(() => {
    count = under_way()
    phone = count.ann.open_tab("/counts/{count.id}")
    var model = ModelTally {}
    for step in steps + [:send] {
      model.take_step(phone, step)
      wait(1s)

      saved = count.ann.send(Server.teams.own_zone(count.id))?.total
      expect saved.map(total => Int(total.people)) == model.sent
      if model.mistake is some(typing) { expect phone.value("People counted") == typing.text }
      expect phone.is_visible("Not sent yet")
        == (model.mistake is not none or model.people != model.sent)
    }
  })
}

// A quick run draws only short lists, so this takes an array.
test "a counter's tally agrees with a plain model" (steps: [Step; 12]) with scenarios, test_tabs {
  set_time_limit(5m)
  check_tally(steps)
}

test "each button goes on from whatever was typed" with scenarios, test_tabs {
  set_time_limit(2m)
  button = each(Step.one_more, Step.one_fewer)
  check_tally(Typing.all.flat_map(typing => [Step.type_in(typing), button, :send]))
}

test "no press is lost while a send has no answer, even if the page then reloads"
    with scenarios, test_tabs {
  set_time_limit(2m)
  check_tally([:one_more, :count_while_sending(each(Trouble.all)), :reload])
}
