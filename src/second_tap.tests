// A decoy who taps the same point of their phone again never says the opposite. These need a
// layout, so they run in Chromium.
import test_tabs { BrowserTab, css }
import server/scenarios { wait }
import ./decoys
import ./harbor { Actor, Harbor, at_night }
import ./main { play }

with scenarios, test_tabs

const at_spot = "I'm at my spot"
const home = "I'm home safe"

fn open_phone(count: Harbor, decoy: Actor, width: Int = 390) -> BrowserTab {
  phone = decoy.client.open_tab("/counts/{count.id}")
  phone.resize(width, 800)
  phone
}

fn tap_middle(phone: BrowserTab, button: Str) {
  box = phone.bounding_box(button)
  phone.point_at(button, box.width / 2.0, box.height / 2.0)
  tap_again(phone)
}

// This presses whatever is now under the last tap.
fn tap_again(phone: BrowserTab) {
  phone.pointer_down()
  phone.pointer_up()
}

fn statuses(office: BrowserTab) -> List<Text> {
  wait(10s)
  office.texts(css("tbody .status"))
}

test "a second tap on checking in doesn't say that the decoy is home" {
  set_time_limit(2m)
  play(() => {
    count = at_night()
    phone = open_phone(count, count.cy)
    phone.set_network(each(:ok, :late_request(3s), :late_reply(3s)))
    tap_middle(phone, at_spot)
    for gap in [600ms, 5s] {
      wait(gap)
      tap_again(phone)
      expect count.cora.send(Server.decoys.list(count.id))[0].last_heard?.whereabouts != :home
    }

    office = count.cora.open_tab("/counts/{count.id}/decoys")
    expect statuses(office) == ["At the spot", "Not checked in"]
    office.click("More for cy")
    office.click("Remove decoy")
    expect office.has_text(css("dialog"), "cy reached \"Steps\"")
  })
}

test "a second tap on getting home doesn't check the decoy in, though they still can" {
  set_time_limit(2m)
  play(() => {
    count = at_night()
    (phone, office) =
      (open_phone(count, count.cy), count.cora.open_tab("/counts/{count.id}/decoys"))
    phone.click(at_spot)
    tap_middle(phone, home)
    wait(1s)
    tap_again(phone)
    open_phone(count, count.di).click(home)
    expect statuses(office) == ["Home safe", "Home safe"]
    phone.click(at_spot)
    expect statuses(office) == ["At the spot", "Home safe"]
  })
}
