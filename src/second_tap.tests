// A decoy who taps the same point of their phone again never says the opposite. The tests that need
// a layout run in Chromium.
import calls { Edit }
import test_tabs { BoundingBox, BrowserTab, css }
import server/scenarios { TestClient, wait }
import ./decoys
import ./main { play }
import ./scenes { Scene, advance, under_way }

with scenarios, test_tabs

const at_spot = "I'm at my spot"
const home = "I'm home safe"

fn open_phone(count: Scene, decoy: TestClient, width: Int = 390) -> BrowserTab {
  phone = decoy.open_tab("/counts/{count.id}")
  phone.resize(width, 800)
  phone
}

fn tap_middle(phone: BrowserTab, button: Str) {
  box = phone.bounding_box(button)
  phone.point_at(button, box.width / 2.0, box.height / 2.0)
  tap_again(phone)
}

// This presses whatever is now under the last tap.
fn tap_again(phone: BrowserTab) {
  phone.pointer_down()
  phone.pointer_up()
}

fn statuses(office: BrowserTab) -> List<Text> {
  wait(10s)
  office.texts(css("tbody .status"))
}

test "a second tap on checking in doesn't say that the decoy is home" {
  set_time_limit(2m)
  play(() => {
    count = under_way(:one_zone)
    phone = open_phone(count, count.cy)
    phone.set_network(each(:ok, :late_request(3s), :late_reply(3s)))
    tap_middle(phone, at_spot)
    for gap in [600ms, 5s] {
      wait(gap)
      tap_again(phone)
      expect count.cora.send(Server.decoys.list(count.id))[0].last_heard?.whereabouts != :home
    }

    office = count.cora.open_tab("/counts/{count.id}/decoys")
    expect statuses(office) == ["At the spot", "Not checked in"]
    office.click("More for cy")
    office.click("Remove decoy")
    expect office.has_text(css("dialog"), "cy reached \"Pier bench\"")
  })
}

test "a second tap on getting home doesn't check the decoy in, though they still can" {
  set_time_limit(2m)
  play(() => {
    count = under_way(:one_zone)
    (phone, office) =
      (open_phone(count, count.cy), count.cora.open_tab("/counts/{count.id}/decoys"))
    phone.click(at_spot)
    tap_middle(phone, home)
    wait(1s)
    tap_again(phone)
    open_phone(count, count.di).click(home)
    expect statuses(office) == ["Home safe", "Home safe"]
    phone.click(at_spot)
    expect statuses(office) == ["At the spot", "Home safe"]
  })
}

test "nor does a second press of a key, since the focus doesn't pass to the other button" {
  (button, status) = each((at_spot, "At the spot"), (home, "Home safe"))
  play(() => {
    count = under_way(:one_zone)
    phone = open_phone(count, count.cy)
    phone.press_in(button, "enter")
    for _ in 0..2 {
      wait(1s)
      phone.press("enter")
      expect phone.is_visible(status)
    }
  })
}

// Wherever each button has been drawn. A page scrolls, and the text above the buttons can be of any
// length, so a tap could land at any height. Only how far across they are can keep them apart.
data Places { of_at_spot: List<BoundingBox> = [], of_home: List<BoundingBox> = [] }

fn Places.look(edit self, phone: BrowserTab) {
  wait(1s)
  if phone.is_visible(at_spot) { @of_at_spot.push(phone.bounding_box(at_spot)) }
  if phone.is_visible(home) { @of_home.push(phone.bounding_box(home)) }
  for one in @of_at_spot {
    for other in @of_home {
      expect one.x + one.width < other.x or other.x + other.width < one.x
    }
  }
}

// This looks while the press is on its way, and once it has been answered.
fn Places.press(edit self, phone: BrowserTab, button: Str) {
  phone.set_network(:late_reply(3s), optional: true)
  phone.click(button)
  @look(phone)
  wait(3s)
  @look(phone)
}

test "whatever happens, neither button is ever drawn where a tap on the other could land" {
  set_time_limit(3m)
  width = each(320, 390, 1_280)
  play(() => {
    count = under_way(:one_zone)
    phone = open_phone(count, count.cy, width)
    var places = Places {}
    places.look(phone)
    for button in [home, at_spot, home, at_spot] { places.press(phone, button) }

    far_off = Edit.of(count.at("Pier bench"), count.at("Under the bridge. ".repeat(16)))
    _ = count.cora.send(Server.decoys.move(count.id, count.cy_id, far_off))
    wait(5s)
    places.look(phone)
    places.press(phone, at_spot)
    expect phone.has_text(css("body"), "changed") and phone.is_visible("At an earlier spot")
    places.press(phone, at_spot)
    expect phone.is_visible("At the spot") and not phone.overflows_horizontally(css("html"))

    // The follow-up may open between two taps.
    advance(count.cora, count.id)
    wait(5s)
    places.look(phone)
    places.press(phone, home)
    expect phone.is_visible("Home safe")
  })
}
