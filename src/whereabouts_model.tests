// Whatever a decoy and a coordinator do, the coordinator is told just what the decoy last said.
// This compares the screens with a plain model, on generated steps.
import calls { Edit }
import test_tabs { BrowserTab, css }
import server/scenarios { wait }
import ./decoys { Position }
import ./main { play }
import ./scenes { Scene, advance, under_way }

// Two of these differ only in their words, and two only in their zone.
type Place = pier | harbor_steps | station_steps

fn Place.position(self, count: Scene) -> Position {
  Position {
    zone_id: if self is :station_steps { count.station() } else { count.harbor },
    spot: if self is :pier { "Pier bench" } else { "Steps" },
  }
}

type Button = arrive | go_home
type Said = nothing | at(Place) | home

// The decoy may be moved, and may then press a button, perhaps before their phone has the news.
data Step { move_to: Place?, is_offline: Bool, button: Button? }

data ModelDecoy { place: Place = :pier, said: Said = :nothing }

fn ModelDecoy.take_step(edit self, count: Scene, phone: BrowserTab, step: Step) {
  if step.is_offline { phone.set_network(:offline) }
  shown = if step.is_offline { @place } else { step.move_to else @place }
  if step.move_to is some(place) {
    change = Edit.of(@place.position(count), place.position(count))
    _ = count.cora.send(Server.decoys.move(count.id, count.cy_id, change))
    @place = place
  }

  wait(3s)
  is_arriving = step.button == :arrive and @said != :at(shown)
  if is_arriving {
    phone.click("I'm at my spot")
  } else if step.button == :go_home and @said != :home {
    phone.click("I'm home safe")
    @said = :home
  }

  phone.set_network(:ok)
  wait(15s)
  if is_arriving and shown == @place {
    // The first press after a move only points it out.
    if phone.has_text(css("body"), "changed") { phone.click("I'm at my spot") }
    @said = :at(shown)
    wait(3s)
  }
}

fn ModelDecoy.status(self) -> Str {
  match @said {
    :nothing => "Not checked in"
    :at(place) if place == @place => "At the spot"
    :at(_) => "At an earlier spot"
    :home => "Home safe"
  }
}

test "a decoy is only ever shown where they said that they were" (steps: [Step; 6])
    with scenarios, test_tabs {
  set_time_limit(5m)
  play(() => {
    count = under_way()
    phone = count.cy.open_tab("/counts/{count.id}")
    office = count.cora.open_tab("/counts/{count.id}/decoys")
    var model = ModelDecoy {}
    for step in steps {
      model.take_step(count, phone, step)
      expect office.texts(css("tbody .status")) == [model.status(), "Not checked in"]
    }

    // A move mustn't make anyone forget that they're out.
    advance(count.cora, count.id)
    office.visit("/counts/{count.id}")
    expect office.is_visible("Not yet home safe: cy.") == (model.said is :at(_))
    office.click("Close the count")
    if model.said is :at(place) {
      expect office.has_text(css("dialog"), "cy reached \"{place.position(count).spot}\"")
    } else {
      expect not office.has_text(css("dialog"), "reached")
    }
  })
}
