// However a name is spelled, and whichever way it comes in, a zone is only added or renamed if no
// other has the same words. This starts from a count that has twins already.
import calls { Edit }
import server/scenarios { TestClient }
import ./first_release { play_upgraded, winter }
import ./scenes { importing, new_count, new_zone }
import ./zones { ZoneDetails }

table Words       | spaced: Str {
  north_park      | "North Park"
  northpark       | "NorthPark"
  north_park_east | "North Park East"
}

table Gap     | text: Str {
  space       | " "
  tab         | "\t"
  line_break  | "\n"
  no_break    | "\u{a0}"
  narrow      | "\u{202f}"
  em          | "\u{2003}"
  ideographic | "\u{3000}"
}

data Spelling { words: Words, gap: Gap, more: Gap?, is_loud: Bool }

type Way = by_hand | copied | imported | renamed(position: u8)

fn Spelling.text(self) -> Text {
  name = @words.spaced.replace(" ", "{@gap.text}{@more?.text else ""}")
  if @is_loud { name.upper_ascii() } else { name }
}

// Returns whether it was accepted.
fn try_name(cora: TestClient, way: Way, name: Str) -> Bool {
  details = ZoneDetails { name }
  reply = match way {
    :by_hand => cora.post_call(Server.zones.add(winter, details))
    :copied => {
      source = new_count(cora)
      _ = new_zone(cora, source, name)
      cora.post_call(Server.zones.copy_from(winter, source))
    }
    :imported => cora.post_call(importing(cora, winter, "zone\n\"{name}\""))
    :renamed(position) => {
      listed = cora.send(Server.zones.list(winter))
      zone = listed[Int(position) % listed.size]
      cora.post_call(Server.zones.update(winter, zone.id, Edit.of(zone.details, details)))
    }
  }

  expect reply.status() is 200 | 400
  reply.status() == 200
}

test "no new zone has another's words, and no other name is refused" (steps: [(Way, Spelling); 10])
    with scenarios {
  set_time_limit(2m)
  play_upgraded(:planning, cora => {
    var words_of = Map<Text, Words>()
    for name in ["North Park", "North  Park"] { words_of[name] = :north_park }
    for (way, spelling) in steps {
      name = spelling.text()
      words_of[name] = spelling.words
      var names = cora.send(Server.zones.list(winter)).map(zone => Text(zone.details.name))
      namesakes = names.count(other => words_of[other] == spelling.words)
      is_accepted = match way {
        :by_hand => namesakes == 0
        :copied => true
        :imported => namesakes <= 1
        :renamed(position) => {
          was = names[Int(position) % names.size]
          was == name or names.all(other => other == was or words_of[other] != spelling.words)
        }
      }

      expect try_name(cora, way, name) == is_accepted
      if way is :renamed(position) {
        if is_accepted { names[Int(position) % names.size] = name }
      } else if namesakes == 0 {
        names.push(name)
      }

      expect cora.send(Server.zones.list(winter)).map(zone => Text(zone.details.name)).sorted()
        == names.sorted()
    }
  })
}
