// Generated rosters are previewed and imported as a count goes on, and compared with a plain model
// that's written from the rules in NOTES.md and README.md. It compares every row with every other.
import calls { Seen }
import server/scenarios { checkpoint }
import ../share/stages { Stage }
import ./decoys
import ./main { play }
import ./people { invited }
import ./roster_types
import ./scenes { Scene, advance, mailed, planned }

// Only Harbor is saved at first. Kim is a coordinator, and Ed and Flo have no accounts.
type Place = harbor | park | mall
type Who = ann | bo | cy | kim | ed | flo
type Way = east | west
type Part = counter | at_steps | at_pier

// How many commas follow the header's last cell. Only a sixth has text after it.
type Overrun = Int where 0 <= it <= 6

data Entry { who: Who, part: Part, nickname: Way? }
data Line { place: Place, route: Way?, entry: Entry?, is_loud: Bool, overrun: Overrun }

type Change = nothing | move_on | remove_decoys | disable_bo
data Step { lines: [Line; 5], then: Change }

data Model {
  stage: Stage = :planning,
  zones: Map<Place, (Text, Way?)> =
    Map.of([Place.harbor], place => (place, (Text("Harbor"), none))),
  names: Map<Who, Text> = Map.of([Who.ann, Who.bo, Who.cy, Who.kim], who => (who, Text(who.name))),
  jobs: Map<Who, (Place, Part)> = Map(),
  knows_a_spot: Set<Who> = Set(),
  is_bo_disabled: Bool = false,
}

fn Line.spell(self, word: Str) -> Text {
  if @is_loud { word.upper_ascii() } else { word }
}

fn Line.post(self) -> (Place, Part)? { (@place, (try @entry).part) }

fn Line.tail(self) -> Text {
  ",".repeat(@overrun) + if @overrun == 6 { "north" } else { "" }
}

fn Line.text(self) -> Text {
  zone = "{@spell(@place.name)},{@route?.name else ""}"
  Entry { who, part, nickname } = @entry else {
    return if @overrun == 0 { zone } else { "{zone},,,,{@tail()}" }
  }

  (job, spot) = if part is :counter { ("counter", "") } else { ("decoy", part.name) }
  "{zone},{nickname?.name else ""},{@spell("{who.name}@example.com")},{@spell(job)},{spot}{@tail()}"
}

fn roster_of(lines: [Line]) -> Text {
  "zone,route,name,email,job,spot\n" + lines.map(line => line.text()).join("\n")
}

fn Model.is_problem(self, line: Line, lines: [Line]) -> Bool {
  if line.overrun == 6 { return true }
  if not @zones.has(line.place) and line.route is not none {
    if lines.any(it => it.place == line.place and it.route is not none and it.route != line.route) {
      return true
    }
  }

  Entry { who, part, .. } = line.entry else return false
  theirs = lines.filter(it => it.entry?.who == who)
  if theirs.any(it => it.post() != line.post()) { return true }
  if @jobs.get(who) is some(post) { return post != (line.place, part) }
  if not @names.has(who) and theirs.all(it => it.entry?.nickname is none) { return true }
  if who is :kim or (who is :bo and @is_bo_disabled) { return true }
  if part is :counter { @knows_a_spot.has(who) } else { @stage is :follow_up }
}

fn Model.rows_in_place(self, lines: [Line]) -> Int {
  lines.count(line => line.entry is none and @zones.has(line.place))
    + Who.all.count(who => @jobs.has(who) and lines.any(line => line.entry?.who == who))
}

// Returns whom each mail goes to.
fn Model.add(edit self, lines: [Line]) -> List<Text> {
  var mail = List<Text>()
  for line in lines {
    if not @zones.has(line.place) {
      route = lines.first_where(it => it.place == line.place and it.route is not none)?.route
      @zones[line.place] = (line.spell(line.place.name), route)
    }

    Entry { who, part, nickname } = line.entry else continue
    if not @names.has(who) and nickname is some(name) {
      @names[who] = name.name
      mail.push(who.name)
    }

    if not @jobs.has(who) {
      @jobs[who] = (line.place, part)
      mail.push(who.name)
    }
  }

  mail.sorted()
}

// As `Scene.contents` has them.
fn Model.contents(self) -> List<Text> {
  zones = @zones.map((_, zone) => "{zone.0} ({zone.1?.name else ""})")
  jobs = @jobs.map((who, post) => {
    spot: Text = if post.1 is :counter { "" } else { " at {post.1.name}" }
    "{@zones[post.0].0}: {@names[who]}{spot}"
  })

  (zones + jobs).sorted()
}

fn listed_contents(lists: roster_types.Lists) -> List<Text> {
  lists.zones.map(zone => "{zone.name} ({zone.route})")
    + lists.jobs.map(job => "{job.zone}: {job.name}{job.spot.map(it => " at {it}") else ""}")
}

// Tries to import the lines, and returns those that have a problem.
fn Model.try_import(edit self, count: Scene, lines: [Line]) -> List<Int> {
  (roster, before, since) = (roster_of(lines), @contents(), checkpoint())
  preview = count.preview(roster)
  var bad = List<Int>()
  for i, line in lines {
    if @is_problem(line, lines) { bad.push(i) }
  }

  expect preview.lists.problems.map(problem => problem.row - 2) == bad
  if not bad.is_empty() {
    expect count.import_now(roster) fails e and e.message.contains("has a problem")
    expect count.contents() == before and mailed(since).is_empty()
    return bad
  }

  expect preview.rows_in_place == @rows_in_place(lines)
  (accounts, mail) = (@names.size, @add(lines))
  expect (before + listed_contents(preview.lists)).sorted() == @contents()
  expect preview.lists.invitations.size == @names.size - accounts
  for _ in 0..2 {
    count.import_now(roster)
    expect count.contents() == @contents()
    expect mailed(since).map(name => name.lower_ascii()).sorted() == mail
  }

  []
}

fn Model.change(edit self, count: Scene, change: Change) {
  match change {
    :move_on if @stage is :planning | :night => {
      advance(count.cora, count.id)
      @stage = if @stage is :planning { :night } else { :follow_up }
    }
    :remove_decoys if @stage is not :follow_up => {
      for decoy in count.cora.send(Server.decoys.list(count.id)) {
        count.cora.send(Server.decoys.remove(count.id, decoy.person_id, Seen.of(decoy.position)))
      }

      for who, post in @jobs {
        if post.1 is not :counter { _ = @knows_a_spot.add(who) }
      }

      @jobs.retain((_, post) => post.1 is :counter)
    }
    :disable_bo => {
      @is_bo_disabled = not @is_bo_disabled
      count.cora.send(Server.people.set_disabled(count.bo_id, @is_bo_disabled))
    }
    else => {}
  }

  _ = mailed(checkpoint())  // The follow-up's mail is no part of the next import's.
}

test "an import does what the rules say, and what its preview listed" (steps: [Step; 4])
    with scenarios {
  set_time_limit(5m)
  play(() => {
    (count, _) = (planned(:no_jobs), invited("kim", :coordinator))
    var model = Model {}
    for step in steps {
      // As a coordinator might, this drops the rows that have a problem and tries again.
      var lines: List<Line> = step.lines[..]
      loop {
        bad = model.try_import(count, lines)
        if bad.is_empty() { break }
        for i in reverse bad { _ = lines.remove(i) }
      }

      model.change(count, step.then)
    }
  })
}
