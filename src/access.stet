// Who may see and do what in a count. Its queries and mutations ask these functions, and don't test
// the user themselves. Accounts are apart from this: people.stet tests who may change one, and
// admission.stet says who can sign in.
part of state

pub type Job = counter | decoy

fn is_coordinator(user: User) -> Bool { user.role >= Role.coordinator.rank() }

pub fn check_coordinator(user: User) {
  if not is_coordinator(user) { fail calls.forbidden("Only a coordinator can do that.") }
}

pub fn State.own_job(self, user: User, count_id: Str) -> Job? {
  if @counters.has((count_id, user.id)) { return :counter }
  if @placements.has((count_id, user.id)) { return :decoy }
  none
}

// Returns none if there's no such count, or if the user has no part in it.
pub fn State.find_count(self, user: User, count_id: Str) -> Count? {
  if is_coordinator(user) or @own_job(user, count_id) is not none {
    @counts.get(count_id)
  } else {
    none
  }
}

// A stranger gets the same answer whether or not the count exists.
pub fn State.count(self, user: User, count_id: Str) -> Count {
  @find_count(user, count_id)
    else fail calls.not_found("That count doesn't exist, or you don't have a job in it.")
}

// A counter or a decoy who has been made a coordinator has just that job in their own count. One
// who has been a counter since its night started never runs it, since they'd judge their own total.
fn State.is_free_to_run(self, count_id: Str, person_id: Str) -> Bool {
  key: InCount = (count_id, person_id)
  not (@counters.has(key) or @placements.has(key) or @former_counters.has(key))
}

pub fn State.runs(self, user: User, count_id: Str) -> Bool {
  claim result == @may_run(user, count_id)

  is_coordinator(user) and @is_free_to_run(count_id, user.id)
}

pub fn State.count_to_run(self, user: User, count_id: Str) -> Count {
  claim succeeds == (@may_run(user, count_id) and @counts.row(count_id) is not none)

  check_coordinator(user)
  if @own_job(user, count_id) is some(job) {
    fail calls.forbidden("You're a {job.name} in this count, so another coordinator has to run it.")
  }

  if not @runs(user, count_id) {
    fail calls.forbidden(
      "You've been on a team in this count since its night started, so you can't run it."
    )
  }

  @count(user, count_id)
}

pub fn State.count_to_change(self, user: User, count_id: Str, action: Action) -> Count {
  count = @count_to_run(user, count_id)
  check_stage(count, action)
  count
}

fn check_stage(count: Count, action: Action) {
  if count.stage.refusal(action) is some(reason) { fail calls.forbidden(reason) }
}

// ## Jobs

pub fn State.own_zone_id(self, user: User, count_id: Str) -> Text? {
  _ = @count(user, count_id)
  @counters.get((count_id, user.id))?.zone_id
}

pub fn State.people_with_jobs(self, user: User, count_id: Str) -> Set<Text> {
  _ = @count_to_run(user, count_id)
  keys = @counters.all().under(count_id).keys() + @placements.all().under(count_id).keys()
  Set.of(keys.map(key => key.1))
}

// This asks for no user, so main.stet lets only the mail about a job call it.
pub fn State.has_job(self, count_id: Str, person_id: Str) -> Bool {
  @counters.has((count_id, person_id)) or @placements.has((count_id, person_id))
}

// Someone's job and where it is. Only a decoy has a spot.
pub data Post { zone_id: Text, spot: Spot? }

pub fn State.post_of(self, user: User, count_id: Str, person_id: Str) -> Post? {
  _ = @count_to_run(user, count_id)
  key: InCount = (count_id, person_id)
  if @counters.get(key) is some(counter) { return Post { zone_id: counter.zone_id, spot: none } }
  placement = try @placements.get(key)
  Post { zone_id: placement.zone_id, spot: placement.spot }
}

// The volunteers whose present or past part in a count keeps them from this job.
pub fn State.unavailable_for(self, user: User, count_id: Str, job: Job) -> Set<Text> {
  var ids = @people_with_jobs(user, count_id)
  if job is :counter {
    for key in @former_insiders.all().under(count_id).keys() { ids.add(key.1) }
  }

  ids
}

// A team that knew where to look would find too many decoys.
pub fn State.check_knows_no_spot(self, user: User, count_id: Str, person_id: Str, rank: Int) {
  claim if @may_run(user, count_id) and @is_open(count_id) {
    fails == @could_know_a_spot(count_id, person_id, rank)
  }

  _ = @count_to_run(user, count_id)
  key: InCount = (count_id, person_id)
  can_run = rank >= Role.coordinator.rank() and @is_free_to_run(count_id, person_id)
  if can_run or @placements.has(key) or @former_insiders.has(key) {
    fail calls.invalid(
      "That person could know where a decoy is, so can't be on a team in this count."
    )
  }
}

pub fn State.check_has_no_job(self, user: User, count_id: Str, person_id: Str) {
  _ = @count_to_run(user, count_id)
  if @counters.has((count_id, person_id)) {
    fail calls.invalid("That person is already on a team in this count.")
  }

  if @placements.has((count_id, person_id)) {
    fail calls.invalid("That person is already a decoy in this count.")
  }
}

// ## Totals

// Returns none if the zone has no total yet.
pub fn State.total_to_change(self, user: User, count_id: Str, zone_id: Str) -> Total? {
  if @own_zone_id(user, count_id) != zone_id and not @runs(user, count_id) {
    fail calls.forbidden("You can only send the total for your own zone.")
  }

  check_stage(@count(user, count_id), :send_total)
  _ = @zone(count_id, zone_id)
  @totals.get((count_id, zone_id))
}

// ## Decoys

// All that's saved about one decoy.
pub data Decoy { person_id: Text, placement: Placement, check_in: CheckIn?, reply: Reply? }

fn State.decoy(self, key: InCount, placement: Placement, with_check_in: Bool) -> Decoy {
  Decoy {
    person_id: key.1,
    placement,
    check_in: if with_check_in { @check_ins.get(key) } else { none },
    reply: @replies.get(key),
  }
}

// The walk and the claim's list are equal, since both are sorted and they have the same rows.
fn State.placements_in(self, count_id: Str) -> List<(InCount, Placement)> {
  spec wanted = @saved_placements(count_id)
  claim identical(result, wanted)

  found = @placements.all().under(count_id).to_list()
  prove found.strictly_sorted((a, b) => a.0 < b.0)
  prove @placements.entries().strictly_sorted((a, b) => a.0 < b.0)
  prove wanted.strictly_sorted((a, b) => a.0 < b.0)
  prove every row in found { row.0.0 == count_id and @placements.row(row.0) == row.1 }
  prove every row in found { @placements.entries().has(row) }
  prove every row in found { wanted.has(row) }
  prove every row in wanted { row.0.0 == count_id and @placements.row(row.0) == row.1 }
  prove every row in wanted { found.map(it => it.0).has(row.0) }
  prove every row in wanted { found.has(row) }
  proof same_members_sorted(found, wanted, (a, b) => a.0 < b.0)
  found
}

pub fn State.decoys(self, user: User, count_id: Str) -> List<Decoy> {
  claim succeeds == @may_see_results(user, count_id)
  claim if succeeds { identical(answers_of(result), @saved_answers(count_id)) }

  if @count(user, count_id).stage is not :closed and not @runs(user, count_id) {
    fail calls.forbidden("The decoys and the results are hidden until the count closes.")
  }

  // When a decoy came and went is only for those who look out for their safety.
  with_check_in = @runs(user, count_id)
  @placements_in(count_id).map(((key, placement)) => @decoy(key, placement, with_check_in))
}

pub fn State.own_decoy(self, user: User, count_id: Str) -> Decoy? {
  _ = @count(user, count_id)
  if @own_job(user, count_id) != :decoy { return none }
  @decoy((count_id, user.id), try @placements.get((count_id, user.id)), with_check_in: true)
}

pub fn State.own_decoy_to_change(self, user: User, count_id: Str, action: Action) -> Decoy {
  decoy = @own_decoy(user, count_id) else fail calls.forbidden("You aren't a decoy in this count.")
  check_stage(@count(user, count_id), action)
  decoy
}

pub fn State.has_yet_to_answer(self, user: User, count_id: Str) -> Bool {
  @own_job(user, count_id) == :decoy and not @replies.has((count_id, user.id))
}

pub fn State.decoys_in_zone(self, user: User, count_id: Str, zone_id: Str) -> Int {
  _ = @count_to_run(user, count_id)
  @placements.count_by(it => it.zone, (count_id, zone_id))
}

pub fn State.decoy_to_change(self, user: User, count_id: Str, person_id: Str) -> Decoy {
  _ = @count_to_change(user, count_id, :place_decoys)
  key: InCount = (count_id, person_id)
  placement = @placements.get(key) else fail calls.not_found("That decoy has been removed.")
  @decoy(key, placement, with_check_in: true)
}
