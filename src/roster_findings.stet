// Adds up what's found in a roster's rows, and makes the preview of it.
import ./roster_people { NamedPerson, Recruit }
import ./roster_rows { Row, Swallowed, tidy }
import ./roster_types { Lists, Preview, Remark }
import ./roster_zones { NamedZone }
import ./zones { ZoneDetails }

// The maps are by a zone's name and by address, so that each counts once.
pub data Findings {
  zones: Map<Text, ZoneDetails> = Map(),
  recruits: Map<Text, Recruit> = Map(),
  people_in_place: Set<Text> = Set(),
  zone_rows_in_place: Int = 0,
  problems: List<Remark> = [],
  worth_a_look: List<Remark> = [],
}

pub fn Findings.add_zone(edit self, details: ZoneDetails) {
  if not @zones.has(details.name) or not details.route.is_empty() { @zones[details.name] = details }
}

pub fn Findings.add_person(edit self, person: NamedPerson, recruit: Recruit?) {
  match recruit {
    some(new) => @recruits[person.key] = new
    none => _ = @people_in_place.add(person.key)
  }
}

// The same text could be a cell that was quoted on purpose, so these aren't problems.
pub fn Findings.point_out_quotes(edit self, suspects: [(Int, Swallowed)]) {
  for (row, what) in suspects { @worth_a_look.push(Remark { row, text: warning(what) }) }
}

table warning(what: Swallowed) -> Str {
  :later_rows  => "A cell has more than one line. Stray quotes may have swallowed the rows after this one."
  :later_cells => "A cell starts with a comma or a tab. Stray quotes may have swallowed the cells after it."
}

pub fn Findings.point_out_differences(edit self, row: Row, zone: NamedZone, person: NamedPerson) {
  if zone is :saved(_, saved) and differs(row.route, saved.route) {
    kept = if saved.route.is_blank() { "no route" } else { "the route “{saved.route}”" }
    @point_out(row, "{saved.name} is saved with {kept}, and stays that way.")
  }

  if not row.email.is_empty() and differs(row.name, person.name) {
    verb = if person.member is none { "will be invited" } else { "is saved" }
    @point_out(row, "{row.name} {verb} as {person.name}.")
  }
}

fn differs(cell: Str, kept: Str) -> Bool { not cell.is_empty() and cell != tidy(kept) }

fn Findings.point_out(edit self, row: Row, text: Str) {
  @worth_a_look.push(Remark { row: row.number, text })
}

// A counter who is a coordinator can see the new accounts and their ids. So people go by address,
// and nothing about those follows the roster's own order, which may have the decoys together.
pub fn Findings.into_preview(self) -> Preview {
  recruits = @recruits.keys().sorted().map(key => copy @recruits[key])
  lists = Lists {
    zones: @zones.values(),
    invitations: recruits.filter_map(recruit => recruit.invitation),
    jobs: recruits.map(recruit => recruit.job),
    problems: @problems,
  }

  Preview {
    fingerprint: lists.fingerprint(),
    lists,
    rows_in_place: @people_in_place.size + @zone_rows_in_place,
    differences: @worth_a_look.sorted_by(remark => remark.row),
  }
}
