// Works out what a roster would add to a count, and what's wrong with it. This saves nothing.
import server/backend { User }
import ./roster_cells
import ./roster_findings { Findings }
import ./roster_people { Site, address_key, people_in }
import ./roster_rows { Roster }
import ./roster_types { Preview, Remark }
import ./roster_zones { zones_in }
import ./rows { zone_name_key }
import ./state { State }

pub fn of(user: User, db: State, site: Site, count_id: Str, roster: Str) -> Preview {
  claim if succeeds { db.may_run(user, count_id) and db.is_open(count_id) }

  _ = db.count_to_change(user, count_id, :set_up)
  Roster { rows, suspects } = roster_rows.read(roster)
  (named_zones, named_people) = (zones_in(rows, db, count_id), people_in(rows, db, site.accounts))
  var findings = Findings {}
  findings.point_out_quotes(suspects)
  for row in rows {
    zone = named_zones[zone_name_key(row.zone)]
    person = named_people[address_key(row.email)]
    findings.point_out_differences(row, zone, person)
    {
      roster_cells.check(row)
      new_zone = zone.to_add(row)
      if row.is_for_person() {
        findings.add_person(person, person.to_add(row, zone, user, db, site, count_id))
      } else if new_zone is none {
        findings.zone_rows_in_place += 1
      }

      if new_zone is some(details) { findings.add_zone(details) }
    } catch refusal {
      findings.problems.push(Remark { row: row.number, text: refusal.message })
    }
  }

  findings.into_preview()
}
