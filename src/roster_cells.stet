// The checks of a roster's row that need nothing but its own cells.
import calls
import json { Json }
import ./roster_rows { Row }
import ./rows { Name, Note, Spot }
import ./state { Job }

pub fn job_of(row: Row) -> Job? { Job.from_name(row.job.lower_ascii()) }

pub fn check(row: Row) {
  // This comes first, since a stray comma puts every cell after it in the wrong column.
  if row.runs_past_header {
    fail calls.invalid("There's text past the header's last cell. Is a comma missing its quotes?")
  }

  if row.zone.is_empty() { fail calls.invalid("Every row needs a zone.") }
  if not row.is_for_person() { return }
  if row.email.is_empty() { fail calls.invalid("A person needs an email address.") }
  job = job_of(row) else fail calls.invalid("A person needs a job, which is counter or decoy.")
  if job is :decoy and row.spot.is_empty() { fail calls.invalid("A decoy needs a spot.") }
  if job is :counter and not row.spot.is_empty() {
    fail calls.invalid("A counter can't have a spot.")
  }
}

pub fn as_name(cell: Str) -> Name { Name.of(cell) else fail calls.invalid(message<Name>) }
pub fn as_route(cell: Str) -> Note { Note.of(cell) else fail calls.invalid(message<Note>) }
pub fn as_spot(cell: Str) -> Spot { Spot.of(cell) else fail calls.invalid(message<Spot>) }

// Each of those types has one message, in rows.stet, which `of` doesn't give. So the build gets it
// by reading text that's too long for any of them.
const message<T: Json + Owned>: Text = why_not<T>("x".repeat(10_000))

fn why_not<T: Json + Owned>(text: Str) -> Text {
  _ = json.decode<T>(json.encode(text)) catch refusal { return "{refusal.reason}" }
  panic("that text fits its type")
}
