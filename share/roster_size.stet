// How large a roster may be. The page tests the bytes too, so that it never sends a huge file.
import calls

pub const max_rows = 5_000
pub const max_bytes = 1_000_000

pub fn check_bytes(size: Int) {
  if size > max_bytes {
    fail calls.invalid("A roster can have up to 1,000,000 bytes.")
  }
}

pub fn check_rows(rows: Int) {
  if rows > max_rows {
    fail calls.invalid("A roster can have up to 5,000 rows after its header.")
  }
}
