// What a roster's preview tells the page.
import codec
import json { Json }
import sha256
import ./rows { Name, Spot }
import ./zones { ZoneDetails }

pub data Invitee { name: Name, email: Text }

// `duty.of(spot)` says which job it is.
pub data NewJob { name: Text, email: Text, zone: Text, spot: Spot? }

pub data Remark { row: Int, text: Text }

// What an import goes by. It has no ids, so it only changes if what the coordinator reads does.
pub data Lists {
  zones: List<ZoneDetails>,
  invitations: List<Invitee>,
  jobs: List<NewJob>,
  problems: List<Remark>,
}

pub Invitee is Json
pub NewJob is Json
pub Remark is Json
pub Lists is Json

// The page sends this back in place of the lists, which can be several times the roster's size.
pub fn Lists.fingerprint(self) -> Text { codec.hex(sha256.sha256(json.encode(self))) }

// `differences` is what the page lists as "Worth a look", which has the warnings about quotes too.
// None of it stops an import.
pub data Preview { lists: Lists, fingerprint: Text, rows_in_place: Int, differences: List<Remark> }
