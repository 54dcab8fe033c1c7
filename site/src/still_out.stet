// What a confirmation says before the app stops showing that a decoy is out.
import locale
import ../../src/check_ins { StillOut }

pub fn warning(decoys: [StillOut]) -> Text {
  var text = ""
  for decoy in decoys {
    arrival = "{decoy.name} reached \"{decoy.spot}\" on {locale.date_time(decoy.since)}"
    text.add("{arrival}, and hasn't said that they're home.\n\n")
  }

  "{text}The app will stop showing them as out, so someone should contact them."
}
