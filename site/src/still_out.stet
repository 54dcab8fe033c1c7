// What a coordinator is told before the app stops showing that a decoy is out.
import locale
import ../../src/check_ins { StillOut }

// The lines to add to a confirmation. There are none if nobody is out.
pub fn warning_lines(decoys: [StillOut]) -> List<Text> {
  if decoys.is_empty() { return [] }

  var lines: List<Text> = decoys.map(decoy => {
    "{decoy.name} reached \"{decoy.spot}\" on {locale.date_time(decoy.since)}, and hasn't said that they're home."
  })

  lines.push("The app will stop showing them as out, so someone should contact them.")
  lines
}
