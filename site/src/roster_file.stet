// Reads the file that a roster was saved in.
import calls
import page { Files }
import ../../share/roster_size

pub fn read(file: File) -> Text {
  roster_size.check_bytes(Files.size(file))
  bytes = await Files.read_bytes(file) else fail calls.invalid("That file can't be opened.")
  decode(bytes) else fail calls.invalid("That file can't be read as text. Save it as CSV UTF-8.")
}

// What Excel calls Unicode Text is UTF-16. To guess at any other encoding could garble a name.
fn decode(bytes: [u8]) -> Text? {
  match bytes {
    [0xff, 0xfe, ..] => utf16(bytes, pair => pair.le16(0))
    [0xfe, 0xff, ..] => utf16(bytes, pair => pair.be16(0))
    else => Text(try bytes.utf8())
  }
}

fn utf16(bytes: [u8], read_unit: fn([u8]) -> u16?) -> Text? {
  var units = List<u16>()
  for pair in bytes.chunks(2) { units.push(try read_unit(pair)) }
  Text.from_utf16(units)
}
