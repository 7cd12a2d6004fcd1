// Looks into a UTF-16 file just far enough to know whether to report it. It's never read as
// settings.
import ./lines

// Whether a file starts with the byte order mark, in either order.
pub fn has_mark(contents: [u8]) -> Bool { contents.be16(0) is some(0xfeff | 0xfffe) }

pub fn has_expiry_word(contents: [u8]) -> Bool { lines.has_expiry_word(narrow(contents)) }

pub fn has_booking(contents: [u8]) -> Bool { not lines.parse(narrow(contents)).bookings.is_empty() }

// Gives each UTF-16 unit after the byte order mark one byte, which is enough to find ASCII words.
fn narrow(contents: [u8]) -> List<u8> {
  is_big_endian = contents.be16(0) == 0xfeff
  var narrowed = List<u8>()
  for pair in contents[2..].chunks(2) {
    unit = (if is_big_endian { pair.be16(0) } else { pair.le16(0) }) else break
    narrowed.push(u8.of(unit) else '?')
  }

  narrowed
}
