// Helpers for the tests of files that aren't UTF-8.

// As a Windows editor saves it, with a byte order mark.
pub fn utf16(text: Str, is_big_endian: Bool = false) -> List<u8> {
  var units: List<u16> = [0xfeff], encoded = List<u8>()
  units.extend_utf16(text)
  for unit in units {
    if is_big_endian { encoded.put_be16(unit) } else { encoded.put_le16(unit) }
  }

  encoded
}
