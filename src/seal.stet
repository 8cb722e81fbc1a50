// Both kinds of preset file are a four-byte tag, a body, and the CRC-32 of those two.
import crc

pub table Kind | tag: u32 {
  patch        | 0x50415431  // "PAT1"
  rich         | 0x50524532  // "PRE2"
}

pub fn wrap(kind: Kind, body: [u8]) -> List<u8> {
  claim unwrap(kind, result) == body

  var file = List<u8>()
  file.put_be32(kind.tag)
  file.extend(body)
  file.put_be32(crc.crc32(0, file))
  file
}

// Returns the body, or none if the file is damaged or of another kind.
pub fn unwrap(kind: Kind, file: [u8]) -> [u8]? {
  end = file.size - 4
  if end < 4 or file.be32(0) != kind.tag { return none }
  if file.be32(end) != crc.crc32(0, file[..end]) { return none }
  file[4..end]
}
