// Guards a saved file's bytes, so that damage is noticed.
import crc

// Returns the body, followed by its checksum.
pub fn seal(take body: List<u8>) -> List<u8> {
  body.put_le32(crc.crc32(0, body))
  body
}

// Returns the body, or none if it has been damaged.
pub fn unseal(sealed: [u8]) -> [u8]? {
  body_size = sealed.size - 4
  checksum = try sealed.le32(body_size)
  body = sealed[..body_size]
  if crc.crc32(0, body) == checksum { body } else { none }
}
