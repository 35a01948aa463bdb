// Whatever is kept goes behind its checksum, so that damage is noticed.
import crc

pub const seal_size = 4

pub fn sealed(contents: [u8]) -> List<u8> {
  claim unsealed(result) == some(contents) and result.size == seal_size + contents.size

  var bytes = List<u8>()
  bytes.put_le32(crc.crc32(0, contents))
  bytes.extend(contents)
  bytes
}

// This is none if the bytes have been damaged.
pub fn unsealed(bytes: [u8]) -> [u8]? {
  checksum = try bytes.le32(0)
  contents = bytes[seal_size..]
  if crc.crc32(0, contents) == checksum { contents } else { none }
}

pub proof fn a_changed_byte_breaks_the_seal(bytes: [u8], changed: [u8], at: Int, byte: u8) {
  require unsealed(bytes) is not none, 0 <= at < bytes.size, byte != bytes[at]
  require changed == bytes.with_item_at(at, byte)

  claim unsealed(changed) is none

  if at >= seal_size {
    crc.crc32_shows_change(0, bytes[seal_size..], at - seal_size, byte)
  }
}
