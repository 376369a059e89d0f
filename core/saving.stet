// Saved state is Stet's binary format, followed by a CRC-32 of it. Without the checksum, a flipped
// bit could pass for another valid state, and a value could be dealt twice.

import bytes { Anywhere, Bytes }
import crc

// Why saved bytes couldn't be restored. They're `:damaged` if the checksum is wrong, and `:invalid`
// if it's right but they don't hold a sound state of the kind that was asked for.
pub type Unreadable = damaged | invalid

Unreadable is Shown {
  fn text(self) -> LogLine {
    match self {
      :damaged => "the saved state is damaged or cut short"
      :invalid => "the saved state isn't a valid one of this kind"
    }
  }
}

const checksum_size = 4

pub fn save<T: Bytes<Anywhere>>(state: T) -> List<u8> {
  var saved = bytes.encode(state)
  saved.put_le32(crc.crc32(0, saved))
  saved
}

pub fn restore<T: Bytes<Anywhere>>(saved: [u8]) -> T fails Unreadable {
  checksum = saved.le32(saved.size - checksum_size) else fail :damaged
  body = saved[..saved.size - checksum_size]
  if crc.crc32(0, body) != checksum { fail :damaged }
  bytes.try_decode<T>(body) else fail :invalid
}
