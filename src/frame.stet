// Everything that the store saves is in frames: a varint size, the body, and a CRC-32C of both.
//
// The checksum is seeded with a number that says where the frame belongs, such as its position in
// the log. So a whole, undamaged frame that's read from the wrong place is refused too.
must not panic

import crc
import cursor

const checksum_bytes = 4

// Adds a frame to `out`.
pub fn put(edit out: List<u8>, body: [u8], place: Int) {
  start = out.size
  cursor.put_length_prefixed(edit out, body)
  out.put_le32(checksum(out[start..], place))
}

// Returns the size of the whole frame that `bytes` starts with. It needs only the first ten bytes.
pub fn size_of(bytes: [u8]) -> Size? {
  var reader = cursor.new(bytes)
  body_size = reader.varint_size() catch _ { return none }
  Size.of(reader.position() + body_size + checksum_bytes)
}

// Returns the body of the frame that `bytes` starts with, or none if it's damaged or cut short.
pub fn body_of(bytes: [u8], place: Int) -> [u8]? {
  var reader = cursor.new(bytes)
  body = reader.length_prefixed() catch _ { return none }
  end = reader.position()
  if bytes.le32(end) == checksum(try bytes.slice(0, end), place) { body } else { none }
}

fn checksum(bytes: [u8], place: Int) -> u32 { crc.crc32c(u32.wrap(place ^ (place >> 32)), bytes) }
