fn framed(body: [u8], place: Int) -> List<u8> {
  var out = List<u8>()
  put(edit out, body, place)
  out
}

test "a frame reads back, whatever follows it" (body: List<u8>, rest: List<u8>, place: Size) {
  bytes = framed(body, place)
  expect size_of(bytes + rest) == bytes.size
  expect body_of(bytes + rest, place) == body
}

test "a frame is refused in another place" (body: List<u8>, place: u32) {
  expect body_of(framed(body, place), Int(place) + 1) is none
}

test "a flipped bit is noticed" {
  var bytes = framed("placed", 7)
  bytes[each(0..11)] ^= u8(1) << each(0..8)
  expect body_of(bytes, 7) is none
}

test "a frame that's cut short is refused" {
  expect body_of(framed("placed", 7)[..each(0..11)], 7) is none
}
