fn first_contents(bytes: [u8]) -> List<u8> {
  var reader = Reader(bytes)
  copy reader.element().contents
}

fn first_integer(bytes: [u8]) -> i32 {
  var reader = Reader(bytes)
  reader.integer()
}

test "integers are written in as few bytes as keep their sign" {
  expect integer(0) == [2, 1, 0]
  expect integer(127) == [2, 1, 0x7f]
  expect integer(128) == [2, 2, 0, 0x80]
  expect integer(-129) == [2, 2, 0xff, 0x7f]
  expect integer(2_147_483_647) == [2, 4, 0x7f, 0xff, 0xff, 0xff]
}

test "an integer reads back" (number: i32) { expect first_integer(integer(number)) == number }

test "an integer that's empty or over 32 bits is malformed" {
  expect first_integer([2, 0]) fails Malformed {}
  expect first_integer([2, 5, 0, 0x80, 0, 0, 0]) fails Malformed {}
}

test "a string reads back on both sides of each size of length" {
  bytes = List.filled(each(0, 127, 128, 255, 256, 65_535, 65_536), u8(7))
  expect first_contents(string(bytes)) == bytes
}

test "a long length is written without leading zeros, and read with them" {
  expect string(List.filled(256, u8(7))).starts_with([4, 0x82, 1, 0, 7])
  expect first_contents([4, 0x84, 0, 0, 0, 1, 7]) == [7]
}

test "what LDAP leaves out of BER is malformed, and so is an element that's cut short" {
  expect first_contents([0x30, 0x80, 0, 0]) fails Malformed {}
  expect first_contents([0x1f, 1, 0]) fails Malformed {}
  expect first_contents([4, 0x85, 1, 0, 0, 0, 0]) fails Malformed {}
  whole: List<u8> = [4, 0x82, 0, 2, 7, 7]
  expect first_contents(whole[..each(0..6)]) fails Malformed {}
}
