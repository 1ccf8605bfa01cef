// The part of BER that LDAP uses (RFC 4511, section 5.1): one-byte tags, definite lengths, and
// strings in one piece.
must not panic

pub const boolean_tag: u8 = 0x01
pub const integer_tag: u8 = 0x02
pub const string_tag: u8 = 0x04
pub const enumerated_tag: u8 = 0x0a
pub const sequence_tag: u8 = 0x30
pub const set_tag: u8 = 0x31

pub data Malformed {}

pub data Element { tag: u8, contents: [u8] }

// Returns how many more bytes belong to a length that begins with `first`.
pub fn extra_length_bytes(first: u8) -> u8 fails Malformed {
  // 0x80 begins an indefinite length, and 0xff is reserved.
  if first == 0x80 or first == 0xff { fail Malformed {} }
  if first < 0x80 { 0 } else { first - 0x80 }
}

// A length may have leading zeros, since some clients always write four bytes.
pub fn decode_length(first: u8, extra: [u8]) -> u32 fails Malformed {
  if first < 0x80 { return first }
  var length: u32 = 0
  for byte in extra {
    length = u32.of(Int(length) * 256 + byte) else fail Malformed {}
  }

  length
}

// Reads elements that follow one another, such as the fields of a sequence.
pub type Reader { rest: [u8] }

pub fn Reader.new(bytes: [u8]) -> Reader { Reader { rest: bytes } }

pub fn Reader.is_at_end(self) -> Bool { @rest.is_empty() }

pub fn Reader.next_is(self, tag: u8) -> Bool { @rest.first() == tag }

fn Reader.bytes(edit self, count: u32) -> [u8] fails Malformed {
  if count > @rest.size { fail Malformed {} }
  bytes = @rest[..count]
  @rest = @rest[count..]
  bytes
}

pub fn Reader.element(edit self) -> Element fails Malformed {
  [tag, first] = @bytes(2) else fail Malformed {}
  if (tag & 0x1f) == 0x1f { fail Malformed {} }  // It's the start of a longer tag.
  length = decode_length(first, @bytes(extra_length_bytes(first)))
  Element { tag, contents: @bytes(length) }
}

// Reads an element that has to have this tag.
pub fn Reader.contents(edit self, tag: u8) -> [u8] fails Malformed {
  element = @element()
  if element.tag != tag { fail Malformed {} }
  element.contents
}

pub fn Reader.string(edit self) -> [u8] fails Malformed { @contents(string_tag) }

pub fn Reader.sequence(edit self) -> Reader fails Malformed { Reader(@contents(sequence_tag)) }

pub fn Reader.boolean(edit self, tag: u8 = boolean_tag) -> Bool fails Malformed {
  [byte] = @contents(tag) else fail Malformed {}
  byte != 0
}

// Every integer in LDAP fits in 32 bits.
pub fn Reader.integer(edit self, tag: u8 = integer_tag) -> i32 fails Malformed {
  bytes = @contents(tag)
  first = bytes.first() else fail Malformed {}
  var number: i32 = if first < 0x80 { 0 } else { -1 }
  for byte in bytes {
    number = i32.of(Int(number) * 256 + byte) else fail Malformed {}
  }

  number
}

// Skips the fields that are left. LDAP lets later versions add some to any sequence.
pub fn Reader.finish(edit self) fails Malformed {
  while not @is_at_end() { _ = @element() }
}

// The bytes that come before an element's contents.
pub fn header(tag: u8, size: Size) -> List<u8> {
  claim terminates
  claim result.size == header_size(size)

  if size < 0x80 { return [tag, u8(size)] }
  count = header_size(size) - 2
  concat([[tag, u8(0x80 + count)], u64(size).be_bytes()[8 - count..]])
}

pub fn header_size(size: Size) -> Size {
  if size < 0x80 { 2 } else { 2 + size.bit_width().ceil_div(8) }
}

pub fn element(tag: u8, contents: [u8]) -> List<u8> { header(tag, contents.size) + contents }

pub fn string(bytes: [u8]) -> List<u8> { element(string_tag, bytes) }

pub fn sequence(fields: [u8]) -> List<u8> { element(sequence_tag, fields) }

pub fn integer(number: i32, tag: u8 = integer_tag) -> List<u8> {
  size = match number {
    -0x80..=0x7f => 1
    -0x8000..=0x7fff => 2
    -0x80_0000..=0x7f_ffff => 3
    else => 4
  }

  element(tag, u32.wrap(number).be_bytes()[4 - size..])
}
