// A small LDAP client for the tests. Its tags and codes come from RFC 4511, and not from the
// server's tables.
import ./ber { Reader }

pub fn message(tag: u8, fields: [u8], id: i32 = 1) -> List<u8> {
  ber.sequence(ber.integer(id) + ber.element(tag, fields))
}

pub fn bind(name: Str, password: Str) -> List<u8> {
  message(0x60, ber.integer(3) + ber.string(name) + ber.element(0x80, password))
}

pub fn unbind() -> List<u8> { message(0x42, []) }

// Describes each response in a line, such as "bind 0" for a bind that succeeded.
pub fn describe(bytes: [u8]) -> List<Text> {
  var messages = Reader(bytes), lines = List<Text>()
  while not messages.is_at_end() {
    var envelope = messages.sequence()
    id = envelope.integer()
    body = envelope.element()
    var fields = Reader(body.contents)
    kind = if id == 0 { "notice" } else { kind_of(body.tag) }
    lines.push("{kind} {fields.integer(ber.enumerated_tag)}")
  }

  lines
}

table kind_of(tag: u8) -> Str {
  0x61 => "bind"
  0x78 => "extended"
  else => "unknown"
}
