// A small LDAP client for the tests. Its tags and codes come from RFC 4511, and not from the
// server's tables.
import ./ber { Reader }

pub fn message(tag: u8, fields: [u8], id: i32 = 1) -> List<u8> {
  ber.sequence(ber.integer(id) + ber.element(tag, fields))
}

pub fn bind(name: Str, password: Str) -> List<u8> {
  message(0x60, ber.integer(3) + ber.string(name) + ber.element(0x80, password))
}

pub fn unbind() -> List<u8> { message(0x42, []) }

// Adds the control that asks for results in pages.
pub fn with_control(request: [u8], is_critical: Bool) -> List<u8> {
  var reader = Reader(request)
  control = ber.sequence(ber.string("1.2.840.113556.1.4.319") + boolean(is_critical))
  ber.sequence(concat([reader.contents(0x30), ber.element(0xa0, control)]))
}

fn boolean(value: Bool) -> List<u8> {
  [1, 1, if value { 0xff } else { 0 }]
}

// Describes each response in a line, such as "bind 0" for a bind that succeeded.
pub fn describe(bytes: [u8]) -> List<Text> {
  var messages = Reader(bytes), lines = List<Text>()
  while not messages.is_at_end() {
    var envelope = messages.sequence()
    id = envelope.integer()
    body = envelope.element()
    var fields = Reader(body.contents)
    kind = if id == 0 { "notice" } else { kind_of(body.tag) }
    lines.push("{kind} {fields.integer(ber.enumerated_tag)}")
  }

  lines
}

table kind_of(tag: u8) -> Str {
  0x61 => "bind"
  0x67 => "modify"
  0x69 => "add"
  0x6b => "delete"
  0x6d => "rename"
  0x78 => "extended"
  else => "unknown"
}
