// A small LDAP client for the tests. Its tags and codes come from RFC 4511, and not from the
// server's tables.
import codec
import ./ber { Reader }

pub fn hex(digits: Str) -> List<u8> {
  codec.from_hex(digits.replace(" ", "")) else panic("not hex")
}

pub fn message(tag: u8, fields: [u8], id: i32 = 1) -> List<u8> {
  ber.sequence(ber.integer(id) + ber.element(tag, fields))
}

pub fn bind(name: Str, password: Str) -> List<u8> {
  message(0x60, ber.integer(3) + ber.string(name) + ber.element(0x80, password))
}

pub fn unbind() -> List<u8> { message(0x42, []) }

pub const top = "dc=alumni,dc=example"
pub const people = "ou=people,{top}"

pub fn search(
  filter: [u8],
  attributes: [Str] = ["1.1"],
  base: Str = people,
  scope: i32 = 1,
  size_limit: i32 = 0,
  types_only: Bool = false,
  time_limit: i32 = 0,
) -> List<u8> {
  message(0x63, concat([
    ber.string(base),
    ber.integer(scope, 0x0a),
    ber.integer(0, 0x0a),
    ber.integer(size_limit),
    ber.integer(time_limit),
    boolean(types_only),
    filter,
    ber.sequence(attributes.flat_map(attribute => ber.string(attribute))),
  ]))
}

pub fn compare(name: Str, attribute: Str, value: Str) -> List<u8> {
  message(0x6e, ber.string(name) + equals(attribute, value, tag: 0x30))
}

pub fn all_of(filters: [u8]) -> List<u8> { ber.element(0xa0, filters) }

pub fn any_of(filters: [u8]) -> List<u8> { ber.element(0xa1, filters) }

pub fn negated(filter: [u8]) -> List<u8> { ber.element(0xa2, filter) }

pub fn present(attribute: Str) -> List<u8> { ber.element(0x87, attribute) }

// Other tags give the other comparisons.
pub fn equals(attribute: Str, value: [u8], tag: u8 = 0xa3) -> List<u8> {
  ber.element(tag, ber.string(attribute) + ber.string(value))
}

// Takes a pattern with stars, such as "a*b*".
pub fn like(attribute: Str, pattern: Str) -> List<u8> {
  pieces = pattern.split('*').list()
  var encoded = List<u8>()
  for at, piece in pieces {
    tag: u8 = if at == 0 { 0x80 } else if at < pieces.size - 1 { 0x81 } else { 0x82 }
    if not piece.is_empty() { encoded.append(ber.element(tag, piece)) }
  }

  ber.element(0xa4, ber.string(attribute) + ber.sequence(encoded))
}

pub fn with_controls(request: [u8], controls: [u8]) -> List<u8> {
  var reader = Reader(request)
  ber.sequence(concat([reader.contents(0x30), ber.element(0xa0, controls)]))
}

// Adds the control that asks for results in pages.
pub fn with_paging(request: [u8], is_critical: Bool) -> List<u8> {
  with_controls(request, control("1.2.840.113556.1.4.319", is_critical))
}

pub fn control(oid: Str, is_critical: Bool, encoded_value: [u8] = []) -> List<u8> {
  ber.sequence(ber.string(oid) + boolean(is_critical) + encoded_value)
}

pub const sort_oid = "1.2.840.113556.1.4.473"

pub fn sort_key(attribute: Str, is_reversed: Bool = false) -> List<u8> {
  direction: List<u8> = if is_reversed { [0x81, 1, 0xff] } else { [] }
  ber.sequence(ber.string(attribute) + direction)
}

pub fn sort_control(keys: [u8], is_critical: Bool = true) -> List<u8> {
  control(sort_oid, is_critical, ber.string(ber.sequence(keys)))
}

fn boolean(value: Bool) -> List<u8> {
  [1, 1, if value { 0xff } else { 0 }]
}

// Describes each response in a line, such as "bind 0" for a bind that succeeded, or "uid=ada
// city=London" for an entry in `people`. A sort result is added to its line, as in "search 0 sort
// 16".
pub fn describe(bytes: [u8]) -> List<Text> {
  var messages = Reader(bytes), lines = List<Text>()
  while not messages.is_at_end() {
    var envelope = messages.sequence()
    id = envelope.integer()
    body = envelope.element()
    var line = if body.tag == 0x64 {
      describe_entry(body.contents)
    } else {
      describe_result(if id == 0 { "notice" } else { kind_of(body.tag) }, body.contents)
    }

    if not envelope.is_at_end() { line.add(" sort {sort_result(envelope.contents(0xa0))}") }
    lines.push(line)
  }

  lines
}

// There has to be just the one control, with just a sort result.
fn sort_result(controls: [u8]) -> u8 {
  code = controls.last() else panic("the list of controls is empty")
  value = ber.string([0x30, 3, 0x0a, 1, code])
  if controls != ber.sequence(ber.string("1.2.840.113556.1.4.474") + value) {
    panic("it isn't a sort result")
  }

  code
}

fn describe_result(kind: Str, bytes: [u8]) -> Text {
  var fields = Reader(bytes)
  code = fields.integer(0x0a)
  "{kind} {code} {fields.string().utf8_lossy()}".trim()
}

fn describe_entry(bytes: [u8]) -> Text {
  var fields = Reader(bytes)
  var line = copy fields.string().utf8_lossy().trim_suffix(",{people}")
  var attributes = fields.sequence()
  while not attributes.is_at_end() {
    var attribute = attributes.sequence()
    line.add(" {attribute.string().utf8_lossy()}=")
    var values = Reader(attribute.contents(0x31)), texts = List<Text>()
    while not values.is_at_end() { texts.push(values.string().utf8_lossy()) }
    line.add(texts.join("|"))
  }

  line
}

table kind_of(tag: u8) -> Str {
  0x61 => "bind"
  0x65 => "search"
  0x67 => "modify"
  0x69 => "add"
  0x6b => "delete"
  0x6d => "rename"
  0x6f => "compare"
  0x78 => "extended"
  else => "unknown"
}
