// Decodes the messages that clients send (RFC 4511, section 4).
part request_controls, request_filter

import ./ber { Malformed, Reader }
import ./compare { Compare }
import ./filter { Filter }
import ./matching { Pattern }
import ./name { Name }
import ./privacy { AttributeId }
import ./response { Code, Operation, Outcome }
import ./schema { Schema }
import ./search { Scope, Search }
import ./sorting { Sort, SortKey }

const unbind_tag: u8 = 0x42
const abandon_tag: u8 = 0x50
const controls_tag: u8 = 0xa0
const simple_password_tag: u8 = 0x80

pub data Message { id: i32, request: Request }

// There's no case for a write, since every write is refused as it's read.
pub type Request =
  | bind(Bind)
  | search(Search)
  | compare(Compare)
  | unbind
  | abandon
  | refused(Operation, Outcome)

pub data Bind { name: Name, password: List<u8> }

// A request that's well formed, but that this server doesn't carry out.
data Refusal { code: Code, message: Text }

// `bytes` is what's inside the message's outer sequence.
pub fn decode(bytes: [u8], schema: Schema) -> Message fails Malformed {
  // The only recursion is in decode_part, which stops at its max_depth.
  claim never panics except ["deep recursion"]

  var fields = Reader(bytes)
  id = fields.integer()
  if id <= 0 { fail Malformed {} }  // 0 is kept for the server's notices.
  body = fields.element()
  controls =
    decode_controls(if fields.next_is(controls_tag) { fields.element().contents } else { [] })
  fields.finish()

  if body.tag == unbind_tag { return Message { id, request: :unbind } }
  if body.tag == abandon_tag { return Message { id, request: :abandon } }
  operation = Operation.all.first_where(known => known.request_tag == body.tag)
    else fail Malformed {}

  request = decode_request(operation, body.contents, controls, schema) catch Refusal(refusal) {
    :refused(operation, Outcome { code: refusal.code, message: refusal.message })
  }

  Message { id, request }
}

fn decode_request(
  operation: Operation,
  bytes: [u8],
  controls: [Control],
  schema: Schema,
) -> Request {
  if controls.any(control => control.is_critical and not control.is_supported_on(operation)) {
    fail Refusal { code: :unavailable_critical_extension, message: "controls aren't supported" }
  }

  match operation {
    :bind => :bind(decode_bind(bytes))
    :search => :search(decode_search(bytes, controls, schema))
    :compare => :compare(decode_compare(bytes, schema))
    :modify | :add | :delete | :rename => {
      fail Refusal { code: :unwilling_to_perform, message: "the directory is read-only" }
    }
    :extended => {
      fail Refusal { code: :protocol_error, message: "extended operations aren't supported" }
    }
  }
}

fn decode_bind(bytes: [u8]) -> Bind {
  var fields = Reader(bytes)
  version = fields.integer()
  name = fields.string()
  credentials = fields.element()
  fields.finish()

  if version != 3 {
    fail Refusal { code: :protocol_error, message: "only LDAPv3 is supported" }
  }

  if credentials.tag != simple_password_tag {
    fail Refusal { code: :auth_method_not_supported, message: "only simple binds are supported" }
  }

  Bind { name: decode_name(name), password: credentials.contents }
}

fn decode_search(bytes: [u8], controls: [Control], schema: Schema) -> Search {
  var fields = Reader(bytes)
  base = fields.string()
  scope_number = fields.integer(ber.enumerated_tag)
  alias_rule = fields.integer(ber.enumerated_tag)  // It has no effect, as there are no aliases.
  size_limit = fields.integer()
  time_limit = fields.integer()  // It's ignored, so that an answer never depends on timing.
  omits_values = fields.boolean()
  filter = decode_filter(fields.element(), schema)
  attributes = decode_selection(fields.contents(ber.sequence_tag), schema)
  fields.finish()

  if not 0 <= alias_rule <= 3 or size_limit < 0 or time_limit < 0 {
    fail Refusal { code: :protocol_error, message: "a number is out of range" }
  }

  Search {
    base: decode_name(base),
    scope: scope_of(scope_number)
      else fail Refusal { code: :protocol_error, message: "the scope isn't supported" },
    filter,
    size_limit: if size_limit == 0 { none } else { size_limit },
    attributes,
    omits_values,
    sort: decode_sort(controls, schema),
  }
}

table scope_of(number: i32) -> Scope? {
  0    => :base
  1    => :children
  2    => :subtree
  else => none
}

fn decode_compare(bytes: [u8], schema: Schema) -> Compare {
  var fields = Reader(bytes)
  name = fields.string()
  filter = decode_equality(fields.contents(ber.sequence_tag), schema)
  fields.finish()

  if filter is :unsupported {
    message = "the attribute is unknown, or the value isn't text"
    fail Refusal { code: :undefined_attribute_type, message }
  }

  Compare { name: decode_name(name), filter }
}

fn decode_name(bytes: [u8]) -> Name {
  Name.parse(bytes) else fail Refusal { code: :invalid_dn_syntax, message: "the name isn't valid" }
}

// An empty list or a "*" selects every declared attribute, and a "+" every operational one. Unknown
// names are ignored, so "1.1" selects none.
fn decode_selection(bytes: [u8], schema: Schema) -> List<AttributeId> {
  var names = Reader(bytes), named = Set<AttributeId>()
  var wants_declared = bytes.is_empty(), wants_operational = false
  while not names.is_at_end() {
    name = names.string()
    if name == "*" { wants_declared = true }
    if name == "+" { wants_operational = true }
    if schema.find(name) is some(id) { named.add(id) }
  }

  var selected = List<AttributeId>()
  for id, attribute in schema.attributes {
    wants_its_kind = if attribute.is_operational { wants_operational } else { wants_declared }
    if wants_its_kind or named.has(id) { selected.push(id) }
  }

  selected
}
