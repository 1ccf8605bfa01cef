// Decodes a message's controls (RFC 4511, section 4.1.11).
part of request

const reverse_order_tag: u8 = 0x81

data Control { oid: [u8], is_critical: Bool, value: [u8]? }

fn decode_controls(bytes: [u8]) -> List<Control> fails Malformed {
  var reader = Reader(bytes), controls = List<Control>()
  while not reader.is_at_end() {
    var fields = reader.sequence()
    oid = fields.string()
    is_critical = fields.next_is(ber.boolean_tag) and fields.boolean()
    value: [u8]? = if fields.next_is(ber.string_tag) { fields.string() } else { none }
    fields.finish()
    controls.push(Control { oid, is_critical, value })
  }

  controls
}

fn Control.is_sort(self) -> Bool { @oid == sorting.request_control }

fn Control.is_supported_on(self, operation: Operation) -> Bool {
  operation is :search and @is_sort()
}

fn decode_sort(controls: [Control], schema: Schema) -> Sort {
  sorts = controls.filter(control => control.is_sort())
  if sorts.is_empty() { return :unasked }
  is_critical = sorts.any(control => control.is_critical)
  [Control { value: some(value), .. }] = sorts else return :impossible(:unsupported, is_critical)
  (name, is_reversed) = decode_only_key(value) catch Malformed(_) {
    return :impossible(:unsupported, is_critical)
  }

  if schema.find_declared(name) is some(attribute) {
    :by(SortKey { attribute, is_reversed })
  } else {
    :impossible(:undeclared, is_critical)
  }
}

// Fails unless there's one key, with just an attribute and a direction. If an ordering rule or any
// other field were skipped, a client would be told of a sort that wasn't the one it asked for.
fn decode_only_key(bytes: [u8]) -> ([u8], Bool) fails Malformed {
  var value = Reader(bytes)
  var keys = value.sequence()
  var fields = keys.sequence()
  name = fields.string()
  is_reversed = fields.next_is(reverse_order_tag) and fields.boolean(reverse_order_tag)
  if not (fields.is_at_end() and keys.is_at_end() and value.is_at_end()) { fail Malformed {} }
  (name, is_reversed)
}
