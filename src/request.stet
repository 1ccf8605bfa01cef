// Decodes the messages that clients send (RFC 4511, section 4).
must not panic

import ./ber { Malformed, Reader }
import ./response { Code, Operation, Outcome }

const unbind_tag: u8 = 0x42
const abandon_tag: u8 = 0x50
const controls_tag: u8 = 0xa0
const simple_password_tag: u8 = 0x80

pub data Message { id: i32, request: Request }

// There's no case for a write, since every write is refused as it's read.
pub type Request = bind(Bind) | unbind | abandon | refused(Operation, Outcome)

pub data Bind { name: List<u8>, password: List<u8> }

// A request that's well formed, but that this server doesn't carry out.
data Refusal { code: Code, message: Text }

// `bytes` is what's inside the message's outer sequence.
pub fn decode(bytes: [u8]) -> Message fails Malformed {
  var fields = Reader(bytes)
  id = fields.integer()
  if id <= 0 { fail Malformed {} }  // 0 is kept for the server's notices.
  body = fields.element()
  is_critical = fields.next_is(controls_tag) and any_is_critical(fields.element().contents)
  fields.finish()

  if body.tag == unbind_tag { return Message { id, request: :unbind } }
  if body.tag == abandon_tag { return Message { id, request: :abandon } }
  operation = Operation.all.first_where(known => known.request_tag == body.tag)
    else fail Malformed {}

  request = decode_request(operation, body.contents, is_critical) catch Refusal(refusal) {
    :refused(operation, Outcome { code: refusal.code, message: refusal.message })
  }

  Message { id, request }
}

fn any_is_critical(bytes: [u8]) -> Bool fails Malformed {
  var controls = Reader(bytes), is_critical = false
  while not controls.is_at_end() {
    var fields = controls.sequence()
    _ = fields.string()  // Which control it is doesn't matter, since none is supported.
    if fields.next_is(ber.boolean_tag) and fields.boolean() { is_critical = true }
    fields.finish()
  }

  is_critical
}

fn decode_request(operation: Operation, bytes: [u8], has_critical_control: Bool) -> Request {
  if has_critical_control {
    fail Refusal { code: :unavailable_critical_extension, message: "controls aren't supported" }
  }

  match operation {
    :bind => :bind(decode_bind(bytes))
    :modify | :add | :delete | :rename => {
      fail Refusal { code: :unwilling_to_perform, message: "the directory is read-only" }
    }
    :extended => {
      fail Refusal { code: :protocol_error, message: "extended operations aren't supported" }
    }
  }
}

fn decode_bind(bytes: [u8]) -> Bind {
  var fields = Reader(bytes)
  version = fields.integer()
  name = fields.string()
  credentials = fields.element()
  fields.finish()

  if version != 3 {
    fail Refusal { code: :protocol_error, message: "only LDAPv3 is supported" }
  }

  if credentials.tag != simple_password_tag {
    fail Refusal { code: :auth_method_not_supported, message: "only simple binds are supported" }
  }

  Bind { name, password: credentials.contents }
}
