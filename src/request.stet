// Decodes the messages that clients send (RFC 4511, section 4).
must not panic

import ./ber { Malformed, Reader }
import ./response { Operation }

const unbind_tag: u8 = 0x42
const simple_password_tag: u8 = 0x80

pub data Message { id: i32, request: Request }

pub type Request = bind(Bind) | unbind

pub data Bind { name: List<u8>, password: List<u8> }

// `bytes` is what's inside the message's outer sequence.
pub fn decode(bytes: [u8]) -> Message fails Malformed {
  var fields = Reader(bytes)
  id = fields.integer()
  if id <= 0 { fail Malformed {} }  // 0 is kept for the server's notices.
  body = fields.element()
  fields.finish()

  if body.tag == unbind_tag { return Message { id, request: :unbind } }
  if body.tag != Operation.bind.request_tag { fail Malformed {} }
  Message { id, request: :bind(decode_bind(body.contents)) }
}

fn decode_bind(bytes: [u8]) -> Bind fails Malformed {
  var fields = Reader(bytes)
  if fields.integer() != 3 { fail Malformed {} }
  name = fields.string()
  password = fields.contents(simple_password_tag)
  fields.finish()
  Bind { name, password }
}
