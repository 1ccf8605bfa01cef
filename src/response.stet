// Encodes and sends the server's messages (RFC 4511, section 4).
part response_entry

import server/listener { Connection }
import ./ber { sequence_tag, set_tag, string_tag }
import ./pieces { Writer, has_added, has_sent_all, has_sent_pieces, piece }
import ./privacy { Value }
import ./search { ShownAttribute, ShownEntry }
import ./sorting { Sort }

pub table Code                   | number: i32 {
  success                        | 0
  protocol_error                 | 2
  size_limit_exceeded            | 4
  compare_false                  | 5
  compare_true                   | 6
  auth_method_not_supported      | 7
  admin_limit_exceeded           | 11
  unavailable_critical_extension | 12
  no_such_attribute              | 16
  undefined_attribute_type       | 17
  no_such_object                 | 32
  invalid_dn_syntax              | 34
  invalid_credentials            | 49
  insufficient_access_rights     | 50
  busy                           | 51
  unavailable                    | 52
  unwilling_to_perform           | 53
}

// The operations that get a response, with the tags of their two messages.
pub table Operation | request_tag: u8 | response_tag: u8 {
  bind              | 0x60            | 0x61
  search            | 0x63            | 0x65
  modify            | 0x66            | 0x67
  add               | 0x68            | 0x69
  delete            | 0x4a            | 0x6b
  rename            | 0x6c            | 0x6d
  compare           | 0x6e            | 0x6f
  extended          | 0x77            | 0x78
}

// How an operation ended. For a missing entry, `matched_name` is the nearest one above it.
pub data Outcome { code: Code, message: Text = "", matched_name: Text = "" }

// A request's last reply is `done`, or `search_done` for a search that found its base.
pub type Reply = entry(ShownEntry) | done(Operation, Outcome) | search_done(Code, Sort)

const controls_tag: u8 = 0xa0
const response_name_tag: u8 = 0x8a
const notice_of_disconnection = "1.3.6.1.4.1.1466.20036"
const sort_response_control = "1.2.840.113556.1.4.474"

// `id` is the request's.
pub fn send(edit connection: Connection, id: i32, reply: Reply) {
  // The pieces are the reply's bytes, in order, and all of them.
  claim before Connection.send(_, sent) {
    sent == piece(Connection.send.calls.size, reply.bytes(id))
  }

  claim if succeeds { has_sent_all(reply.bytes(id)) }

  match reply {
    :entry(shown) => send_entry(edit connection, id, shown)
    :done(operation, outcome) => pieces.send(edit connection, done(id, operation, outcome))
    :search_done(code, sort) => pieces.send(edit connection, search_done(id, code, sort))
  }
}

pub spec fn Reply.bytes(self, id: i32) -> [u8] {
  match self {
    :entry(shown) => entry_bytes(id, shown)
    :done(operation, outcome) => done(id, operation, outcome)
    :search_done(code, sort) => search_done(id, code, sort)
  }
}

fn envelope(id: i32, tag: u8, fields: [u8], controls: [u8] = []) -> List<u8> {
  ber.sequence(ber.integer(id) + ber.element(tag, fields) + controls)
}

fn Outcome.fields(self) -> List<u8> {
  ber.integer(@code.number, ber.enumerated_tag) + ber.string(@matched_name) + ber.string(@message)
}

pub fn done(id: i32, operation: Operation, outcome: Outcome) -> List<u8> {
  envelope(id, operation.response_tag, outcome.fields())
}

// Also says how any sort went (RFC 2891).
pub fn search_done(id: i32, code: Code, sort: Sort) -> List<u8> {
  outcome = Outcome { code }
  sort_code = sort_result(sort) else return done(id, :search, outcome)
  value = ber.sequence(ber.integer(sort_code.number, ber.enumerated_tag))
  control = ber.sequence(ber.string(sort_response_control) + ber.string(value))
  envelope(id, Operation.search.response_tag, outcome.fields(), ber.element(controls_tag, control))
}

table sort_result(sort: Sort) -> Code? {
  :unasked                     => none
  :by(_)                       => :success
  :impossible(:unsupported, _) => :unwilling_to_perform
  :impossible(:undeclared, _)  => :no_such_attribute
}

// Tells a client why the server is about to close its connection.
pub fn disconnection(outcome: Outcome) -> List<u8> {
  name = ber.element(response_name_tag, notice_of_disconnection)
  envelope(0, Operation.extended.response_tag, outcome.fields() + name)
}
