// Handles one connection: it reads each message, and answers it before it reads the next.
import net
import serving
import server/listener { Connection }
import ./ber { Malformed }
import ./delivery
import ./directory { Directory }
import ./live { Live }
import ./privacy { Caller }
import ./promised_replies as promised
import ./request { Bind, Message }
import ./response { Code, Outcome, send }
import ./scheduling { Busy, decode_in_turn, find_in_turn, with_room_for }
import ./search { Search }
import ./sign_in { Identity }

const max_message_size = 256 << 10
const malformed = Outcome { code: :protocol_error, message: "the message is malformed" }
const too_busy = Outcome { code: :busy, message: "the server can't search now" }

pub fn handle_connection(edit connection: Connection) {
  _visit = live.Visit(connection.socket)

  // A connection stays open until its replies have arrived, so that a reload can still stop them.
  answer_requests(edit connection) catch e {
    if e is not listener.EndReason(:aborted | :draining) { delivery.wait_for(connection.socket) }
    match e {
      listener.EndReason(reason) => fail reason
      // After a malformed message, nothing says where the next one begins.
      Malformed(_) => return connection.send(response.disconnection(malformed))
    }
  }

  delivery.wait_for(connection.socket)
}

fn answer_requests(edit connection: Connection) {
  // A connection begins as anonymous, and each request is answered for whoever the last one left.
  claim before answer_from_current(_, _, who) {
    if answer_from_current called {
      last answer_from_current returned previous and who == previous
    } else {
      who is :anonymous
    }
  }

  // What's answered is the message that was just read.
  claim before answer_from_current(_, asked, _) {
    last read_message returned bytes and asked == bytes
  }

  // No request is skipped, so a bind that was read takes effect before the next request.
  claim before read_message(_) {
    after read_message(_) returned _ { answer returned _ }
  }

  claim if succeeds {
    last decode_in_turn returned final and final.request is :unbind
  }

  // No reply is held back while the next request is worked on.
  claim before read_message(_) {
    after Connection.send(_, _) returned _ { Connection.flush returned _ }
  }

  // Nothing else is sent.
  claim never uses network except [
    answer,
    read_message,
    Connection.flush,
    Net.unacked_bytes,
    Net.peek,
  ]

  var identity = Identity.anonymous
  loop {
    connection.mark_idle()  // A shutdown doesn't wait for a connection that is between requests.
    bytes = read_message(edit connection)
    next = with_room_for(bytes.size, () => answer_from_current(edit connection, bytes, identity))
    identity = next else return
    connection.flush()
    Live.end_request(connection.socket)
  }
}

// Returns what's inside the next message's outer sequence.
fn read_message(edit connection: Connection) -> List<u8> {
  [ber.sequence_tag, first] = connection.read_exact(2) else fail Malformed {}
  size = ber.decode_length(first, connection.read_exact(ber.extra_length_bytes(first)))
  if size > max_message_size { fail listener.EndReason.too_long }
  connection.read_exact(size)
}

// Returns who the connection is from now on, or none for an unbind. An edition is only held here,
// so a connection that's waiting for a message or for room keeps no old one in memory.
fn answer_from_current(edit connection: Connection, bytes: [u8], identity: Identity) -> Identity? {
  // One edition decodes the request, says who the caller is, and answers.
  claim before answer(_, asked, served, who) {
    last Live.begin_request returned some(current)
      and identical(served, current.alumni)
      and who == identity.caller_in(current.value)
      and request.decode(bytes, served.schema) returns decoded
      and identical(asked, decoded)
  }

  // Every request but an unbind is answered once, and leaves the connection as its answer did.
  claim answer.calls.size <= 1
  claim if succeeds and result is some(next) {
    last Live.begin_request returned some(current)
      and last answer returned caller
      and next == sign_in.identity_of(caller, current.value)
  }

  // An older edition's replies arrive first, so that a reload can tell whose are still on the way.
  if Live.is_behind(connection.socket) { delivery.wait_for(connection.socket) }
  edition = Live.begin_request(connection.socket) else fail listener.EndReason.full
  message = decode_in_turn(bytes, edition.alumni.schema)
  if message.request is :unbind { return none }
  caller = answer(edit connection, message, edition.alumni, identity.caller_in(edition.value))
  sign_in.identity_of(caller, edition.value)
}

// Sends a request's replies, and returns who the caller is from now on.
fn answer(
  edit connection: Connection,
  message: Message,
  alumni: Directory,
  caller: Caller,
) -> Caller {
  // Apart from a bind's reply, and a large search's being turned away, it sends just the bytes that
  // promised_replies gives, and all of them.
  claim before send(_, sent_id, sent) {
    message.request is :bind(_)
      or find_in_turn failed Busy(_)
      or promised.reply(send.calls.size, message, alumni, caller) == sent.bytes(sent_id)
  }

  claim if succeeds and message.request is not :bind(_) and find_in_turn never failed Busy(_) {
    promised.reply(send.calls.size, message, alumni, caller) is none
  }

  claim never uses Connection.send except [send]

  // Only a bind changes who the caller is, and nothing of the old caller outlasts one.
  claim if succeeds {
    match message.request {
      :bind(bind) => follows_check(result, bind)
      :refused(:bind, _) => result.signed_in_as is none
      else => result == caller
    }
  }

  claim before sign_in.authenticate(_, _, checked) { identical(checked, alumni) }

  id = message.id
  match message.request {
    :bind(bind) => return answer_bind(edit connection, id, bind, alumni)
    :search(search) => answer_search(edit connection, id, search, alumni, caller)
    :compare(compare) => {
      outcome = serving.yielding_cancelable(() => compare.answer(alumni, caller))
      prove outcome == compare.answer(alumni, caller)
      send(edit connection, id, :done(:compare, outcome))
    }
    :refused(operation, outcome) => {
      send(edit connection, id, :done(operation, outcome))
      if operation is :bind { return Caller.anonymous() }
    }
    :abandon | :unbind => {}  // Every earlier request has been answered already.
  }

  caller
}

// The caller is whoever the bind's check gave, or else is anonymous because the check failed.
spec fn follows_check(caller: Caller, bind: Bind) -> Bool {
  sign_in.authenticate.calls.size == 1
    and (sign_in.authenticate(bind: bind) returned caller
      or (sign_in.authenticate(bind: bind) failed _ and caller.signed_in_as is none))
}

fn answer_bind(edit connection: Connection, id: i32, bind: Bind, alumni: Directory) -> Caller {
  claim if succeeds { follows_check(result, bind) and send.calls.size == 1 }

  // A client is told of success just when there was one, and a bind reads no values.
  claim before send(_, sent_id, sent) {
    if sign_in.authenticate returned _ {
      sent.bytes(sent_id) == response.done(id, :bind, Outcome { code: :success })
    } else {
      any sign_in.authenticate(_, _, _) failed refusal {
        refusal.code is not :success and sent.bytes(sent_id) == response.done(id, :bind, refusal)
      }
    }
  }

  claim never uses privacy.Profile.values_for

  caller = sign_in.authenticate(connection.socket, bind, alumni) catch refusal {
    send(edit connection, id, :done(:bind, refusal))
    return Caller.anonymous()
  }

  send(edit connection, id, :done(:bind, Outcome { code: :success }))
  caller
}

// Sends the entries one at a time, so that a large result takes little memory.
fn answer_search(
  edit connection: Connection,
  id: i32,
  search: Search,
  alumni: Directory,
  caller: Caller,
) {
  claim before send(_, sent_id, sent) {
    if find_in_turn failed Busy(_) {
      sent.bytes(sent_id) == response.done(id, :search, too_busy)
    } else {
      promised.search_reply(send.calls.size, id, search, alumni, caller) == sent.bytes(sent_id)
    }
  }

  claim if succeeds and find_in_turn never failed Busy(_) {
    promised.search_reply(send.calls.size, id, search, alumni, caller) is none
  }

  if search.fails_for_its_sort(alumni) {
    return send(edit connection, id, :search_done(:unavailable_critical_extension, search.sort))
  }

  found = find_in_turn(connection.socket, search, alumni, caller) catch Busy(_) {
    return send(edit connection, id, :done(:search, too_busy))
  }

  matches = found else {
    matched_name = serving.yielding_cancelable(() => alumni.nearest_above(search.base))
    prove matched_name == alumni.nearest_above(search.base)
    outcome = Outcome { code: :no_such_object, matched_name }
    return send(edit connection, id, :done(:search, outcome))
  }

  for entry in matches.ids {
    send(edit connection, id, :entry(search.show(entry, alumni, caller)))
  }

  code: Code = if matches.exceeds_limit { :size_limit_exceeded } else { :success }
  send(edit connection, id, :search_done(code, search.sort))
}

// The listener calls this whenever a connection ends, unless handle_connection returned normally.
pub fn send_goodbye(socket: net.Conn, reason: listener.EndReason) {
  outcome = match reason {
    :full => Outcome { code: :busy, message: "the server is full" }
    :draining => Outcome { code: :unavailable, message: "the server is shutting down" }
    :too_long => Outcome { code: :protocol_error, message: "the message is too long" }
    :idle | :stopped(_) | :closed | :aborted => return
  }

  _ = Net.write(socket, response.disconnection(outcome))
}
