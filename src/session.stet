// Handles one connection: it reads each message, and answers it before it reads the next.
import cores
import net
import serving
import tasks
import server/account
import server/listener { Connection }
import ./ber { Malformed }
import ./directory { Directory }
import ./privacy { Caller }
import ./request { Bind, Message }
import ./response { Operation, Outcome }
import ./search { Search }
import ./sign_in

const max_message_size = 256 << 10
const max_quick_filter_parts = 20

pub const options: listener.Options = listener.Options {
  files_per_connection: 0,
  request_read_timeout: 30s,
  shutdown_timeout: 4s,
  limits: tasks.Limits { cpu: :per_slice(10s), memory: (64 << 20) + account.hash_memory_bytes },
}

pub fn handle_connection(edit connection: Connection, alumni: Directory) {
  // After a malformed message, nothing says where the next one begins.
  answer_requests(edit connection, alumni) catch Malformed(_) {
    outcome = Outcome { code: :protocol_error, message: "the message is malformed" }
    connection.send(response.disconnection(outcome))
  }
}

fn answer_requests(edit connection: Connection, alumni: Directory) {
  var caller = Caller.anonymous()
  loop {
    connection.mark_idle()  // A shutdown doesn't wait for a connection that is between requests.
    Message { id, request: asked } = request.decode(read_message(edit connection), alumni.schema)
    (operation, outcome) = match asked {
      :bind(bind) => (Operation.bind, answer_bind(connection.socket, bind, alumni, edit caller))
      :search(search) =>
        (Operation.search, send_matches(edit connection, id, search, alumni, caller))
      :compare(compare) =>
        (Operation.compare, serving.yielding(() => compare.answer(alumni, caller)))
      :refused(operation, outcome) => {
        if operation is :bind { caller = Caller.anonymous() }
        (operation, outcome)
      }
      :abandon => continue  // Every earlier request has been answered already.
      :unbind => return
    }

    connection.send(response.done(id, operation, outcome))
  }
}

// Returns what's inside the next message's outer sequence.
fn read_message(edit connection: Connection) -> List<u8> {
  [ber.sequence_tag, first] = connection.read_exact(2) else fail Malformed {}
  size = ber.decode_length(first, connection.read_exact(ber.extra_length_bytes(first)))
  if size > max_message_size { fail listener.EndReason.too_long }
  connection.read_exact(size)
}

fn answer_bind(socket: net.Conn, bind: Bind, alumni: Directory, edit caller: Caller) -> Outcome {
  claim if result.code is not :success { caller.signed_in_as is none }

  caller = Caller.anonymous()
  caller = sign_in.authenticate(socket, bind, alumni) catch refusal { return refusal }
  Outcome { code: :success }
}

// Sends the entries one at a time, so that a large result takes little memory.
fn send_matches(
  edit connection: Connection,
  id: i32,
  search: Search,
  alumni: Directory,
  caller: Caller,
) -> Outcome {
  // Large filters queue for the helper threads, which leaves this core free for other clients. The
  // rest take turns here, so that they don't queue behind the large ones.
  found = if search.filter.part_count() > max_quick_filter_parts {
    cores.compute(() => search.find(alumni, caller))
      else return Outcome { code: :busy, message: "the server can't search now" }
  } else {
    serving.yielding(() => search.find(alumni, caller))
  }

  matches = found else {
    matched_name = serving.yielding(() => alumni.nearest_above(search.base))
    return Outcome { code: :no_such_object, matched_name }
  }

  for entry in matches.ids {
    connection.send(response.entry(id, search.show(entry, alumni, caller)))
  }

  Outcome { code: if matches.exceeds_limit { :size_limit_exceeded } else { :success } }
}

// The listener calls this whenever a connection ends, unless handle_connection returned normally.
pub fn send_goodbye(socket: net.Conn, reason: listener.EndReason) {
  outcome = match reason {
    :full => Outcome { code: :busy, message: "the server is full" }
    :draining => Outcome { code: :unavailable, message: "the server is shutting down" }
    :too_long => Outcome { code: :protocol_error, message: "the message is too long" }
    :idle | :stopped(_) | :closed | :aborted => return
  }

  _ = Net.write(socket, response.disconnection(outcome))
}
