// Handles one connection: it reads each message, and answers it before it reads the next.
import net
import tasks
import server/listener { Connection }
import ./ber { Malformed }
import ./request { Bind }
import ./response { Outcome }

const max_message_size = 256 << 10

pub const options: listener.Options = listener.Options {
  files_per_connection: 0,
  request_read_timeout: 30s,
  shutdown_timeout: 4s,
  limits: tasks.Limits { cpu: :per_slice(10s), memory: 64 << 20 },
}

pub fn handle_connection(edit connection: Connection) {
  // After a malformed message, nothing says where the next one begins.
  answer_requests(edit connection) catch Malformed(_) {
    outcome = Outcome { code: :protocol_error, message: "the message is malformed" }
    connection.send(response.disconnection(outcome))
  }
}

fn answer_requests(edit connection: Connection) {
  loop {
    connection.mark_idle()  // A shutdown doesn't wait for a connection that is between requests.
    message = request.decode(read_message(edit connection))
    match message.request {
      :bind(bind) => connection.send(response.done(message.id, :bind, answer_bind(bind)))
      :refused(operation, outcome) => connection.send(response.done(message.id, operation, outcome))
      :abandon => {}  // Every earlier request has been answered already.
      :unbind => return
    }
  }
}

// Returns what's inside the next message's outer sequence.
fn read_message(edit connection: Connection) -> List<u8> {
  [ber.sequence_tag, first] = connection.read_exact(2) else fail Malformed {}
  size = ber.decode_length(first, connection.read_exact(ber.extra_length_bytes(first)))
  if size > max_message_size { fail listener.EndReason.too_long }
  connection.read_exact(size)
}

fn answer_bind(bind: Bind) -> Outcome {
  if bind.name.is_empty() and bind.password.is_empty() { return Outcome { code: :success } }
  Outcome { code: :unwilling_to_perform, message: "only anonymous callers are served" }
}

// The listener calls this whenever a connection ends, unless handle_connection returned normally.
pub fn send_goodbye(socket: net.Conn, reason: listener.EndReason) {
  outcome = match reason {
    :full => Outcome { code: :busy, message: "the server is full" }
    :draining => Outcome { code: :unavailable, message: "the server is shutting down" }
    :too_long => Outcome { code: :protocol_error, message: "the message is too long" }
    :idle | :stopped(_) | :closed | :aborted => return
  }

  _ = Net.write(socket, response.disconnection(outcome))
}
