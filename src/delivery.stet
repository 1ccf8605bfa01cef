// The system takes a few hundred KB of replies that a client hasn't read, so a reply that has been
// sent may still be far from arriving.
import net
import tasks
import server/listener

pub const stall_time = 60s

// Whether the client's machine has yet to receive something that was sent to it.
pub fn is_pending(socket: net.Conn) -> Bool {
  Net.unacked_bytes(socket) > 0 and Net.peek(socket) is not :broken
}

// Waits until nothing is pending, or the task is canceled. Like a send, it fails if the client
// takes nothing for `stall_time`.
pub fn wait_for(socket: net.Conn) {
  while is_pending(socket) and not tasks.is_canceled() {
    left = Net.unacked_bytes(socket)
    has_stalled =
      poll_while(stall_time, () => is_pending(socket) and Net.unacked_bytes(socket) >= left)
    if has_stalled { fail listener.EndReason.aborted }
  }
}

// Nothing wakes a task when a reply arrives, so this keeps looking. Returns true if the condition
// still holds after `limit`, and false if it ends or the task is canceled.
pub fn poll_while(limit: Duration, condition: fn() -> Bool) -> Bool {
  started = Clock.monotonic()
  while condition() {
    if Clock.monotonic() - started >= limit { return true }
    if tasks.sleep(20ms) is not :woke { return false }
  }

  false
}
