// Decides where a request's work runs, and what it waits for, so that costly requests don't hold up
// cheap ones or take their memory.
import net
import serving
import tasks
import server/listener
import server/slots
import ./directory { Directory }
import ./helper_threads
import ./live { Live }
import ./privacy { Caller }
import ./request { Message }
import ./schema { Schema }
import ./search { Matches, Search }

const max_small_message_size = 4 << 10
const max_quick_filter_parts = 20

// A message can grow many times over as it's decoded, and is kept until its replies have been read.
// So large ones share as much room as a small one on every connection would take.
pub inline fn with_room_for<R, E>(size: Size, work: fn() -> R fails E) -> R {
  if size <= max_small_message_size { return work() }
  room = Live.max_connections() * max_small_message_size
  slots.run_when_free_by_size("large messages", size, room, 30s, max_per_tenant: room / 2, work)
    else fail listener.EndReason.full
}

// Folding a large message's text can take a tenth of a second, so that's left to a helper thread.
pub fn decode_in_turn(bytes: [u8], schema: Schema) -> Message {
  claim if succeeds {
    request.decode(bytes, schema) returns decoded and identical(result, decoded)
  }

  if bytes.size <= max_small_message_size { return request.decode(bytes, schema) }

  // Only a shutdown cancels this, or a reload that has reset the connection.
  helper_threads.run_for_client(() => request.decode(bytes, schema))
    else fail listener.EndReason.draining
}

// A large search was given up, because its client has left or its task was canceled.
pub data Busy {}

// Large filters queue for the helper threads, which leaves this core free for other clients. The
// rest take turns here, so that they don't queue behind the large ones.
pub fn find_in_turn(socket: net.Conn, search: Search, alumni: Directory, caller: Caller) -> Matches?
    fails Busy | listener.EndReason {
  claim if succeeds { result == search.find(alumni, caller) }
  claim if fails Busy(_) { search.filter.part_count() > max_quick_filter_parts }

  if search.filter.part_count() > max_quick_filter_parts {
    tasks.cancel_when(
      () => helper_threads.run_for_client(() => search.find(alumni, caller)),
      () => wait_until_gone(socket),
    ) else fail Busy {}
  } else if search.sort is :by(_) {
    // A sort needs several times a connection's share of memory, so this core does one at a time.
    // Only a shutdown cancels the wait, or a reload that has reset the connection.
    slots.run_when_free("sorts", () => 1, forever, () => {
      serving.yielding_cancelable(() => search.find(alumni, caller))
    }) else fail listener.EndReason.draining
  } else {
    serving.yielding_cancelable(() => search.find(alumni, caller))
  }
}

// A client that has only closed its sending side looks the same, so it gets a second for its
// answer.
fn wait_until_gone(socket: net.Conn) {
  if Net.wait_for_close(socket) is :closed { _ = tasks.sleep(1s) }
}
