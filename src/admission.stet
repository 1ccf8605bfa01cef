// Decides who is admitted: as many connections as fit in the clients' share of memory. It's only
// told how many entries there are, so nobody can learn of hidden values by counting who gets in.
import tasks
import server/listener
import ./delivery
import ./memory_shares { clients_divisor }

// Connections stay open across a reload, so each is given room for the directory to grow to this.
const planned_entries = 100_000

// Beside its matches, a connection holds buffers, a small request and a piece of a reply. A large
// message takes their place while it waits for room.
const overhead = 256 << 10

fn memory_per_connection(entries: Size) -> Int {
  matches = 4 << max(entries, planned_entries).bit_width()  // Their list doubles as it grows.
  (matches + overhead) * clients_divisor / 2                // The listener fills half of the limit.
}

pub fn listener_options(entries: Size) -> listener.Options {
  listener.Options {
    files_per_connection: 0,
    memory_per_connection: memory_per_connection(entries),
    http: true,  // The listener would take some LDAP for STUN. session turns browsers away.
    queues_new_callers: false,  // They would wait behind clients that have already left.
    request_read_timeout: 30s,
    write_timeout: delivery.stall_time,
    shutdown_timeout: 4s,
    // A sort's memory grows with the directory, which a reload may enlarge, so it has no limit
    // here.
    limits: tasks.Limits { cpu: :per_slice(10s) },
  }
}

pub fn max_connections(entries: Size) -> Int {
  listener_options(entries).effective_max_connections()
}

// The listener keeps to the limit that it had at the start, and can't be given another. So once a
// reload has made the directory larger, a connection also needs room at its first request.
pub type Limit { at_start: Int, pub readonly now: Int }

pub fn Limit.new(at_start: Int) -> Limit { Limit { at_start, now: at_start } }

pub fn Limit.change_to(edit self, now: Int) { @now = now }

// `served` counts the connections that have made a request.
pub fn Limit.has_room_beside(self, served: Size) -> Bool { @now >= @at_start or served < @now }
