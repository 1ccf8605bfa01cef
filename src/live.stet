// What the connections share: the edition that requests are answered from, and who is still being
// answered from an older one.
must only panic explicitly

import net { ConnId }
import ./admission
import ./edition { Edition }

pub shared port Live = State {
  current,
  max_connections,
  replace,
  begin_request,
  end_request,
  leave,
  is_behind,
  behind,
}

pub type State {
  edition: Frozen<Edition>,
  connections: Map<net.ConnKey, Served> = Map(),
  limit: admission.Limit,
}

// A connection that has made a request, and the edition that its latest one was answered from.
pub data Served { socket: ConnId, edition: Int, is_being_answered: Bool }

// A connection holds one of these, so that it's forgotten however it ends.
pub unique type Visit { socket: ConnId } cleanup Live.leave(socket)

pub fn Visit.new(socket: ConnId) -> Visit { Visit { socket } }

pub fn State.new(take edition: Frozen<Edition>, max_connections: Int) -> State {
  State { edition, limit: admission.Limit(max_connections) }
}

fn State.current(self) -> Frozen<Edition> { @edition }

fn State.max_connections(self) -> Int { @limit.now }

fn State.replace(edit self, take edition: Frozen<Edition>, max_connections: Int) {
  claim identical(@edition, edition)

  @edition = edition
  @limit.change_to(max_connections)
}

// Returns the edition to answer from, or none if the connection isn't admitted.
fn State.begin_request(edit self, socket: ConnId) -> Frozen<Edition>? {
  claim identical(@edition, old @edition)
  claim if result is some(edition) { identical(edition, @edition) }

  if not @limit.has_room_beside(@connections.size) and not @connections.has(socket.key()) {
    return none
  }

  @connections[socket.key()] = Served { socket, edition: @edition.number, is_being_answered: true }
  @edition
}

fn State.end_request(edit self, socket: ConnId) {
  if edit @connections.get(socket.key()) is some(served) { served.is_being_answered = false }
}

fn State.leave(edit self, socket: ConnId) { _ = @connections.swap_remove(socket.key()) }

// Whether the connection's latest request was answered from an older edition.
fn State.is_behind(self, socket: ConnId) -> Bool {
  @connections.get(socket.key()) is some(served) and served.edition < @edition.number
}

fn State.behind(self) -> List<Served> {
  @connections.values().filter(served => @is_behind(served.socket))
}
