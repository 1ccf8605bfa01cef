// What the connections share: the edition that requests are answered from, and who is still being
// answered from an older one.
must only panic explicitly

import net { ConnId }
import ./edition { Edition }

pub shared port Live = State {
  current,
  reader_limit,
  replace,
  begin_request,
  end_request,
  leave,
  is_behind,
  behind,
}

pub type State {
  edition: Frozen<Edition>,
  readers: Map<net.ConnKey, Reader> = Map(),
  // How many connections fit in memory with this edition, and how many did with the first.
  max_readers: Int,
  listener_limit: Int,
}

// A connection that has made a request, and the edition that its latest one was answered from.
pub data Reader { socket: ConnId, edition: Int, is_being_answered: Bool }

// A connection holds one of these, so that it's forgotten however it ends.
pub unique type Visit { socket: ConnId } cleanup Live.leave(socket)

pub fn Visit.new(socket: ConnId) -> Visit { Visit { socket } }

pub fn State.new(take edition: Frozen<Edition>, max_readers: Int) -> State {
  State { edition, max_readers, listener_limit: max_readers }
}

fn State.current(self) -> Frozen<Edition> { @edition }

fn State.reader_limit(self) -> Int { @max_readers }

fn State.replace(edit self, take edition: Frozen<Edition>, max_readers: Int) {
  claim identical(@edition, edition)

  @edition = edition
  @max_readers = max_readers
}

// Returns the edition to answer from, or none if there's no room for another reader.
fn State.begin_request(edit self, socket: ConnId) -> Frozen<Edition>? {
  claim identical(@edition, old @edition)
  claim if result is some(edition) { identical(edition, @edition) }

  // The listener's limit can't be changed, so it's too high once the directory has grown.
  is_full = @max_readers < @listener_limit and @readers.size >= @max_readers
  if is_full and not @readers.has(socket.key()) { return none }
  @readers[socket.key()] = Reader { socket, edition: @edition.number, is_being_answered: true }
  @edition
}

fn State.end_request(edit self, socket: ConnId) {
  if edit @readers.get(socket.key()) is some(reader) { reader.is_being_answered = false }
}

fn State.leave(edit self, socket: ConnId) { _ = @readers.swap_remove(socket.key()) }

// Whether the connection's latest request was answered from an older edition.
fn State.is_behind(self, socket: ConnId) -> Bool {
  @readers.get(socket.key()) is some(reader) and reader.edition < @edition.number
}

fn State.behind(self) -> List<Reader> {
  @readers.values().filter(reader => @is_behind(reader.socket))
}
