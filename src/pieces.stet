// Sends bytes in pieces as they're added. So a client that doesn't read holds one piece, however
// large its reply is, and whatever hidden values its entry has.
import server/listener { Connection }

const piece_size = 16 << 10

// For bytes that are all at hand. Others go through a Writer.
pub fn send(edit connection: Connection, bytes: [u8]) {
  claim before Connection.send(_, sent) { sent == piece(Connection.send.calls.size, bytes) }
  claim if succeeds { has_sent_all(bytes) }

  var writer = Writer(proof_only(bytes))
  writer.add(edit connection, bytes)
  writer.finish(edit connection)
}

// `unsent` is the rest of the reply, which begins with what has been gathered.
pub type Writer { gathered: List<u8>, pub readonly unsent: ProofOnly<List<u8>> }
  claim @gathered.size <= piece_size and @gathered.is_prefix_of(@unsent)

// `whole` is all that will be added.
pub fn Writer.new(take whole: ProofOnly<List<u8>>) -> Writer {
  Writer { gathered: [], unsent: whole }
}

pub fn Writer.add(edit self, edit connection: Connection, bytes: [u8]) {
  proved require bytes.is_prefix_of(@to_add())

  claim before Connection.send(_, sent) { sent == piece(Connection.send.calls.size, old @unsent) }
  claim if succeeds { has_added(bytes, self, old self) }

  spec after = @to_add()[bytes.size..]
  var rest = bytes
  while @gathered.size + rest.size > piece_size {
    invariant @gathered.size <= piece_size and @unsent == @gathered + rest + after
    invariant has_sent_pieces(self, old self)

    room = piece_size - @gathered.size
    @gathered.extend(rest[..room])
    connection.send(@gathered)
    @gathered.clear()
    @unsent = proof_only(@unsent[piece_size..])
    rest = rest[room..]
  }

  @gathered.extend(rest)
}

// Sends the last piece.
pub fn Writer.finish(take self, edit connection: Connection) {
  proved require @to_add().is_empty()

  claim before Connection.send(_, sent) { sent == piece(Connection.send.calls.size, @unsent) }
  claim if succeeds { has_sent_all(@unsent) }

  connection.send(@gathered)
}

pub spec fn Writer.to_add(self) -> [u8] { @unsent[@gathered.size..] }

// Whole pieces have been sent, and just these bytes have been added.
pub spec fn has_added(bytes: [u8], now: Writer, earlier: Writer) -> Bool {
  earlier.to_add() == bytes + now.to_add() and has_sent_pieces(now, earlier)
}

pub spec fn has_sent_pieces(now: Writer, earlier: Writer) -> Bool {
  sent_size = Connection.send.calls.size * piece_size
  sent_size <= earlier.unsent.size and now.unsent == earlier.unsent[sent_size..]
}

pub spec fn has_sent_all(bytes: [u8]) -> Bool {
  Connection.send.calls.size * piece_size >= bytes.size
}

pub spec fn piece(n: Int, bytes: [u8]) -> [u8] {
  start = n * piece_size
  if 0 <= start <= bytes.size { bytes[start..min(start + piece_size, bytes.size)] } else { [] }
}
