// Sends a reply in pieces, and encodes an entry as it goes. So a client that doesn't read holds one
// piece, however large the entry is, and whatever its hidden values are.
import server/listener { Connection }
import ./ber { sequence_tag, set_tag, string_tag }
import ./privacy { Value }
import ./search { ShownAttribute, ShownEntry }

pub type Reply = encoded([u8]) | entry(id: i32, shown: ShownEntry)

const piece_size = 16 << 10
const entry_tag: u8 = 0x64

pub fn send(edit connection: Connection, reply: Reply) {
  // The pieces are the reply's bytes, in order, and all of them.
  claim before Connection.send(_, sent) { sent == piece(Connection.send.calls.size, reply.bytes()) }
  claim if succeeds {
    Connection.send.calls.size * piece_size >= reply.bytes().size
  }

  var writer = Writer { unsent: proof_only(reply.bytes()) }
  match reply {
    :encoded(bytes) => writer.add(edit connection, bytes)
    :entry(id, shown) => writer.add_entry(edit connection, id, shown)
  }

  connection.send(writer.gathered)
}

// `unsent` is the rest of the reply, which begins with what has been gathered.
type Writer { gathered: List<u8> = [], unsent: ProofOnly<List<u8>> }
  claim @gathered.size <= piece_size and @gathered.is_prefix_of(@unsent)

spec fn Writer.to_add(self) -> [u8] { @unsent[@gathered.size..] }

// Whole pieces have been sent, and just these bytes have been added.
spec fn has_added(bytes: [u8], now: Writer, earlier: Writer) -> Bool {
  earlier.to_add() == bytes + now.to_add() and has_sent_pieces(now, earlier)
}

spec fn has_sent_pieces(now: Writer, earlier: Writer) -> Bool {
  sent_size = Connection.send.calls.size * piece_size
  sent_size <= earlier.unsent.size and now.unsent == earlier.unsent[sent_size..]
}

fn Writer.add_entry(edit self, edit connection: Connection, id: i32, shown: ShownEntry) {
  proved require @to_add() == entry_bytes(id, shown)

  claim before Connection.send(_, sent) { sent == piece(Connection.send.calls.size, old @unsent) }
  claim if succeeds { has_added(entry_bytes(id, shown), self, old self) }

  list_size = attributes_size(shown.attributes)
  fields_size = element_size(shown.name.size) + element_size(list_size)
  encoded_id = ber.integer(id)
  start = ber.header(sequence_tag, encoded_id.size + element_size(fields_size))
    + encoded_id
    + ber.header(entry_tag, fields_size)
  spec list = ber.header(sequence_tag, list_size)
  prove entry_bytes(id, shown)
    == start + element(string_tag, shown.name) + list + attributes_bytes(shown.attributes)
  @add(edit connection, start)
  @add_string(edit connection, shown.name)
  @add(edit connection, ber.header(sequence_tag, list_size))
  for at, attribute in shown.attributes {
    invariant @to_add() == attributes_bytes(shown.attributes[at..])
    invariant has_sent_pieces(self, old self)

    @add_attribute(edit connection, attribute)
  }
}

fn Writer.add_attribute(edit self, edit connection: Connection, attribute: ShownAttribute) {
  proved require attribute_bytes(attribute).is_prefix_of(@to_add())

  claim before Connection.send(_, sent) { sent == piece(Connection.send.calls.size, old @unsent) }
  claim if succeeds { has_added(attribute_bytes(attribute), self, old self) }

  spec after = @to_add()[attribute_bytes(attribute).size..]
  @add(edit connection, ber.header(sequence_tag, attribute_size(attribute)))
  @add_string(edit connection, attribute.name)
  @add(edit connection, ber.header(set_tag, values_size(attribute.values)))
  for at, value in attribute.values {
    invariant @to_add() == values_bytes(attribute.values[at..]) + after
    invariant has_sent_pieces(self, old self)

    @add_string(edit connection, value.text)
  }
}

fn Writer.add_string(edit self, edit connection: Connection, text: [u8]) {
  proved require element(string_tag, text).is_prefix_of(@to_add())

  claim before Connection.send(_, sent) { sent == piece(Connection.send.calls.size, old @unsent) }
  claim if succeeds { has_added(element(string_tag, text), self, old self) }

  @add(edit connection, ber.header(string_tag, text.size))
  @add(edit connection, text)
}

fn Writer.add(edit self, edit connection: Connection, bytes: [u8]) {
  proved require bytes.is_prefix_of(@to_add())

  claim before Connection.send(_, sent) { sent == piece(Connection.send.calls.size, old @unsent) }
  claim if succeeds { has_added(bytes, self, old self) }

  spec after = @to_add()[bytes.size..]
  var rest = bytes
  while @gathered.size + rest.size > piece_size {
    invariant @gathered.size <= piece_size and @unsent == @gathered + rest + after
    invariant has_sent_pieces(self, old self)

    room = piece_size - @gathered.size
    @gathered.extend(rest[..room])
    connection.send(@gathered)
    @gathered.clear()
    @unsent = proof_only(@unsent[piece_size..])
    rest = rest[room..]
  }

  @gathered.extend(rest)
}

fn element_size(contents_size: Size) -> Size { ber.header_size(contents_size) + contents_size }

fn values_size(values: [Value]) -> Size {
  claim result == values_bytes(values).size

  values.sum(value => element_size(value.text.size))
}

fn attribute_size(attribute: ShownAttribute) -> Size {
  element_size(attribute.name.size) + element_size(values_size(attribute.values))
}

fn attributes_size(attributes: [ShownAttribute]) -> Size {
  claim result == attributes_bytes(attributes).size

  attributes.sum(attribute => element_size(attribute_size(attribute)))
}

spec fn piece(n: Int, bytes: [u8]) -> [u8] {
  start = n * piece_size
  if 0 <= start <= bytes.size { bytes[start..min(start + piece_size, bytes.size)] } else { [] }
}

pub spec fn Reply.bytes(self) -> [u8] {
  match self {
    :encoded(bytes) => bytes
    :entry(id, shown) => entry_bytes(id, shown)
  }
}

// One of a search's results (RFC 4511, section 4.5.2).
pub spec fn entry_bytes(id: i32, shown: ShownEntry) -> [u8] {
  attributes = element(sequence_tag, attributes_bytes(shown.attributes))
  fields = element(string_tag, shown.name) + attributes
  element(sequence_tag, ber.integer(id) + element(entry_tag, fields))
}

spec fn attributes_bytes(attributes: [ShownAttribute]) -> [u8] {
  attributes.flat_map(attribute => attribute_bytes(attribute))
}

spec fn attribute_bytes(attribute: ShownAttribute) -> [u8] {
  values = element(set_tag, values_bytes(attribute.values))
  element(sequence_tag, element(string_tag, attribute.name) + values)
}

spec fn values_bytes(values: [Value]) -> [u8] {
  values.flat_map(value => element(string_tag, value.text))
}

spec fn element(tag: u8, contents: [u8]) -> [u8] {
  size = Size.of(contents.size) else return contents  // No real list is that long.
  ber.header(tag, size) + contents
}
