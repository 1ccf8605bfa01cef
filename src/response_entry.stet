// Encodes one of a search's results as it's sent, since an entry may be too large to hold whole.
part of response

const entry_tag: u8 = 0x64

fn send_entry(edit connection: Connection, id: i32, shown: ShownEntry) {
  claim before Connection.send(_, sent) {
    sent == piece(Connection.send.calls.size, entry_bytes(id, shown))
  }

  claim if succeeds { has_sent_all(entry_bytes(id, shown)) }

  var writer = Writer(proof_only(entry_bytes(id, shown)))
  add_entry(edit writer, edit connection, id, shown)
  writer.finish(edit connection)
}

fn add_entry(edit writer: Writer, edit connection: Connection, id: i32, shown: ShownEntry) {
  proved require writer.to_add() == entry_bytes(id, shown)

  claim before Connection.send(_, sent) {
    sent == piece(Connection.send.calls.size, old writer.unsent)
  }

  claim if succeeds { has_added(entry_bytes(id, shown), writer, old writer) }

  list_size = attributes_size(shown.attributes)
  fields_size = element_size(shown.name.size) + element_size(list_size)
  encoded_id = ber.integer(id)
  start = ber.header(sequence_tag, encoded_id.size + element_size(fields_size))
    + encoded_id
    + ber.header(entry_tag, fields_size)
  spec list = ber.header(sequence_tag, list_size)
  prove entry_bytes(id, shown)
    == start + element(string_tag, shown.name) + list + attributes_bytes(shown.attributes)
  writer.add(edit connection, start)
  add_string(edit writer, edit connection, shown.name)
  writer.add(edit connection, ber.header(sequence_tag, list_size))
  for at, attribute in shown.attributes {
    invariant writer.to_add() == attributes_bytes(shown.attributes[at..])
    invariant has_sent_pieces(writer, old writer)

    add_attribute(edit writer, edit connection, attribute)
  }
}

fn add_attribute(edit writer: Writer, edit connection: Connection, attribute: ShownAttribute) {
  proved require attribute_bytes(attribute).is_prefix_of(writer.to_add())

  claim before Connection.send(_, sent) {
    sent == piece(Connection.send.calls.size, old writer.unsent)
  }

  claim if succeeds { has_added(attribute_bytes(attribute), writer, old writer) }

  spec after = writer.to_add()[attribute_bytes(attribute).size..]
  writer.add(edit connection, ber.header(sequence_tag, attribute_size(attribute)))
  add_string(edit writer, edit connection, attribute.name)
  writer.add(edit connection, ber.header(set_tag, values_size(attribute.values)))
  for at, value in attribute.values {
    invariant writer.to_add() == values_bytes(attribute.values[at..]) + after
    invariant has_sent_pieces(writer, old writer)

    add_string(edit writer, edit connection, value.text)
  }
}

fn add_string(edit writer: Writer, edit connection: Connection, text: [u8]) {
  proved require element(string_tag, text).is_prefix_of(writer.to_add())

  claim before Connection.send(_, sent) {
    sent == piece(Connection.send.calls.size, old writer.unsent)
  }

  claim if succeeds { has_added(element(string_tag, text), writer, old writer) }

  writer.add(edit connection, ber.header(string_tag, text.size))
  writer.add(edit connection, text)
}

fn element_size(contents_size: Size) -> Size { ber.header_size(contents_size) + contents_size }

fn values_size(values: [Value]) -> Size {
  claim result == values_bytes(values).size

  values.sum(value => element_size(value.text.size))
}

fn attribute_size(attribute: ShownAttribute) -> Size {
  element_size(attribute.name.size) + element_size(values_size(attribute.values))
}

fn attributes_size(attributes: [ShownAttribute]) -> Size {
  claim result == attributes_bytes(attributes).size

  attributes.sum(attribute => element_size(attribute_size(attribute)))
}

// One of a search's results (RFC 4511, section 4.5.2).
pub spec fn entry_bytes(id: i32, shown: ShownEntry) -> [u8] {
  attributes = element(sequence_tag, attributes_bytes(shown.attributes))
  fields = element(string_tag, shown.name) + attributes
  element(sequence_tag, ber.integer(id) + element(entry_tag, fields))
}

spec fn attributes_bytes(attributes: [ShownAttribute]) -> [u8] {
  attributes.flat_map(attribute => attribute_bytes(attribute))
}

spec fn attribute_bytes(attribute: ShownAttribute) -> [u8] {
  values = element(set_tag, values_bytes(attribute.values))
  element(sequence_tag, element(string_tag, attribute.name) + values)
}

spec fn values_bytes(values: [Value]) -> [u8] {
  values.flat_map(value => element(string_tag, value.text))
}

spec fn element(tag: u8, contents: [u8]) -> [u8] {
  size = Size.of(contents.size) else return contents  // No real list is that long.
  ber.header(tag, size) + contents
}
