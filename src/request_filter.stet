// Decodes a search's filter (RFC 4511, section 4.5.1).
part of request

const max_filter_parts = 1000

type FilterKind = all_of | any_of | negation | equality | substrings | present | unsupported

table kind_of(tag: u8) -> FilterKind? {
  0xa0        => :all_of
  0xa1        => :any_of
  0xa2        => :negation
  0xa3        => :equality
  0xa4        => :substrings
  0x87        => :present
  0xa8        => :equality     // A server with no approximate matching has to treat it as equality.
  0x80..=0xbf => :unsupported  // orderings, extensible matches and later additions
  else        => none
}

const start_piece_tag: u8 = 0x80
const middle_piece_tag: u8 = 0x81
const end_piece_tag: u8 = 0x82

fn decode_filter(element: ber.Element, schema: Schema) -> Filter {
  var budget = Budget { parts_left: max_filter_parts }
  decode_part(element, schema, edit budget) catch TooDeep(_) {
    fail Refusal { code: :admin_limit_exceeded, message: "the filter is nested too deeply" }
  }
}

// Each part of a filter may be tried on every entry, so their number bounds a search's work.
type Budget { parts_left: Size }

fn decode_part(element: ber.Element, schema: Schema, edit budget: Budget) -> Filter {
  max_depth 100

  if budget.parts_left == 0 {
    fail Refusal { code: :admin_limit_exceeded, message: "the filter has too many parts" }
  }

  budget.parts_left -= 1
  var fields = Reader(element.contents)
  kind = kind_of(element.tag) else fail Malformed {}
  match kind {
    :all_of | :any_of => {
      var parts = List<Filter>()
      while not fields.is_at_end() {
        parts.push(decode_part(fields.element(), schema, edit budget))
      }

      if kind is :all_of { :all_of(parts) } else { :any_of(parts) }
    }
    :negation => {
      inner = decode_part(fields.element(), schema, edit budget)
      if not fields.is_at_end() { fail Malformed {} }
      :negation(inner)
    }
    :equality => decode_equality(element.contents, schema)
    :substrings => decode_substrings(element.contents, schema)
    :present => :item(schema.find(element.contents) else return :unsupported, :present)
    :unsupported => :unsupported
  }
}

fn decode_equality(bytes: [u8], schema: Schema) -> Filter {
  var fields = Reader(bytes)
  attribute = schema.find(fields.string())
  value = fields.string().utf8()
  fields.finish()

  key = matching.key(value else return :unsupported)
  :item(attribute else return :unsupported, :equals(key))
}

fn decode_substrings(bytes: [u8], schema: Schema) -> Filter {
  var fields = Reader(bytes)
  attribute = schema.find(fields.string())
  var pieces = fields.sequence()
  fields.finish()
  if pieces.is_at_end() { fail Malformed {} }

  start: [u8] = if pieces.next_is(start_piece_tag) { pieces.element().contents } else { [] }
  var middle = List<[u8]>()
  while pieces.next_is(middle_piece_tag) { middle.push(pieces.element().contents) }
  end: [u8] = if pieces.next_is(end_piece_tag) { pieces.element().contents } else { [] }
  if not pieces.is_at_end() { fail Malformed {} }

  pattern = pattern_of(start, middle, end) else return :unsupported
  :item(attribute else return :unsupported, :substrings(pattern))
}

// Returns none if a piece isn't text.
fn pattern_of(start: [u8], middle: [[u8]], end: [u8]) -> Pattern? {
  var texts = List<Str>()
  for piece in middle { texts.push(try piece.utf8()) }
  Pattern(try start.utf8(), texts, try end.utf8())
}
