// The proofs of a search begin once it's decoded, so these tests begin from a client's bytes.
import ./client
import ./privacy { Caller, Field, Profile, Value }
import ./schema { Attribute }

fn decoded(message: [u8]) -> Search {
  var schema = Schema(), envelope = Reader(message)
  _ = schema.add(Attribute { name: "cn", default_level: :public })
  :search(search) =
    decode(envelope.contents(ber.sequence_tag), schema).request else panic("not a search")
  search
}

// Tries a pattern that's written with stars.
fn finds(stars: Str, cn: Str) -> Bool {
  profile = Profile(0, [Field { level: :public, values: [Value(cn)] }])
  filter = decoded(client.search(client.like("cn", stars))).filter
  filter.evaluate(profile, Caller.anonymous()) is :yes
}

// None of these is part of another, or of two that are run together.
type Word = ada | jo | kimberly

fn has_in_order(words: [Word], pieces: [Word]) -> Bool {
  piece = pieces.first() else return true
  at = words.find(piece) else return false
  has_in_order(words[at + 1..], pieces[1..])
}

test "a substring filter finds just the values that have all its pieces, in order" (
  start: Word?,
  middle: [Word; 4],
  end: Word?,
  words: [Word; 7],
) {
  between = middle[..each(1..=4)]
  stars = "{start?.name else ""}*{between.map(word => word.name).join("*")}*{end?.name else ""}"
  (from, to) = (if start is none { 0 } else { 1 }, if end is none { 7 } else { 6 })
  is_match = (start is none or start == words[0])
    and (end is none or end == words[6])
    and has_in_order(words[from..to], between)

  expect finds(stars, words.map(word => word.name).join(each("", " "))) == is_match
}

test "among hundreds of pieces, each one has to be there and in its place" {
  pieces = List.filled_by(300, number => "<{number}>")
  stars = "*{pieces.join("*")}*"
  expect finds(stars, pieces.join(""))
  for at in 0..pieces.size {
    var swapped = copy pieces
    swapped.swap(at, (at + 1) % pieces.size)
    expect not finds(stars, swapped.join(""))
    expect not finds(stars, (pieces[..at] + pieces[at + 1..]).join(""))
  }
}

test "a piece's text reaches its pattern unchanged" (start: Text, middle: List<Text>, end: Text) {
  pieces = ber.element(0x80, start)
    + middle.flat_map(piece => ber.element(0x81, piece))
    + ber.element(0x82, end)
  filter = ber.element(0xa4, ber.string("cn") + ber.sequence(pieces))
  pattern = Pattern(start, middle.map(piece => piece[..]), end)
  expect decoded(client.search(filter)).filter == :item(0, :substrings(pattern))
}

type Limit = i32 where it >= 0

fn size_limit_of(size_limit: Limit, time_limit: Limit = 0) -> Size? {
  decoded(
    client.search(client.present("cn"), size_limit: size_limit, time_limit: time_limit)
  ).size_limit
}

test "a search has the size limit that was sent, and 0 is none" (size: Limit, time: Limit) {
  expect size_limit_of(size, time) == if size == 0 { none } else { Size(size) }
}

test "every size limit up to 10,000 is kept, and so are those around each power of two" {
  for limit in 1..=10_000 { expect size_limit_of(Limit(limit)) == limit }
  for bits in 1..=31 {
    for limit in (1 << bits) - 1..=min((1 << bits) + 1, 2_147_483_647) {
      expect size_limit_of(Limit(limit)) == limit
    }
  }
}
