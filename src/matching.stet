// Compares text as LDAP's caseIgnoreMatch and caseIgnoreSubstringsMatch do (RFC 4518): without
// regard to case, to how accents are encoded, or to extra spaces.
import unicode

// Two values are equal if their keys are. A key has one space at each end and two between words, so
// that the pieces "a " and " b" can both be found in "a b".
pub fn key(value: Str) -> Text { " {spaced_words(fold(value))} " }

// These bytes compare as the folded values' code points do. The key's last space is left out, since
// it would put a value after a longer one that goes on with a control character.
pub fn sort_form(key: [u8]) -> [u8] { key.strip_suffix(" ") else key }

fn fold(text: Str) -> Text {
  if text.is_ascii() { return text.lower_ascii() }
  var kept = ""
  for character in unicode.nfkd(text).chars {
    if not unicode.is_default_ignorable(character) { kept.push_char(character) }
  }

  unicode.nfkc(unicode.fold_full(kept))
}

fn spaced_words(text: Str) -> Text { unicode.words(text).join("  ") }

// The pieces between the stars of a filter such as (cn=a*b*c). An empty piece matches anywhere.
pub type Pattern { start: Text, middle: List<Text>, end: Text }

pub fn Pattern.new(start: Str, middle: [Str], end: Str) -> Pattern {
  Pattern {
    start: if start.is_empty() { "" } else { piece_key(" {start}") },
    middle: middle.filter(piece => not piece.is_empty()).map(piece => piece_key(piece)),
    end: if end.is_empty() { "" } else { piece_key("{end} ") },
  }
}

// A space at either end of a piece stands for the edge of a word.
fn piece_key(piece: Str) -> Text {
  folded = fold(piece)
  words = unicode.words(folded)
  [first, ..] = words else return " "
  before = if folded.starts_with(first) { "" } else { " " }
  after = if folded.ends_with(words[words.size - 1]) { "" } else { " " }
  "{before}{spaced_words(folded)}{after}"
}

// Takes each piece at the first place where it fits, which never has to be taken back.
pub fn Pattern.matches(self, key: [u8]) -> Bool {
  claim result == fits_pattern(key, self)

  after_start = key.strip_prefix(@start) else return false
  var rest = after_start.strip_suffix(@end) else return false
  for done, piece in @middle {
    // All that's left to decide is whether the other pieces fit in the rest.
    invariant fits_pattern(key, self) == has_in_order(rest, @middle[done..])

    at = rest.find_bytes(piece) else return false
    proof first_place_will_do(rest, @middle[done..], at)
    rest = rest[at + piece.size..]
  }

  true
}

// The pieces are all in a value's key, in order and without overlapping.
pub spec fn fits_pattern(key: [u8], pattern: Pattern) -> Bool {
  (from, to) = (pattern.start.size, key.size - pattern.end.size)
  from <= to
    and key[..from] == pattern.start
    and key[to..] == pattern.end
    and has_in_order(key[from..to], pattern.middle)
}

spec fn has_in_order(text: [u8], pieces: [Text]) -> Bool {
  piece = pieces.first() else return true
  any at in 0..=text.size {
    appears_at(text, piece, at) and has_in_order(text[at + piece.size..], pieces[1..])
  }
}

proof fn first_place_will_do(text: [u8], pieces: [Text], first: Int) {
  require pieces.size > 0, appears_at(text, pieces[0], first)
  require every at in 0..first { not appears_at(text, pieces[0], at) }

  claim has_in_order(text, pieces) == has_in_order(text[first + pieces[0].size..], pieces[1..])

  size = pieces[0].size
  prove every at in first..=text.size - size {
    if has_in_order(text[at + size..], pieces[1..]) {
      has_in_order(text[first + size..], pieces[1..])
    }
  }
}
