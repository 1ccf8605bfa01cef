// Compares text as LDAP's caseIgnoreMatch and caseIgnoreSubstringsMatch do (RFC 4518): without
// regard to case, to how accents are encoded, or to extra spaces.
import unicode

// Two values are equal if their keys are. A key has one space at each end and two between words, so
// that the pieces "a " and " b" can both be found in "a b".
pub fn key(value: Str) -> Text { " {spaced_words(fold(value))} " }

fn fold(text: Str) -> Text {
  if text.is_ascii() { return text.lower_ascii() }
  var kept = ""
  for character in unicode.nfkd(text).chars {
    if not unicode.is_default_ignorable(character) { kept.push_char(character) }
  }

  unicode.nfkc(unicode.fold_full(kept))
}

fn spaced_words(text: Str) -> Text { unicode.words(text).join("  ") }

// The pieces between the stars of a filter such as (cn=a*b*c). An empty piece matches anywhere.
pub type Pattern { start: Text, middle: List<Text>, end: Text }

pub fn Pattern.new(start: Str, middle: [Str], end: Str) -> Pattern {
  Pattern {
    start: if start.is_empty() { "" } else { piece_key(" {start}") },
    middle: middle.filter(piece => not piece.is_empty()).map(piece => piece_key(piece)),
    end: if end.is_empty() { "" } else { piece_key("{end} ") },
  }
}

// A space at either end of a piece stands for the edge of a word.
fn piece_key(piece: Str) -> Text {
  folded = fold(piece)
  words = unicode.words(folded)
  [first, ..] = words else return " "
  before = if folded.starts_with(first) { "" } else { " " }
  after = if folded.ends_with(words[words.size - 1]) { "" } else { " " }
  "{before}{spaced_words(folded)}{after}"
}

// Whether the pieces are all in a value's key, in order and without overlapping.
pub fn Pattern.matches(self, key: Str) -> Bool {
  after_start = key.strip_prefix(@start) else return false
  var rest = after_start.strip_suffix(@end) else return false
  for piece in @middle { rest = rest.cut_text(piece).1 else return false }
  true
}
