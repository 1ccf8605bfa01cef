// Tries a pattern that's written with stars.
fn finds(stars: Str, value: Str) -> Bool {
  pieces = stars.split('*').list()
  Pattern(pieces[0], pieces[1..pieces.size - 1], pieces[pieces.size - 1]).matches(key(value))
}

test "case, extra spaces and the encoding of accents don't count" {
  expect key("  Ada \t LOVELACE ") == key("ada lovelace")
  expect key("ZÜRICH") == key("zu\u{308}rich")
  expect key("Straße") == key("STRASSE")
  expect key("New\u{a0}York") == key("new york")
  expect key("Love\u{ad}lace") == key("lovelace")
}

test "accents and the gaps between words do count" {
  expect key("Zürich") != key("Zurich")
  expect key("Ann Arbor") != key("AnnArbor")
}

test "a pattern's pieces are found in order" {
  expect finds(each("ada*", "*LACE", "*a l*", "a*a*l*e", "ada * lovelace", "*"), "Ada  Lovelace")
  expect not finds(each("da*", "*lac", "*lace*ada*", "ad *", "* ovelace", "*al*"), "Ada Lovelace")
  expect finds("*ÜR*", "Zu\u{308}rich")
}

test "pieces can't overlap" {
  expect not finds(each("ab*ba", "*ab*ba*", "ab*b*", "*b*ba"), "aba")
  expect finds(each("ab*ba", "*ab*ba*", "ab*b*", "*b*ba"), "abba")
}

type Letter = a | b
type Token = letter(Letter) | star

// Matches by trying every length for each star.
fn fits(tokens: [Token], letters: [Letter]) -> Bool {
  match tokens.first() else return letters.is_empty() {
    :letter(letter) => letters.first() == letter and fits(tokens[1..], letters[1..])
    :star => fits(tokens[1..], letters) or (not letters.is_empty() and fits(tokens, letters[1..]))
  }
}

test "patterns agree with a search that backtracks" (left: [Token], right: [Token], all: [Letter]) {
  tokens = left.first_items(4) + [Token.star] + right.first_items(4)
  letters = all.first_items(8)
  stars = tokens.map(token => if token is :letter(letter) { letter.name } else { "*" }).join("")
  expect finds(stars, letters.map(letter => letter.name).join("")) == fits(tokens, letters)
}

fn sorts_before(a: Str, b: Str) -> Bool { sort_form(key(a)) < sort_form(key(b)) }

test "values sort by code point, without regard to case or extra spaces" {
  ascending = [
    "",
    "10",
    "9",
    "a",
    "a\u{1}",
    " A  b",
    "a!",
    "AB",
    "Zoe",
    "E\u{301}mile",
    "\u{e000}",
    "😀",
  ]
  for i, a in ascending {
    for j, b in ascending { expect sorts_before(a, b) == (i < j) }
  }
}

test "any two values sort as the code points of their folded words do" (
  start: Text,
  a: Text,
  b: Text,
) {
  [left, right] = [start + a, start + b].map(
    value => unicode.words(fold(value)).join(" ").char_list()
  ) else panic("there are two")
  expect sorts_before(start + a, start + b) == (left < right)
}
