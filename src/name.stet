// Distinguished names, such as "uid=ada,ou=people,dc=example" (RFC 4514).
import scan
import ./matching

// A name's components, from the top of the tree down. Each is kept in one standard spelling, with
// its values percent-encoded, so two names are equal however they were written.
pub type Name { components: List<Text> }

const attribute_characters = ascii_set_where(c => c is 'a'..='z' | 'A'..='Z' | '0'..='9' | '-')
const special = ascii_set("\"+,;<>\\\0")  // A value can only have these if they're escaped.

pub fn is_attribute_name(text: Str) -> Bool {
  text.get(0) is some(first)
    and first.is_letter()
    and text.bytes.all(c => attribute_characters.has(c))
}

// The empty name, which is above every other.
pub fn Name.root() -> Name {
  claim is_root(result)

  Name { components: [] }
}

// These describe the tree for claims, without the code's own tests of a name.
pub spec fn is_root(name: Name) -> Bool { name.components.is_empty() }

pub spec fn is_child(name: Name, parent: Name) -> Bool {
  name.components.last() is some(own) and name.components == parent.components + [own]
}

pub spec fn is_at_or_below(name: Name, base: Name) -> Bool {
  base.components.is_prefix_of(name.components)
}

// Returns none for what isn't a name, and for the forms that are left out: an attribute that's
// given by its number, and a value that's given as BER after a #.
pub fn Name.parse(text: [u8]) -> Name? {
  if text.is_empty() { return Name.root() }
  var input = scan.new(try text.utf8()), components = List<Text>()
  loop {
    var pairs: List<Text> = [try read_pair(edit input)]
    while input.eat("+") { pairs.push(try read_pair(edit input)) }
    components.push(pairs.sorted().join("+"))
    if input.is_at_end() { return Name { components: components.reversed() } }
    if not input.eat(",") { return none }
  }
}

// Reads "attribute=value", and returns it in the standard spelling.
fn read_pair(edit input: scan.Scanner) -> Text? {
  attribute = input.eat_until('=').trim()
  if not is_attribute_name(attribute) or not input.eat("=") { return none }
  input.skip_while(" ")
  if input.eat("#") { return none }

  var value = copy input.eat_until_one_of(special).bytes
  while input.eat("\\") {
    value.push(try read_escape(edit input))
    value.extend(input.eat_until_one_of(special))
  }

  "{attribute.lower_ascii()}={matching.key(try value.utf8()).trim().percent_encode()}"
}

// Reads what follows a backslash, which is a special character or two hex digits.
fn read_escape(edit input: scan.Scanner) -> u8? {
  first = try input.next()
  if first is '"' | '+' | ',' | ';' | '<' | '>' | '\\' | ' ' | '#' | '=' { return u8(Int(first)) }
  (high, low) = (try first.to_digit(16), try (try input.next()).to_digit(16))
  u8(16 * high + low)
}

// Two names have the same standard spelling just when they're equal.
pub fn Name.standard_spelling(self) -> Text { @components.reversed().join(",") }

// How many components the name has.
pub fn Name.depth(self) -> Size { @components.size }

pub fn Name.parent(self) -> Name? {
  claim if result is some(parent) { is_child(self, parent) } else { is_root(self) }

  if @depth() == 0 { none } else { Name { components: @components[..@depth() - 1] } }
}

// Whether this name is `base` or lies below it.
pub fn Name.is_within(self, base: Name) -> Bool {
  claim result == is_at_or_below(self, base)

  @depth() >= base.depth() and @components[..base.depth()] == base.components
}

// The attributes whose values the name spells out.
pub fn Name.attributes(self) -> List<Text> {
  @components.flat_map(component => component.split('+').map(pair => copy pair.cut('=').0))
}

// `key` is the value's matching.key.
pub data Pair { attribute: Text, key: Text }

// The pairs in the component that's written first, which names the entry among its siblings.
pub fn Name.own_pairs(self) -> List<Pair> {
  claim every pair in result { @attributes().has(pair.attribute) }

  own = @components.last() else return []
  own.split('+').map(pair => {
    (attribute, encoded) = pair.cut('=')
    words = encoded?.percent_decode() else panic("read_pair spelled it")
    Pair { attribute, key: " {words} " }
  })
}
