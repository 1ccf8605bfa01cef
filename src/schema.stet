// The attributes that the directory has. They're never worked out from the entries, or an
// attribute's being known would show that somebody has a value for it.
import ./privacy { AttributeId, Level }

// Each attribute is either declared or operational. The declared ones are the file's, along with
// objectClass, and entries may only use those. The operational ones are the root's. They're about
// the server, and are only returned to those who ask for them.
pub data Attribute { name: Text, default_level: Level, is_operational: Bool = false }

pub type Schema { pub readonly attributes: List<Attribute>, ids: Map<Text, AttributeId> }
  // The index has every attribute under its own name, and nothing else.
  claim every id, attribute in @attributes { @ids.get(attribute.name.lower_ascii()) == id }
  claim every key, id in @ids {
    id < @attributes.size and @attributes[id].name.lower_ascii() == key
  }

pub spec fn is_same_attribute(a: Str, b: Str) -> Bool { a.lower_ascii() == b.lower_ascii() }

pub fn Schema.new() -> Schema { Schema { attributes: [], ids: Map() } }

// Returns false if the name is taken.
pub fn Schema.add(edit self, take attribute: Attribute) -> Bool {
  claim result
    == every known in old @attributes { not is_same_attribute(known.name, attribute.name) }
  claim @attributes == if result { old @attributes + [attribute] } else { old @attributes }

  if @find(attribute.name) is not none { return false }
  @ids[attribute.name.lower_ascii()] = @attributes.size
  @attributes.push(attribute)
  true
}

// The name's case doesn't matter.
pub fn Schema.find(self, name: [u8]) -> AttributeId? {
  claim if result is some(id) { id < @attributes.size }
  claim if name.utf8() is some(text) {
    every id, attribute in @attributes { (result == id) == is_same_attribute(attribute.name, text) }
  }

  @ids.get((try name.utf8()).lower_ascii())
}

// Like `find`, but leaves out the operational attributes.
pub fn Schema.find_declared(self, name: [u8]) -> AttributeId? {
  id = try @find(name)
  if @attributes[id].is_operational { none } else { id }
}
