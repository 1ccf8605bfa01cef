// The attributes that the directory has. They're declared, and never worked out from the entries,
// or an attribute's being known would show that somebody has a value for it.
import ./privacy { AttributeId, Level }

// An operational attribute is about the server, and is only returned to those who ask for it.
pub data Attribute { name: Text, default_level: Level, is_operational: Bool = false }

pub type Schema { pub readonly attributes: List<Attribute>, ids: Map<Text, AttributeId> }

pub fn Schema.new() -> Schema { Schema { attributes: [], ids: Map() } }

// Returns false if the name is taken.
pub fn Schema.declare(edit self, take attribute: Attribute) -> Bool {
  if @find(attribute.name) is not none { return false }
  @ids[attribute.name.lower_ascii()] = @attributes.size
  @attributes.push(attribute)
  true
}

// The name's case doesn't matter.
pub fn Schema.find(self, name: [u8]) -> AttributeId? { @ids.get((try name.utf8()).lower_ascii()) }
