// Who may see what. The stored values are private to this module, and Profile.values_for is the
// only way to read them, so keep the module small.
import json { Json }
import ./matching

pub type Level is Json =
  | public   // anyone, even an anonymous caller
  | members  // anyone who has signed in
  | private  // only the entry's own member

// An entry's position in the directory. A connection holds one for each of a search's matches until
// its client has read them, so it's kept to 4 bytes.
pub type EntryId = u32

// An attribute's position in the schema.
pub type AttributeId = Size

pub type Caller { pub readonly signed_in_as: EntryId? }

pub fn Caller.anonymous() -> Caller { Caller { signed_in_as: none } }

pub fn Caller.member(id: EntryId) -> Caller { Caller { signed_in_as: id } }

pub type Value { pub readonly text: Text, pub readonly key: Text }
  claim @key == matching.key(@text)

pub fn Value.new(text: Str) -> Value {
  claim result.text == text

  Value { text, key: matching.key(text) }
}

pub data Field { level: Level, values: List<Value> }

// An entry's attributes. It has a field for each one in the schema, even if that has no values, so
// whether an attribute is hidden never depends on whether it's filled in. The fields are frozen an
// entry at a time, or a reload would hold a second copy of them all as it froze the whole
// directory.
pub type Profile { pub readonly owner: EntryId, fields: Frozen<List<Field>> }

pub fn Profile.new(owner: EntryId, take fields: List<Field>) -> Profile {
  Profile { owner, fields: Frozen.of(fields) }
}

// Returns none if the attribute is hidden from the caller, or isn't in the schema.
pub fn Profile.values_for(self, caller: Caller, attribute: AttributeId) -> [Value]? {
  claim (result is not none) == is_shown(self, caller, attribute)
  claim if result is some(values) { values == @fields[attribute].values }

  // Members see all of their own attributes, and nobody else sees a private one.
  claim if attribute < @fields.size and caller.signed_in_as == @owner { result is not none }
  claim if result is not none and @fields[attribute].level is :private {
    caller.signed_in_as == @owner
  }

  // An anonymous caller only sees what's public.
  claim if result is not none and caller.signed_in_as is none {
    @fields[attribute].level is :public
  }

  field = try @fields.get(attribute)
  is_allowed = match field.level {
    :public => true
    :members => caller.signed_in_as is not none
    :private => caller.signed_in_as == @owner
  }

  if is_allowed { field.values } else { none }
}

// These two are for claims. No code can call a spec function.
pub spec fn stored_fields(profile: Profile) -> [Field] { profile.fields }

pub spec fn stored_values(profile: Profile, attribute: Int) -> [Value] {
  if 0 <= attribute < profile.fields.size { profile.fields[attribute].values } else { [] }
}

pub spec fn is_shown(profile: Profile, caller: Caller, attribute: Int) -> Bool {
  if not 0 <= attribute < profile.fields.size { return false }
  level = profile.fields[attribute].level
  id = caller.signed_in_as else return level is :public
  id == profile.owner or level is not :private
}

// The two have the same owner and choices, and the same values wherever the caller may look.
// Elsewhere their values may differ, or be missing from one.
pub spec fn differ_only_in_hidden_values(a: Profile, b: Profile, caller: Caller) -> Bool {
  a.owner == b.owner and a.fields.size == b.fields.size and every attribute in 0..a.fields.size {
    a.fields[attribute].level == b.fields[attribute].level
      and if is_shown(a, caller, attribute) {
        a.fields[attribute].values == b.fields[attribute].values
      }
  }
}
