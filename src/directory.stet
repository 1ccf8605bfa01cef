// The entries, and how to find one by its name.
import ./name { Name }
import ./privacy { Caller, EntryId, Field, Profile }
import ./schema { Schema }

// `spelling` is the name as the file has it. Every caller may see an entry's name.
pub data Entry { name: Name, spelling: Text, profile: Profile }

pub type Directory {
  pub readonly schema: Schema,
  pub readonly entries: List<Entry>,
  ids: Map<Name, EntryId>,
  // They aren't attributes, so no search reaches them.
  password_hashes: Map<EntryId, Text> = Map(),
} where entries.size <= 1 << 32  // Each position is an EntryId.
  // Each member owns their own entry and no other.
  claim every id, entry in @entries { entry.profile.owner == id }
  // The index has every entry under its own name, and nothing else.
  claim every id, entry in @entries { @ids.get(entry.name) == id }
  claim every name, id in @ids { id < @entries.size and @entries[id].name == name }
  // No hash is waiting for whoever is added next.
  claim every id, _ in @password_hashes { id < @entries.size }

pub fn Directory.new(take schema: Schema) -> Directory {
  Directory { schema, entries: [], ids: Map() }
}

// Returns none if the name is taken.
pub fn Directory.add(edit self, name: Name, spelling: Str, take fields: List<Field>) -> EntryId? {
  if @ids.has(name) { return none }
  id = EntryId(@entries.size)
  @ids[name] = id
  @entries.push(Entry { name, spelling, profile: Profile(id, fields) })
  id
}

pub fn Directory.find(self, name: Name) -> EntryId? {
  claim if result is some(id) { id < @entries.size and @entries[id].name == name }
  claim every id, entry in @entries {
    if entry.name == name { result == id }
  }

  @ids.get(name)
}

// Returns the name of the nearest entry above a missing one, or "" if there's none. A parent
// comes before its children, so the nearest is the last.
pub fn Directory.nearest_above(self, name: Name) -> Text {
  @entries.last_where(entry => name.is_within(entry.name))?.spelling else ""
}

pub fn Directory.set_password_hash(edit self, id: EntryId, hash: Str) {
  require id < @entries.size

  claim @password_hash(id) == hash
  claim every other: EntryId {
    other == id or @password_hash(other) == (old self).password_hash(other)
  }

  @password_hashes[id] = hash
}

// Returns none for an entry that can't sign in.
pub fn Directory.password_hash(self, id: EntryId) -> Text? {
  claim result == stored_hash(self, id)

  @password_hashes.get(id)
}

// Returns the entry's id in the other directory, if that has its name with the same hash.
pub fn Directory.same_member_in(self, other: Directory, id: EntryId) -> EntryId? {
  require id < @entries.size

  claim if result is some(found) { found < other.entries.size }
  claim every at in 0..other.entries.size { (result == at) == is_same_member(self, id, other, at) }

  other_id = try other.find(@entries[id].name)
  if @password_hashes.get(id) == other.password_hashes.get(other_id) { other_id } else { none }
}

// This is for claims, since package.stet only lets sign_in read a hash.
pub spec fn stored_hash(directory: Directory, id: Int) -> Text? {
  directory.password_hashes.get(try EntryId.of(id))
}

// The two entries have the same name and the same hash.
pub spec fn is_same_member(a: Directory, a_id: Int, b: Directory, b_id: Int) -> Bool {
  a.entries.get(a_id) is some(entry)
    and b.entries.get(b_id)?.name == entry.name
    and stored_hash(a, a_id) == stored_hash(b, b_id)
}

// The two have the same schema, entries and privacy choices. Their values are the same wherever the
// caller may look, and elsewhere may differ, or be missing from one.
pub spec fn look_alike(a: Directory, b: Directory, caller: Caller) -> Bool {
  identical(a.schema, b.schema)
    and a.entries.size == b.entries.size
    and every id in 0..a.entries.size {
      a.entries[id].name == b.entries[id].name
        and a.entries[id].spelling == b.entries[id].spelling
        and privacy.differ_only_in_hidden_values(
          a.entries[id].profile,
          b.entries[id].profile,
          caller,
        )
    }
}
