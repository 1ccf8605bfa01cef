// What a file says, for claims. It goes by attributes' names, and uses none of the loader's code.
part of directory_file

// What a map has for an attribute, in whatever case it spells the name.
spec fn look_up<T: Copy + Owned>(by_name: Map<Text, T>, attribute: Str) -> T? {
  by_name.entry_list().first_where(pair => is_same_attribute(pair.key, attribute))?.value
}

// The field has the entry's values. An entry with no objectClass gets "top".
spec fn has_values_of(field: Field, entry: FileEntry, attribute: Str) -> Bool {
  loaded = field.values.map(value => value.text)
  if look_up(entry.attributes, attribute) is some(texts) and not texts.is_empty() {
    return loaded == texts
  }

  if is_same_attribute(attribute, object_class) { loaded == ["top"] } else { loaded.is_empty() }
}

spec fn is_field_of(field: Field, entry: FileEntry, attribute: Attribute) -> Bool {
  field.level == (look_up(entry.privacy, attribute.name) else attribute.default_level)
    and has_values_of(field, entry, attribute.name)
}

spec fn has_fields_of(fields: [Field], entry: FileEntry, schema: Schema) -> Bool {
  fields.size == schema.attributes.size
    and every id, attribute in schema.attributes { is_field_of(fields[id], entry, attribute) }
    // No choice is dropped, as a misspelled or repeated one might be.
    and every name, choice in entry.privacy {
      schema.find(name) is some(id) and fields[id].level == choice
    }
}

// The schema has every attribute that the file declares, with the file's default.
spec fn has_defaults_of(schema: Schema, levels: Map<Text, Level>) -> Bool {
  (every name, _ in levels {
    any attribute in schema.attributes { attribute.name == name }
  })
    and every attribute in schema.attributes {
      attribute.default_level == (look_up(levels, attribute.name) else :public)
    }
}

// Each attribute in the entry's values, choices and name is objectClass, or is among the file's.
spec fn only_uses(entry: FileEntry, levels: Map<Text, Level>) -> Bool {
  (every attribute, _ in entry.attributes { is_declared(attribute, levels) })
    and (every attribute, _ in entry.privacy { is_declared(attribute, levels) })
    and if Name.parse(entry.name) is some(name) {
      every attribute in name.attributes() { is_declared(attribute, levels) }
    }
}

spec fn is_declared(attribute: Str, levels: Map<Text, Level>) -> Bool {
  is_same_attribute(attribute, object_class) or look_up(levels, attribute) is not none
}

// Whatever the schema has that isn't declared is operational.
spec fn adds_only_operational(schema: Schema, levels: Map<Text, Level>) -> Bool {
  every attribute in schema.attributes {
    attribute.is_operational or is_declared(attribute.name, levels)
  }
}

// Like `only_uses`, but goes by the schema, which is what the loader has at hand.
spec fn only_uses_declared_in(entry: FileEntry, schema: Schema) -> Bool {
  are_declared_in(entry.attributes.keys(), schema)
    and are_declared_in(entry.privacy.keys(), schema)
    and if Name.parse(entry.name) is some(name) { are_declared_in(name.attributes(), schema) }
}

spec fn are_declared_in(names: [Text], schema: Schema) -> Bool {
  every name in names {
    schema.find(name) is some(id) and not schema.attributes[id].is_operational
  }
}

proof fn schema_declares_as_file_does(entry: FileEntry, schema: Schema, levels: Map<Text, Level>) {
  require only_uses_declared_in(entry, schema), adds_only_operational(schema, levels)

  claim only_uses(entry, levels)
}

// The entry with this id has the name, choices, values and password hash that the file gives it.
spec fn holds_entry(loaded: Directory, id: Int, entry: FileEntry) -> Bool {
  stored = loaded.entries.get(id) else return false
  Name.parse(entry.name) == stored.name
    and stored.spelling == entry.name
    and has_fields_of(stored_fields(stored.profile), entry, loaded.schema)
    and stored_hash(loaded, id) == entry.password_hash
    // Everyone can read a name, so nothing that it spells out is meant to be hidden.
    and every name in stored.name.attributes() {
      loaded.schema.find(name) is some(at) and stored_fields(stored.profile)[at].level is :public
    }
    // The values in its own part of the name are among its public values.
    and every pair in stored.name.own_pairs() {
      loaded.schema.find(pair.attribute) is some(at)
        and stored_fields(stored.profile)[at].level is :public
        and has_key(stored_fields(stored.profile)[at], pair.key)
    }
}

spec fn has_key(field: Field, key: Str) -> Bool {
  any value in field.values { value.key == key }
}

// Entries may have been added, but nothing that was there has changed.
spec fn extends(now: Directory, earlier: Directory) -> Bool {
  identical(now.schema, earlier.schema)
    and earlier.entries.size <= now.entries.size
    and every id, entry in earlier.entries {
      now.entries[id] == entry and stored_hash(now, id) == stored_hash(earlier, id)
    }
}

// Who may see what the member of the file's entry `at` has put at this level.
spec fn is_open_to(caller: Caller, level: Level, at: Int) -> Bool {
  match level {
    :public => true
    :members => caller.signed_in_as is not none
    :private => caller.signed_in_as == at + 1
  }
}

// If I wrote a choice in the file, then just the callers that it names can read that attribute.
pub proof fn choices_are_obeyed(text: [u8], at: Size, attribute: Text, caller: Caller) {
  claim if json.decode_strict<File>(text) returns file
      and parse(text) returns loaded
      and file.entries.get(at)?.privacy.get(attribute) is some(choice) {
    loaded.schema.find(attribute) is some(id)
      and (loaded.entries[at + 1].profile.values_for(caller, id) is not none)
        == is_open_to(caller, choice, at)
  }
}

// Anyone can find each entry by an equality search for any value in its name's first component.
pub proof fn entries_are_found_by_name(
  text: [u8],
  id: EntryId,
  pair: Pair,
  asked: Search,
  caller: Caller,
) {
  claim if parse(text) returns loaded
      and loaded.entries.get(id) is some(entry)
      and entry.name.own_pairs().has(pair) {
    loaded.schema.find(pair.attribute) is some(attribute)
      and if asked.filter == :item(attribute, :equals(pair.key))
          and asked.base == Name.root()
          and asked.scope is :subtree
          and asked.size_limit is none {
            asked.find(loaded, caller) is some(found) and found.ids.has(id)
          }
  }

  if parse(text) returns loaded and id < loaded.entries.size {
    search.match_is_found(id, asked, loaded, caller)
  }
}
