// Reads the directory's JSON file, whose format README.md describes. Anything doubtful is refused,
// since a misspelled choice would otherwise show what a member meant to hide.
part directory_file_meaning, directory_file_problems, directory_file_secrecy

import json { Json }
import ./directory { Directory, look_alike, stored_hash }
import ./name { Name, Pair, is_attribute_name }
import ./password_hash { PasswordHash, redact }
import ./privacy { AttributeId, Caller, EntryId, Field, Level, Value, stored_fields }
import ./schema { Attribute, Schema, is_same_attribute }
import ./search { Search }
import ./sorting

const object_class = "objectClass"
const naming_contexts = "namingContexts"
const supported_controls = "supportedControl"
const supported_versions = "supportedLDAPVersion"

// An entry with no objectClass has this one, since clients use (objectClass=*) to mean every entry.
const base_class = "top"

data File is Json {
  attributes: Map<Text, Level>,  // the level of each attribute, for those who haven't chosen one
  entries: List<FileEntry>,
}

data FileEntry {
  name: Text,
  attributes: Map<Text, List<Text>>,
  privacy: Map<Text, Level> = Map(),
  password_hash: PasswordHash?,
}

pub fn parse(text: [u8]) -> Directory {
  claim if succeeds { identical(result, load(json.decode_strict<File>(text))) }

  file = json.decode_strict<File>(text) catch error {
    check_levels_and_values(text)
    fail error
  }

  load(file)
}

// What's said of a file that loads. The root isn't one of its entries.
pub fn summary(loaded: Directory) -> LogLine { "ok, entries: {loaded.entries.size - 1}" }

// The decoder's errors give an entry by its number, and leave the attribute out. So this reads a
// file that it has refused, and fails with a problem that names both, if it finds one.
fn check_levels_and_values(text: [u8]) {
  options = json.Options { allow_duplicates: true, keep_deeper_raw: true }
  document = json.parse_with(text, options)
  schema = schema_of(document.at("attributes").decode_strict<Map<Text, Level>>() catch _ { return })
  for entry in document.at("entries").as_list() else json.no_items {
    check_listings(entry, schema) catch EntryProblem(problem) {
      fail Problem.in_entry(entry.at("name").text(), problem)
    }
  }
}

fn check_listings(entry: json.Node, schema: Schema) {
  check_types<Level>(entry.at("privacy"), :choices, schema)
  check_types<List<Text>>(entry.at("attributes"), :attributes, schema)
}

// Each of the listing's members has to be a T, under a declared name.
fn check_types<T: Json + Owned>(by_name: json.Node, listing: Listing, schema: Schema) {
  for at, member in (by_name.as_object() else return).list() {
    _ = id_in_listing(member.name, listing, at, schema)
    _ = member.value.decode_strict<T>() catch _ {
      fail EntryProblem.wrong_type(listing, member.name)
    }
  }
}

fn load(file: File) -> Directory {
  // The root comes first, and has no password. The file's entries follow, in order.
  claim if succeeds {
    result.entries.size == file.entries.size + 1
      and stored_hash(result, 0) is none
      and has_defaults_of(result.schema, file.attributes)
      and every at, entry in file.entries { holds_entry(result, at + 1, entry) }
  }

  // An entry only has what the file declares.
  claim if succeeds {
    every entry in file.entries { only_uses(entry, file.attributes) }
  }

  // The schema and the root don't depend on any entry's values.
  claim if succeeds {
    root = result.entries[0]
    identical(result.schema, schema_of(file.attributes))
      and root.name == Name.root()
      and root.spelling == ""
      and stored_fields(root.profile) == root_fields(file.entries.first()?.name, result.schema)
  }

  var loaded = Directory(schema_of(file.attributes))
  fields = root_fields(file.entries.first()?.name, loaded.schema)
  _ = loaded.add(Name.root(), "", fields) else panic("the root is added first")
  spec start = loaded
  for at, entry in file.entries {
    invariant loaded.entries.size == at + 1 and extends(loaded, start)
    invariant every done in 0..at { holds_entry(loaded, done + 1, file.entries[done]) }
    invariant every done in 0..at { only_uses_declared_in(file.entries[done], start.schema) }

    add_entry(edit loaded, entry, is_top: at == 0) catch EntryProblem(problem) {
      fail Problem.in_entry(entry.name, problem)
    }
  }

  prove every entry in file.entries { only_uses(entry, file.attributes) } by {
    schema_declares_as_file_does(entry, start.schema, file.attributes)
  }

  loaded
}

fn schema_of(levels: Map<Text, Level>) -> Schema {
  claim if succeeds {
    has_defaults_of(result, levels) and adds_only_operational(result, levels)
  }

  var schema = Schema()
  for name, default_level in levels {
    invariant every attribute in schema.attributes {
      levels.get(attribute.name) == attribute.default_level
    }

    if not is_attribute_name(name) { fail Problem.bad_attribute_name(name) }
    if not schema.add(Attribute { name, default_level }) { fail Problem.declared_twice(name) }
  }

  prove has_defaults_of(schema, levels)

  // The file may declare objectClass itself, to give it another level.
  _ = schema.add(Attribute { name: object_class, default_level: :public })
  for name in [naming_contexts, supported_versions, supported_controls] {
    invariant has_defaults_of(schema, levels) and adds_only_operational(schema, levels)

    attribute = Attribute { name, default_level: :public, is_operational: true }
    if not schema.add(attribute) { fail Problem.declared_twice(name) }
  }

  schema
}

// Clients read the entry with the empty name to learn where the tree begins (RFC 4512, section
// 5.1). All of it is public, whatever the file's defaults are.
fn root_fields(top: Text?, schema: Schema) -> List<Field> {
  var texts: List<(Str, Str)> = [
    (object_class, base_class),
    (supported_versions, "3"),
    (supported_controls, sorting.request_control),
  ]
  if top is some(name) { texts.push((naming_contexts, name)) }

  var fields = schema.attributes.map(_ => Field { level: :public, values: [] })
  for (attribute, text) in texts {
    fields[built_in_id(attribute, schema)].values = [Value(text)]
  }

  fields
}

// Every schema has objectClass and the operational attributes.
fn built_in_id(attribute: Str, schema: Schema) -> AttributeId {
  schema.find(attribute) else panic("schema_of adds it")
}

fn add_entry(edit loaded: Directory, entry: FileEntry, is_top: Bool) {
  claim if succeeds {
    loaded.entries.size == old loaded.entries.size + 1
      and extends(loaded, old loaded)
      and holds_entry(loaded, old loaded.entries.size, entry)
  }

  claim if succeeds { only_uses_declared_in(entry, loaded.schema) }

  name = Name.parse(entry.name) else fail EntryProblem.bad_name
  parent = name.parent() else fail EntryProblem.bad_name
  has_parent = parent != Name.root() and loaded.find(parent) is not none
  if not is_top and not has_parent { fail EntryProblem.no_parent }

  fields = fields_of(entry, loaded.schema)
  check_public(name.attributes(), fields, loaded.schema)

  // A taken name is reported first, since correcting it may supply the value too.
  lacking = lacking_value(name, fields, loaded.schema)
  id = loaded.add(name, entry.name, fields) else fail EntryProblem.name_taken
  if lacking is some(attribute) { fail EntryProblem.lacks_value_in_name(attribute) }
  if entry.password_hash is some(hash) { loaded.set_password_hash(id, hash) }
}

// Everyone can read the attributes in a name.
fn check_public(attributes: [Text], fields: [Field], schema: Schema) {
  claim if succeeds {
    are_declared_in(attributes, schema) and every attribute in attributes {
      schema.find(attribute) is some(id) and fields[id].level is :public
    }
  }

  for attribute in attributes {
    if fields[id_in_name(attribute, schema)].level is not :public {
      fail EntryProblem.hidden_but_in_name(attribute)
    }
  }
}

// Returns an attribute that lacks the value that the name's first component gives it. Apps find
// whom to sign in by searching for that value.
fn lacking_value(name: Name, fields: [Field], schema: Schema) -> Text? {
  claim if succeeds and result is none {
    every pair in name.own_pairs() {
      schema.find(pair.attribute) is some(id) and has_key(fields[id], pair.key)
    }
  }

  for pair in name.own_pairs() {
    id = id_in_name(pair.attribute, schema)
    if not fields[id].values.any(value => value.key == pair.key) {
      return schema.attributes[id].name
    }
  }

  none
}

fn fields_of(entry: FileEntry, schema: Schema) -> List<Field> {
  claim if succeeds { has_fields_of(result, entry, schema) }
  claim if succeeds {
    are_declared_in(entry.attributes.keys(), schema)
      and are_declared_in(entry.privacy.keys(), schema)
  }

  choices = by_id(entry.privacy, :choices, schema)
  texts = by_id(entry.attributes, :attributes, schema)
  classes = built_in_id(object_class, schema)
  var fields = List<Field>()
  fields.reserve(schema.attributes.size)
  for id, attribute in schema.attributes {
    invariant fields.size == id
      and every done in 0..id { is_field_of(fields[done], entry, schema.attributes[done]) }

    var values = values_of(texts.get(id) else [])
    if id == classes and values.is_empty() { values.push(Value(base_class)) }
    fields.push(Field { level: choices.get(id) else attribute.default_level, values })
  }

  fields
}

fn values_of(texts: [Text]) -> List<Value> {
  claim result.map(value => value.text) == texts

  texts.map(text => Value(text))
}

fn by_id<T: Copy + Owned>(
  by_name: Map<Text, T>,
  listing: Listing,
  schema: Schema,
) -> Map<AttributeId, T> {
  claim if succeeds {
    every attribute, value in by_name {
      schema.find(attribute) is some(id) and result.get(id) == value
    }
  }

  claim if succeeds {
    every id, attribute in schema.attributes { result.get(id) == look_up(by_name, attribute.name) }
  }

  claim if succeeds { are_declared_in(by_name.keys(), schema) }

  var found = Map<AttributeId, T>()
  for at in 0..by_name.size {
    invariant every id, _ in found {
      any name, _ in by_name { schema.find(name) == id }
    }

    invariant every done in 0..at {
      schema.find(by_name.key_at(done)) is some(id)
        and not schema.attributes[id].is_operational
        and found.get(id) == by_name.value_at(done)
    }

    attribute = by_name.key_at(at)
    id = id_in_listing(attribute, listing, at, schema)
    if found.has(id) { fail EntryProblem.repeated(attribute) }
    found[id] = by_name.value_at(at)
  }

  found
}

// `at` is where the listing has this name, counting from 0.
fn id_in_listing(attribute: Str, listing: Listing, at: Size, schema: Schema) -> AttributeId {
  schema.find_declared(attribute) else fail EntryProblem.undeclared(listing, at + 1)
}

fn id_in_name(attribute: Str, schema: Schema) -> AttributeId {
  schema.find_declared(attribute) else fail EntryProblem.undeclared_in_name(attribute)
}
