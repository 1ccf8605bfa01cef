// Reads the directory's JSON file, whose format README.md describes. Anything doubtful is refused,
// since a misspelled choice would otherwise show what a member meant to hide.
import json { Json }
import ./directory { Directory }
import ./name { Name, is_attribute_name }
import ./password_hash { PasswordHash }
import ./privacy { AttributeId, Field, Level, Value }
import ./schema { Attribute, Schema }

const object_class = "objectClass"
const naming_contexts = "namingContexts"
const supported_versions = "supportedLDAPVersion"

data File is Json {
  attributes: Map<Text, Level>,  // the level of each attribute, for those who haven't chosen one
  entries: List<FileEntry>,
}

data FileEntry {
  name: Text,
  attributes: Map<Text, List<Text>>,
  privacy: Map<Text, Level> = Map(),
  password_hash: PasswordHash?,
}

// A problem names an entry and an attribute, and never a value.
pub type Problem =
  | bad_attribute_name(attribute: Text)
  | declared_twice(attribute: Text)
  | in_entry(name: Text, problem: EntryProblem)

pub type EntryProblem =
  | bad_name
  | name_taken
  | no_parent
  | undeclared(attribute: Text)
  | repeated(attribute: Text)
  | hidden_but_in_name(attribute: Text)

Problem is Shown {
  fn text(self) -> LogLine {
    match self {
      :bad_attribute_name(attribute) => "{attribute} can't be the name of an attribute"
      :declared_twice(attribute) => "the attribute {attribute} is declared already"
      :in_entry(name, problem) => "the entry {name} {problem.describe()}"
    }
  }
}

fn EntryProblem.describe(self) -> LogLine {
  match self {
    :bad_name => "doesn't have a valid name"
    :name_taken => "has the same name as an earlier one"
    :no_parent => "has to come after its parent"
    :undeclared(attribute) => "has the attribute {attribute}, which isn't declared"
    :repeated(attribute) => "has the attribute {attribute} twice"
    :hidden_but_in_name(attribute) => "can't hide {attribute}, which everyone can read in its name"
  }
}

pub fn parse(text: [u8]) -> Directory {
  file = json.decode_strict<File>(text)
  var loaded = Directory(schema_of(file.attributes))
  add_root(edit loaded, top: file.entries.first()?.name)
  for at, entry in file.entries {
    add_entry(edit loaded, entry, is_top: at == 0) catch EntryProblem(problem) {
      fail Problem.in_entry(entry.name, problem)
    }
  }

  loaded
}

fn schema_of(levels: Map<Text, Level>) -> Schema {
  var declared = Schema()
  for name, default_level in levels {
    if not is_attribute_name(name) { fail Problem.bad_attribute_name(name) }
    if not declared.declare(Attribute { name, default_level }) { fail Problem.declared_twice(name) }
  }

  // The file may declare objectClass itself, to give it another level.
  _ = declared.declare(Attribute { name: object_class, default_level: :public })
  for name in [naming_contexts, supported_versions] {
    attribute = Attribute { name, default_level: :public, is_operational: true }
    if not declared.declare(attribute) { fail Problem.declared_twice(name) }
  }

  declared
}

// Clients read the entry with the empty name to learn where the tree begins (RFC 4512, section
// 5.1).
fn add_root(edit loaded: Directory, top: Text?) {
  var attributes = Map<Text, List<Text>>()
  attributes[supported_versions] = ["3"]
  if top is some(name) { attributes[naming_contexts] = [name] }
  var fields = fields_of(FileEntry { name: "", attributes, password_hash: none }, loaded.schema)
  for edit field in fields { field.level = :public }
  _ = loaded.add(Name.root(), "", fields) else panic("the root is added first")
}

fn add_entry(edit loaded: Directory, entry: FileEntry, is_top: Bool) {
  name = Name.parse(entry.name) else fail EntryProblem.bad_name
  parent = name.parent() else fail EntryProblem.bad_name
  has_parent = parent != Name.root() and loaded.find(parent) is not none
  if not is_top and not has_parent { fail EntryProblem.no_parent }

  fields = fields_of(entry, loaded.schema)
  for attribute in name.attributes() {
    if fields[id_of(attribute, loaded.schema)].level is not :public {
      fail EntryProblem.hidden_but_in_name(attribute)
    }
  }

  id = loaded.add(name, entry.name, fields) else fail EntryProblem.name_taken
  if entry.password_hash is some(hash) { loaded.set_password_hash(id, hash) }
}

fn fields_of(entry: FileEntry, declared: Schema) -> List<Field> {
  var fields =
    declared.attributes.map(attribute => { Field { level: attribute.default_level, values: [] } })
  for id, level in by_id(entry.privacy, declared) { fields[id].level = level }
  for id, texts in by_id(entry.attributes, declared) {
    fields[id].values = texts.map(text => Value(text))
  }

  // Clients use (objectClass=*) to mean every entry.
  edit classes = fields[id_of(object_class, declared)].values
  if classes.is_empty() { classes.push(Value("top")) }
  fields
}

fn by_id<T: Copy + Owned>(by_name: Map<Text, T>, declared: Schema) -> Map<AttributeId, T> {
  var found = Map<AttributeId, T>()
  for attribute, value in by_name {
    id = id_of(attribute, declared)
    if found.has(id) { fail EntryProblem.repeated(attribute) }
    found[id] = value
  }

  found
}

fn id_of(attribute: Str, declared: Schema) -> AttributeId {
  declared.find(attribute) else fail EntryProblem.undeclared(attribute)
}
