import ./matching
import ./samples { adas_hash, example }

// Parses a file that has a top entry, and then this one.
fn parse_with(name: Str, attributes: Str = "", privacy: Str = "") -> Directory {
  parse(concat([
    `{"attributes": {"dc": "public", "uid": "public", "city": "members"}, "entries": [`,
    `{"name": "dc=example", "attributes": {"dc": ["example"]}}, {"name": `,
    json.quote(name),
    `, "attributes": {`,
    attributes,
    `}, "privacy": {`,
    privacy,
    "}}]}",
  ]))
}

fn city_shown_to(caller: Caller, loaded: Directory, uid: Str) -> List<Text>? {
  id = try loaded.find(try Name.parse("UID={uid}, ou=people, dc=alumni, dc=example"))
  values = try loaded.entries[id].profile.values_for(caller, try loaded.schema.find("CITY"))
  values.map(value => value.text)
}

test "a member's choice takes the place of the attribute's default" {
  loaded = parse(example)
  expect city_shown_to(Caller.anonymous(), loaded, "ada") == ["London"]
  expect city_shown_to(Caller.anonymous(), loaded, "ben") is none
  expect city_shown_to(Caller.member(0), loaded, "ben") == ["Zürich"]
  expect city_shown_to(Caller.member(0), loaded, "cleo") is none
}

test "a choice that's misspelled or ambiguous is refused" {
  ada = "uid=ada,dc=example"
  expect parse_with(ada, privacy: `"ctiy": "private"`) fails Problem.in_entry(
    _,
    :undeclared(:choices, 1),
  )
  expect parse_with(ada, privacy: `"city": "private", "City": "public"`) fails Problem.in_entry(
    _,
    :repeated("City"),
  )
  expect parse_with(ada, privacy: `"city": "private", "city": "public"`) fails json.Error { .. }
  expect parse_with(ada, privacy: `"city": "secret"`) fails Problem.in_entry(
    _,
    :wrong_type(:choices, "city"),
  )
  expect parse(example.replace(`"privacy"`, `"privcy"`)) fails json.Error { .. }
}

test "an attribute can't be hidden if any part of the entry's name gives it away" {
  expect parse_with("uid=ada,dc=example", privacy: `"uid": "members"`) fails Problem.in_entry(
    _,
    :hidden_but_in_name("uid"),
  )
  expect parse_with("uid=ada,dc=example", privacy: `"dc": "private"`) fails Problem.in_entry(
    _,
    :hidden_but_in_name("dc"),
  )
  expect parse_with("uid=ada+city=Rome,dc=example") fails Problem.in_entry(
    _,
    :hidden_but_in_name("city"),
  )
}

test "a hidden attribute in a name is refused for being hidden, whatever the entry's values" {
  values = each("", `"city": ["Rome"]`, `"city": ["Oslo"]`, `"city": ["Rome"], "uid": ["ada"]`)
  name = each("uid=ada+city=Rome,dc=example", "dc=lacking+city=Rome,dc=example")
  expect parse_with(name, values) fails Problem.in_entry(_, :hidden_but_in_name("city"))
}

test "a name's value has to be under its own attribute, which the error spells as it's declared" {
  expect parse_with("uid=ada,dc=example", `"dc": ["ada"]`) fails Problem.in_entry(
    _,
    :lacks_value_in_name("uid"),
  )
  expect parse_with("objectclass=person,dc=example") fails Problem.in_entry(
    _,
    :lacks_value_in_name("objectClass"),
  )
}

test "the objectClass that an entry is given counts as one of its values" {
  expect parse_with("objectClass=top,dc=example").entries.size == 3
}

test "the entries have to make one tree" {
  expect parse_with(each("", "ada")) fails Problem.in_entry(_, :bad_name)
  expect parse_with(each("uid=ada,dc=elsewhere", "dc=other")) fails Problem.in_entry(_, :no_parent)
  expect parse(example.replace("uid=ben", "UID=Ada")) fails Problem.in_entry(_, :name_taken)
}

test "each attribute has to be declared once, under a plain name" {
  expect parse_with("uid=ada,dc=example", `"pet": ["cat"]`) fails Problem.in_entry(
    _,
    :undeclared(:attributes, 1),
  )
  expect parse_with("pet=cat,dc=example") fails Problem.in_entry(_, :undeclared_in_name("pet"))
  expect parse(
    `{"attributes": {"cn": "public", "CN": "private"}, "entries": []}`
  ) fails Problem.declared_twice("CN")
  expect parse(
    `{"attributes": {"supportedControl": "public"}, "entries": []}`
  ) fails Problem.declared_twice("supportedControl")
  expect parse(
    `{"attributes": {"cn;lang-en": "public"}, "entries": []}`
  ) fails Problem.bad_attribute_name(_)
}

test "a name can't have one of the root's operational attributes" {
  file = `{"attributes": {"dc": "public"}, `
    + `"entries": [{"name": "dc=a,namingContexts=b", "attributes": {"dc": ["a"]}}]}`
  expect parse(file) fails Problem.in_entry(_, :undeclared_in_name("namingcontexts"))
}

test "a password that isn't hashed is refused" {
  expect parse(example.replace("$argon2id", "secret")) fails json.Error { .. }
}

test "a hash that hash-password didn't print is refused, by its place and not its value" {
  message = "{parse(example.replace(adas_hash(), "$nonsense")).entries.size}" catch e { "{e}" }
  expect message.contains("entries[2].password_hash") and message.contains("hash-password printed")
  expect not message.contains("nonsense")
}

fn reason_for(text: [u8]) -> Text {
  _ = parse(text) catch e { return "{e}" }
  panic("the file loaded")
}

test "a level that isn't one is refused by its entry and attribute" {
  level = each(`"privat"`, `"London"`, `"Private"`, `["London"]`, `{"London": 1}`, "null", "3")
  expect reason_for(example.replace(`"city": "public"`, `"city": ` + level))
    == `the entry "uid=ada,ou=people,dc=alumni,dc=example" `
      + "needs public, members or private as its level for city"
}

test "values that aren't a list of strings are refused by their entry and attribute" {
  values = each(
    `"ben@rail.example"`,
    `["ben@rail.example", 42]`,
    `[["ben@rail.example"]]`,
    `["ben@rail.example", null]`,
    `["ben@rail.example\ud800"]`,
    `{"ben@rail.example": 1, "ben@rail.example": 2}`,
    "null",
    "[".repeat(200) + "]".repeat(200),
  )
  expect reason_for(example.replace(`["ben@rail.example"]`, values))
    == `the entry "uid=ben,ou=people,dc=alumni,dc=example" needs a list of strings as its mail values`
}

test "an entry is named even if its name comes last" {
  file = `{"attributes": {"city": "public"}, `
    + `"entries": [{"privacy": {"city": "privat"}, "name": "dc=example"}]}`
  expect parse(file) fails Problem.in_entry("dc=example", :wrong_type(:choices, "city"))
}

test "a hash that's pasted in place of a name isn't repeated" {
  hash = json.quote(adas_hash())
  (name, pasted) = each(
    (`"uid=ben,ou=people,dc=alumni,dc=example"`, hash),
    (`"mail": "private"`, "{hash}: \"private\""),
    (`"mail": "members"`, "{hash}: \"members\""),
    (`"mail": "members"`, "{hash}: 1"),
    (`"mail": ["ben@rail.example"]`, "{hash}: 1"),
    (`"password_hash"`, hash),
  )
  expect not reason_for(example.replace(name, pasted)).contains("argon2")
}

test "wherever a file is damaged, the reason has no hash or stored value" (at: u16, byte: u8) {
  var damaged = copy example
  position = at % example.size
  match each(0..3) {
    0 => damaged[position] = byte
    1 => _ = damaged.remove(position)
    else => damaged.truncate(position)
  }

  _ = parse(damaged) catch e {
    for secret in ["argon2", "dxrz", "5wFb", "Okafor", "2009", "London", "Alpine", "ben@rail"] {
      expect not "{e}".contains(secret)
    }

    return
  }
}

table Slot   | field: Str   | noun: Str {
  attributes | "attributes" | "attributes"
  choices    | "privacy"    | "privacy choices"
}

// `entry` and `position` are taken modulo the lengths of their lists.
data Slip { entry: u8, slot: Slot, position: u8, is_repeated: Bool }

// Returns the example with one more member in a list, and the reason that an undeclared one gets.
fn with_slip(slip: Slip, name: Str, value: Str) -> (Text, Text) {
  document = json.parse(example)
  entry = document.at("entries").item(slip.entry % 5)
  var members = List<Text>()
  if entry.at(slip.slot.field).as_object() is some(others) {
    for other in others {
      members.push("{json.quote(other.name)}:{other.value.json()}")
    }
  }

  at = slip.position % (members.size + 1)
  for _ in 0..if slip.is_repeated { 2 } else { 1 } {
    members.insert(at, "{json.quote(name)}:{value}")
  }

  var changed = json.object().raw(slip.slot.field, "\{{members.join(",")}}")
  for field in entry.entries() {
    if field.name != slip.slot.field { changed = changed.raw(field.name, field.value.json()) }
  }

  place = "position {at + 1} in its {slip.slot.noun}"
  reason = "the entry {entry.at("name").json()} has an undeclared attribute at {place}"
  (document.root().json().replace(entry.json(), changed.finish()), reason)
}

test "whatever an undeclared name and its value are, the reason gives just its entry and place" (
  slip: Slip,
  drawn: Text,
) {
  name = each(drawn, "London", "ben@rail.example", "namingContexts")
  declared = json.parse(example).at("attributes").entries().map(pair => pair.name.lower_ascii())
  if declared.has(name.lower_ascii()) { return }
  value = each(`["mail"]`, `"private"`, `"mail"`, "[]", "null", `{"Rome": 1, "Rome": 2}`)
  (file, reason) = with_slip(slip, name, value)
  expect reason_for(file) == reason
}

// Each has a spelling for a name, and another for the entry's values.
table Word  | in_name: Str   | stored: Str {
  ada       | "Ada"          | " aDA "
  ada_byron | `ada\20 byron` | "Ada Byron"
  adabyron  | "adabyron"     | "AdaByron"
  signs     | `a\+b\2C=%41`  | "A+B,=%41"
  zurich    | `Z\c3\bcrich`  | "ZU\u{308}RICH"
  blank     | ""             | " "
}

type Naming = uid | dc
data NamePair { attribute: Naming, word: Word }

// `kept` says whether the entry has that pair's value, besides the `others`.
test "a file loads just when its names' values are there, and anyone then finds each entry by them" (
  pairs: [NamePair; 3],
  kept: [Bool; 3],
  others: [NamePair],
) {
  named = pairs[..each(1..=3)]
  var stored = copy others.first_items(3)
  for at, pair in named {
    if kept[at] { stored.push(pair) }
  }

  own = named.map(pair => "{pair.attribute.name.upper_ascii()}={pair.word.in_name}").join("+")
  values = Naming.all.map(attribute => {
    words = stored.filter(pair => pair.attribute == attribute).map(pair => copy pair.word.stored)
    "{json.quote(attribute.name)}: {json.encode(words)}"
  })

  loaded = parse_with("{own},dc=example", values.join(",")) catch Problem.in_entry(
    _,
    :lacks_value_in_name(_),
  ) {
    expect not named.all(pair => stored.has(pair))
    return
  }

  for pair in named {
    attribute = loaded.schema.find(pair.attribute.name) else panic("not declared")
    asked = Search {
      base: Name.parse("dc=example") else panic("not a name"),
      scope: :children,
      filter: :item(attribute, :equals(matching.key(pair.word.stored))),
      size_limit: none,
      attributes: [],
      omits_values: false,
    }

    expect asked.find(loaded, Caller.anonymous())?.ids == [2]
  }
}
