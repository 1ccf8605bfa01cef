import codec

fn named(text: Str) -> Name { Name.parse(text) else panic("not a name") }

test "a name is the same however it's spelled" {
  expect named("UID = Ada , dc=Example") == named("uid=ada,dc=example")
  expect named(`cn=Byron\, Ada`) == named(`cn=byron\2C ada`)
  expect named(`l=Z\c3\bcrich`) == named("l=ZÜRICH")
  expect named("cn=Ada+sn=Byron,dc=example") == named("sn=Byron+cn=Ada,dc=example")
}

test "an escaped separator is part of its value" {
  expect named(`cn=a\,dc=example`).depth() == 1
  expect named(`cn=a\+sn=b`) != named("cn=a+sn=b")
  expect named(`cn=a\+sn=b`).attributes() == ["cn"]
}

test "what isn't a name is refused" {
  expect Name.parse(each("ada", "=ada", "cn=a,", ",cn=a", "cn=a+", "c n=a", "cn=a;dc=b")) is none
  expect Name.parse(each(`cn=a\`, `cn=a\4`, `cn=a\zz`, `cn=\ff`, "cn=#04", "2.5.4.3=a")) is none
}

test "a name is within itself and those above it" {
  ada = named("uid=ada,ou=people,dc=example")
  expect ada.is_within(named(each("", "dc=example", "uid=ada,ou=people,dc=example")))
  expect not ada.is_within(
    named(each("ou=people", "dc=ample", "cn=x,uid=ada,ou=people,dc=example"))
  )
}

test "a name lists its attributes from the top down" {
  expect named("SN=Byron+cn=Ada,dc=example").attributes() == ["dc", "cn", "sn"]
}

fn escape(value: Str) -> Text { value.bytes.map(byte => "\\{codec.hex([byte])}").join("") }

test "any text can be a value, once it's escaped" (value: Text) {
  escaped = escape(value)
  expect named("cn={escaped},dc=example").attributes() == ["dc", "cn"]
  expect named("cn={escaped},dc=example").own_pairs()
    == [Pair { attribute: "cn", key: matching.key(value) }]
}

test "one character makes a different name, wherever it is and however long the value" {
  padding = "x".repeat(each(0, 2000))
  (before, after) = each(("jo", "anne"), ("", "joanne"), ("joanne", ""))

  // Capitals are left out, and so is a space at either end, since those don't count.
  var insertions: List<Text> = ["", "é", "è", "ø", "ж", "李", "’", "\u{301}"]
  if not before.is_empty() and not after.is_empty() { insertions.push(" ") }
  for byte in u8('!')..=u8('~') {
    if byte is not 'A'..='Z' { insertions.push("{Char(byte)}") }
  }

  names = insertions.map(inserted => {
    named("cn={escape("{padding}{before}{inserted}{after}{padding}")},dc=example")
  })

  expect Set.of(names).size == insertions.size
  expect Set.of(names.map(name => name.standard_spelling())).size == insertions.size
}

table Kind   | attribute: Str {
  plain      | "cn"
  hyphenated | "c-n"
  numbered   | "cn2"
}

data Written { kind: Kind, value: Text }

// Two names can only be confused if reading one loses something, besides what a match ignores.
test "a name keeps every pair of every component" (components: [(Written, List<Written>)]) {
  written = components.first_items(4).map(((first, others)) => [first] + others.first_items(3))
  var name = named(
    written
      .map(pairs => {
        pairs.map(pair => "{pair.kind.attribute}={escape(pair.value)}").join("+")
      })
      .join(",")
  )

  for pairs in written {
    expect name.own_pairs().map(pair => (pair.attribute, pair.key)).sorted()
      == pairs.map(pair => (copy pair.kind.attribute, matching.key(pair.value))).sorted()
    name = name.parent() else panic("a component was lost")
  }

  expect name == Name.root()
}
